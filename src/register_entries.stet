// Follows a chosen calendar entry through the calendar's history, since identical entries have
// nothing but their rows to tell them apart.
part of register

pub type Alteration = deleted(row: Size) | edited(row: Size)

// A calendar entry, as it was when the calendar's history had this size. `copies` has the row of
// each identical entry, and its own.
pub data ChosenEntry { booking: Booking, row: Size, copies: List<Size>, history_size: Size }

pub fn Register.choose_entry(self, row: Size) -> ChosenEntry {
  claim @follow(result) == row and @has_untouched(result) and result.row == row
  claim every at, booking in @calendar { result.copies.has(at) == (booking == @calendar[row]) }

  booking = @calendar[row]
  ChosenEntry { booking, row, copies: copies_of(booking, @calendar), history_size: @history().size }
}

// The rows of a list that hold an item equal to this one.
pub fn copies_of<T: Equal>(wanted: T, items: [T]) -> List<Size> {
  var rows = List<Size>()
  for row, item in items {
    if item == wanted { rows.push(row) }
  }

  rows
}

// The row that the entry is on now. It's none if the entry has gone or changed.
pub fn Register.follow(self, seen: ChosenEntry) -> Size? {
  claim result == @follow_copy(seen, seen.row)  // The register's rules are stated with this.

  @follow_copy(seen, seen.row)
}

// The same, for the copy that was on this row.
pub fn Register.follow_copy(self, seen: ChosenEntry, row: Size) -> Size? {
  claim if result is not none {
    seen.history_size <= @history().size
      and result == row_after(row, @history()[seen.history_size..])
  }

  history = @history()
  now = try follow_row(row, try history.slice(seen.history_size, history.size))

  // A rename, or an edit by hand, isn't in the history.
  if now < @calendar.size and @calendar[now] == seen.booking { now } else { none }
}

// Fails if the entry, or one that was identical, has been altered since it was chosen.
fn Register.row_to_alter(self, seen: ChosenEntry) -> Size {
  claim succeeds == @has_untouched(seen)
  claim if succeeds { @follow(seen) == result }

  if seen.copies.any(row => @follow_copy(seen, row) is none) { fail Refusal.changed_meanwhile }
  @follow(seen) else fail Refusal.changed_meanwhile
}

pub fn Register.row_just_edited(self) -> Size? {
  if @history().last() is some(:edited(row)) { row } else { none }
}

fn Register.history(self) -> [Alteration] { @calendar_history else [] }

fn follow_row(row: Size, alterations: [Alteration]) -> Size? {
  claim result == row_after(row, alterations)

  var now: Size? = row
  for alteration in alterations {
    if now is some(at) { now = alteration.leaves(at) }
  }

  now
}

// An entry that has gone never comes back.
pub spec fn row_after(row: Size, alterations: [Alteration]) -> Size? {
  last = alterations.last() else return row
  last.leaves(try row_after(row, alterations[..alterations.size - 1]))
}

// Where this leaves the entry that was on a row. It's none for the one that was altered.
fn Alteration.leaves(self, row: Size) -> Size? {
  match self {
    :deleted(at) | :edited(at) if at == row => none
    :deleted(at) if at < row => row - 1
    else => row
  }
}
