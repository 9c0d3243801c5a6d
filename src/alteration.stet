// Follows a calendar entry by its row, since identical entries have nothing else to tell them
// apart.

pub type Alteration = deleted(row: Size) | edited(row: Size)

// Where this leaves the entry that was on a row. It's none for the one that was altered.
fn Alteration.leaves(self, row: Size) -> Size? {
  match self {
    :deleted(at) | :edited(at) if at == row => none
    :deleted(at) if at < row => row - 1
    else => row
  }
}

// An entry that has gone never comes back.
pub spec fn row_after(row: Size, alterations: [Alteration]) -> Size? {
  last = alterations.last() else return row
  last.leaves(try row_after(row, alterations[..alterations.size - 1]))
}

pub fn follow_row(row: Size, alterations: [Alteration]) -> Size? {
  claim result == row_after(row, alterations)

  var now: Size? = row
  for alteration in alterations {
    if now is some(at) { now = alteration.leaves(at) }
  }

  now
}

pub fn rows_of<T: Equal>(wanted: T, records: [T]) -> List<Size> {
  var rows = List<Size>()
  for row, record in records {
    if record == wanted { rows.push(row) }
  }

  rows
}
