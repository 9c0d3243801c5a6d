// The row that's selected in each list, which stays on its item as colleagues change the others.
import ./register { Register, copies_of }
import ./request { Number }

pub data Selection { request: Size = 0, step: Size = 0, entry: Size = 0 }

// Keeps the same request and calendar entry selected in a newer register.
pub fn Selection.follow(edit self, was: Register, now: Register) {
  @request = follow_contents(@request, request_numbers(was), request_numbers(now))
  @entry = follow_entry(@entry, was, now)
}

// Keeps the same step of this request selected.
pub fn Selection.follow_step(edit self, number: Number, was: Register, now: Register) {
  if was.find(number) is some(before) and now.find(number) is some(after) {
    @step = follow_contents(@step, before.plan.steps, after.plan.steps)
  }
}

fn request_numbers(register: Register) -> List<Number> {
  register.requests.map(request => request.number)
}

// The history comes first, since only it can tell identical entries apart. It loses an entry that
// was saved with nothing retyped, deleted and added again, or moved by hand, and the contents can
// still find that one.
fn follow_entry(row: Size, was: Register, now: Register) -> Size {
  if row >= was.calendar.size { return row }
  now.follow(was.choose_entry(row)) else follow_contents(row, was.calendar, now.calendar)
}

// The row that now holds what this one did. If none does, the selection stays where it was.
fn follow_contents<T: Equal>(row: Size, was: [T], now: [T]) -> Size {
  if row >= was.size { return row }

  // Among identical items, the second is still the second.
  (copies, copies_now) = (copies_of(was[row], was), copies_of(was[row], now))
  if copies.size == copies_now.size and copies.find(row) is some(rank) { return copies_now[rank] }
  if copies_now.has(row) { row } else { copies_now.first() else row }
}
