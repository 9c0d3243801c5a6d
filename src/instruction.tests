import ./record { Event }
import ./samples { at, freeze, on_time, overnight, recorded, release, step }

// The release's last starts are 01:20, 00:05 and 00:25. It's decided by 01:50, 01:05 and 00:45.
fn told(
  events: [(Event, Instant)],
  now: Instant,
  bookings: [Booking] = [],
  is_held_up: Bool = false,
) -> Instruction {
  record = recorded(events)
  :timed(timings) = work_out(release(), bookings, record.began) else panic("it's complete")
  instruct(timings, record, now, is_held_up)
}

test "before the first step, each deadline's own minute is in time" {
  expect told([], at(21, 59)) == :wait(Edge { at: at(22) })
  expect told([], each(at(22), at(22, 55))) == :go(at(22, 55))
  expect told([], at(22, 56)) == :behind(1, none) and told([], at(0, 5)) == :behind(70, none)
  expect told([], each(at(0, 6), at(3))) == :call_off(:missed(1))
}

test "a plan that fails is called off even before its window, but goes on once it's running" {
  bookings = [freeze(at(1), at(5))]
  expect told([], each(at(21), at(22)), bookings) == :call_off(:plan_fails)
  expect told(on_time[..2], at(22, 30), bookings) == :behind(5, none)
}

test "a step under way is backed out once it's overdue, or a later one can no longer begin" {
  expect told(on_time[..1], at(0, 5)) == :check(at(0, 5))
  expect told(on_time[..1], at(0, 6)) == :back_out(at(1, 50), none, [:missed(1)])
  expect told(on_time[..5], at(0, 45)) == :check(at(0, 45))
  expect told(on_time[..5], at(0, 46)) == :back_out(at(0, 45), 1, [:overdue(2)])
}

test "between steps, the time to back out by is the last begun step's" {
  expect told(on_time[..4], at(0, 25)) == :go(at(0, 25))
  expect told(on_time[..4], at(0, 26)) == :back_out(at(1, 5), none, [:missed(2)])
}

test "waiting for another request comes before going on, and after every other instruction" {
  expect told([], each(at(22), at(23)), is_held_up: true) == :wait(none)
  expect told([], at(0, 6), is_held_up: true) is :call_off(_)
  expect told(on_time[..1], at(22), is_held_up: true) is :check(_)
  expect told(on_time[..2], at(0, 6), is_held_up: true) is :back_out(_, _, _)
}

test "backing out has the last begun step's limit, however late it is" {
  ledger = freeze(at(1, 30), at(5), ["ledger"])
  (count, limit) = each((2, Edge { at: at(2) }), (3, Edge { at: at(1, 30), booking: ledger }))
  var events = copy on_time[..count]
  events.push((:back_out("Balance is out"), at(23)))
  expect told(events, each(at(23), at(9)), [ledger]) == :backing_out(limit)
}

// Steps 2 and 3 have to wait until these times, and everything has to be over by the limit.
fn waits(ledger: Instant, cards: Instant, limit: Instant) -> List<Booking> {
  [freeze(at(20), ledger, ["ledger"]), freeze(at(20), cards, ["cards"]), freeze(limit, at(5))]
}

test "of two steps that can never begin, the first is named, and only once the run has begun" {
  bookings = waits(at(22, 30), at(23, 30), at(0, 24))
  expect told(on_time[..1], at(22), bookings) == :back_out(at(0, 14), none, [:shut_out(1)])
  expect told([], at(22), bookings) == :call_off(:plan_fails)
}

test "BEHIND gives the largest gap, whichever step has it" {
  // Its steps take 30m each. Step 2 would have to begin by 22:20, and step 3 by 22:50.
  steps = [step("atm", 25, 0), step("ledger", 25, 0), step("cards", 25, 0), step("atm", 25, 0)]
  (ledger, cards, named) = each((23, 57, 2), (27, 53, 1), (27, 57, 1))
  bookings = waits(at(22, ledger), at(22, cards), at(23, 50))
  record = recorded([(:begin, at(22)), (:pass, at(22))])
  :timed(timings) = work_out(overnight(steps), bookings, record.began) else panic("it's complete")
  worst = LateWait { step: named, needed_by: at(22, if named == 1 { 20 } else { 50 }), minutes: 7 }
  expect instruct(timings, record, at(22, ledger), false) == :behind(7, worst)
}
