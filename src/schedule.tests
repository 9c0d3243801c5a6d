import ./samples { at, freeze, irreversible, overnight, release, step }

fn timings_of(plan: Plan, bookings: [Booking] = []) -> List<Timing> {
  :timed(timings) = work_out(plan, bookings) else panic("the plan has no deadlines")
  timings
}

test "recovery counts the failed step and all before it, even past an irreversible one" {
  timings = timings_of(release())
  expect timings.map(timing => timing.recovery) == [10, 55, 75]
  expect timings.map(timing => timing.recovered()) == [at(22, 40), at(0, 25), at(1, 5)]
}

test "deadlines count back from the end of the window" {
  timings = timings_of(release())
  expect timings.map(timing => timing.start) == [at(22), at(22, 30), at(23, 30)]
  expect timings.map(timing => timing.last_start()) == [at(1, 20), at(0, 5), at(0, 25)]
  expect timings.map(timing => timing.decide_by()) == [at(1, 50), at(1, 5), at(0, 45)]
}

test "recovery may end as the window closes, but not a minute later" {
  expect work_out(overnight([step("cards", 115, 120)]), []).passes()
  expect not work_out(overnight([step("cards", 115, 121)]), []).passes()
}

test "a plan with nothing to undo still has to finish in time" {
  expect work_out(overnight([step("cards", 235, 0)]), []).passes()
  expect not work_out(overnight([step("cards", 236, 0)]), []).passes()
}

test "each irreversible step needs a recovery plan of its own" {
  schedule = work_out(overnight([irreversible("ledger", 5, 5), irreversible("cards", 5, none)]), [])
  expect schedule == :needs_recovery(1) and not schedule.passes()
}

test "a plan with no steps doesn't pass" { expect not work_out(overnight([]), []).passes() }

fn limits(bookings: [Booking]) -> List<Instant> {
  timings_of(release(), bookings).map(timing => timing.limit.at)
}

test "a freeze limits the first step that it covers, and all that follow" {
  expect limits([freeze(at(1, 30), at(5), ["ledger"])]) == [at(2), at(1, 30), at(1, 30)]
  expect limits([freeze(at(1, 30), at(5))]) == [at(1, 30), at(1, 30), at(1, 30)]
  expect limits([freeze(at(1, 30), at(5), ["mortgages"])]) == [at(2), at(2), at(2)]
}

test "a plan that would finish before a freeze fails if its recovery wouldn't" {
  expect work_out(release(), [freeze(at(1, 5), at(5), ["gateway"])]).passes()
  expect not work_out(release(), [freeze(at(1, 4), at(5), ["gateway"])]).passes()
}

test "a step can start as a booking ends, and no earlier" {
  booked = freeze(at(20), at(23, 30), ["cards"])
  expect work_out(release(), [booked]).passes()
  expect timings_of(release(), [booked])[2].not_before == Edge { at: at(23, 30), booking: booked }
  expect not work_out(release(), [freeze(at(20), at(23, 31), ["cards"])]).passes()
}

test "a booking is noticed whether it's inside one step or around the whole window" {
  expect not work_out(release(), [freeze(at(22, 40), at(22, 41), ["ledger"])]).passes()
  expect not work_out(release(), [freeze(0, 4_223_371_679)]).passes()
}

test "bookings that only touch the window change nothing" {
  expect work_out(release(), [freeze(at(20), at(22)), freeze(at(2), at(5))])
    == work_out(release(), [])
}

test "the nearest booking counts, in whichever order they're listed" {
  (near, far) = (freeze(at(1, 10), at(1, 20)), freeze(at(1, 40), at(5)))
  expect limits([near, far])[2] == at(1, 10) and limits([far, near])[2] == at(1, 10)
}

test "a step that began early holds its services from then" {
  booked = [freeze(at(22, 15), at(22, 20), ["ledger"])]
  expect work_out(release(), booked, [at(22), at(22, 19)]).edges()
    == [(at(22), at(2)), (at(22), at(22, 15)), (at(22), at(22, 15))]
  expect work_out(release(), booked, [at(22), at(22, 20)]) == work_out(release(), booked)
}

test "a step that began late still holds its services from its planned start" {
  booked = [freeze(at(22, 35), at(22, 40), ["ledger"])]
  expect work_out(release(), booked, [at(22), at(22, 45)]) == work_out(release(), booked)
}
