import ./samples { at, irreversible, overnight, release, step }

fn timings_of(plan: Plan) -> List<Timing> {
  :timed(timings) = work_out(plan) else panic("the plan has no deadlines")
  timings
}

test "recovery counts the failed step and all before it, even past an irreversible one" {
  timings = timings_of(release())
  expect timings.map(timing => timing.recovery) == [10, 55, 75]
  expect timings.map(timing => timing.recovered()) == [at(22, 40), at(0, 25), at(1, 5)]
}

test "deadlines count back from the end of the window" {
  timings = timings_of(release())
  expect timings.map(timing => timing.start) == [at(22), at(22, 30), at(23, 30)]
  expect timings.map(timing => timing.last_start()) == [at(1, 20), at(0, 5), at(0, 25)]
  expect timings.map(timing => timing.decide_by()) == [at(1, 50), at(1, 5), at(0, 45)]
}

test "recovery may end as the window closes, but not a minute later" {
  expect work_out(overnight([step("cards", 115, 120)])).passes()
  expect not work_out(overnight([step("cards", 115, 121)])).passes()
}

test "a plan with nothing to undo still has to finish in time" {
  expect work_out(overnight([step("cards", 235, 0)])).passes()
  expect not work_out(overnight([step("cards", 236, 0)])).passes()
}

test "each irreversible step needs a recovery plan of its own" {
  schedule = work_out(overnight([irreversible("ledger", 5, 5), irreversible("cards", 5, none)]))
  expect schedule == :needs_recovery(1) and not schedule.passes()
}

test "a plan with no steps doesn't pass" { expect not work_out(overnight([])).passes() }
