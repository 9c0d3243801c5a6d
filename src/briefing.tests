// These tests hold drawn nights against the model.
import random
import zone { Zone }
import ./histories { Turn, night_of, squeezed_run }
import ./model { minutes_to_run, minutes_to_undo }
import ./register { Register }
import ./samples { at }

fn headline(turn: Turn, index: Size, clock: Instant) -> Text {
  register = turn.register
  brief(Report.new(register, register.requests[index], Zone.new_utc()), clock).headline.text
}

test "each instruction, record and outcome is the model's" (seed: u64) {
  set_time_limit(120s)
  for (turn, clock) in night_of(seed, at(23, 30)) {
    expect turn.is_accepted == turn.is_fair and turn.register.inconsistency() is none
    for index, entry in turn.model.entries {
      request = turn.register.requests[index]
      utc = Zone.new_utc()
      report = Report.new(turn.register, request, utc)
      expect report.verdict().word == turn.model.verdict(index)
      if entry.stage is not :approved(_) { continue }

      expected: Text = entry.outcome else turn.model.instruction(index, clock)
      expect headline(turn, index, clock).starts_with("{expected} ")
      expect report.record.began.map(time => Int(time)) == entry.times_of(:begin)
      expect report.record.passed.map(time => Int(time)) == entry.times_of(:pass)
    }
  }
}

test "a step that begins could fail, and be backed out with every minute free" (seed: u64) {
  for (turn, clock) in night_of(seed, at(23, 30)) {
    :record(seen, :begin, _) = turn.change else continue
    if not turn.is_accepted { continue }
    began = turn.register.requests[seen.number - 1].status.record().began
    (last, steps) = (began.size - 1, seen.plan.steps[..began.size])
    recovered = began[last] + minutes_to_run(steps[last..]) + minutes_to_undo(steps)
    for step, start in began {
      for minute in start..recovered { expect turn.model.is_open(seen.number - 1, step, minute) }
    }

    for minute in clock..recovered { expect turn.model.is_open(seen.number - 1, last, minute) }
  }
}

// Takes the remaining steps from this time, each as soon as it's allowed and as long as estimated.
// Returns false if the run is stopped by anything but another request.
fn gets_to_finish(take register: Register, index: Size, start: Instant) -> Bool {
  var clock = start
  while register.instruction_for(register.requests[index], clock) is some(given) {
    request = copy register.requests[index]
    if given is :wait(until) {
      clock = (until else return true).at
      continue
    }

    if given is not :go(_) { return false }
    step = request.plan.steps[request.status.record().began.size]
    register.apply(:record(request, :begin, clock))
    clock += minutes_to_run([step])
    register.apply(:record(register.requests[index], :pass, clock))
  }

  true
}

test "after GO, the change can be finished from the time given, however late a freeze leaves it" (
  seed: u64,
) {
  set_time_limit(120s)
  var rng = random.new(seed)
  for _ in 0..20 {
    (turn, clock) = squeezed_run(edit rng, at(23, 30))
    expect headline(turn, 0, clock).starts_with("{turn.model.instruction(0, clock)} ")
    some(:go(deadline)) =
      turn.register.instruction_for(turn.register.requests[0], clock) else continue
    for start in [clock, Instant(deadline)] { expect gets_to_finish(turn.register, 0, start) }
  }
}

test "drawn nights have every instruction and outcome" {
  set_time_limit(120s)
  var headlines = List<Text>()
  for seed in 0..60 {
    for (turn, clock) in night_of(u64(seed), at(23, 30)) {
      for index in 0..turn.register.requests.size { headlines.push(headline(turn, index, clock)) }
    }
  }

  kinds = "BACKING OUT,CALL OFF,BACK OUT,CHECK,WAIT until,WAIT for,BEHIND,GO,ON TIME,OVERRAN"
  for kind in kinds.split(',') { expect headlines.count(text => text.starts_with(kind)) >= 20 }
}
