// Draws histories of changes, and tries each change on both a register and the model.
import random { Rng }
import ./model { Model, minutes_to_run, minutes_to_undo, planned_start }
import ./plan { Booking, Instant, Plan, Procedure, Reversal, Service, Span, Step }
import ./record { Event }
import ./refusal { Refusal }
import ./register { Change, Register }
import ./request { Action }
import ./samples { approval, freeze, overnight, rename }

// There are few services and minutes, so that plans and freezes often meet, and often only just.
const services: List<Service> = ["atm", "cards", "ledger", "payments"]
const most_requests = 5

fn draw_services(edit rng: Rng, count: Size) -> List<Service> {
  var shuffled = copy services
  rng.shuffle(edit shuffled)
  shuffled.truncate(count)
  shuffled
}

fn draw_step(edit rng: Rng) -> Step {
  way_back = Procedure { text: "Put it back", minutes: rng.below(3) }
  reversal: Reversal = match rng.below(20) {
    0 => :irreversible(none)
    1..=5 => :irreversible(way_back)
    else => :undo(way_back)
  }

  Step {
    title: "Patch",
    minutes: 1 + rng.below(3),
    services: draw_services(edit rng, 1 + rng.below(2)),
    check: Procedure { text: "Probe", minutes: rng.below(2) },
    reversal,
  }
}

fn draw_plan(edit rng: Rng, from: Instant) -> Plan {
  start = from + rng.below(30)
  window = Span { start, end: start + 6 + rng.below(20) }
  step_count = if rng.below(20) == 0 { 0 } else { 1 + rng.below(4) }
  steps = List.filled_by(step_count, _ => draw_step(edit rng))

  // Bo gives every approval.
  Plan { ..overnight(steps), window, engineer: if rng.below(10) == 0 { "BO " } else { "Ann" } }
}

fn draw_freeze(edit rng: Rng, from: Instant) -> Booking {
  start = from - 3 + rng.below(55)
  freeze(start, start + 1 + rng.below(6), draw_services(edit rng, rng.below(3)))
}

fn draw_change(edit rng: Rng, from: Instant, register: Register) -> Change {
  choice = rng.below(11)
  if choice == 10 {
    return rename(register, draw_services(edit rng, 1)[0], draw_services(edit rng, 1)[0])
  }

  if choice < 3 {
    if register.calendar.is_empty() { return :add_booking(draw_freeze(edit rng, from)) }
    seen = register.choose_entry(rng.below(register.calendar.size))
    return match rng.below(4) {
      0 => :remove_booking(seen)
      1 => :replace_booking(seen, draw_freeze(edit rng, from))
      else => :add_booking(draw_freeze(edit rng, from))
    }
  }

  count = register.requests.size
  if count == 0 or (choice == 3 and count < most_requests) {
    return :add_request(draw_plan(edit rng, from))
  }

  // Mostly move a request along, but sometimes try any action on it.
  seen = register.requests[rng.below(count)]
  match (rng.below(10), seen.status) {
    (0, _) => :act(seen, :withdraw)
    (1, _) | (4..=5, :draft) => :act(seen, :revise(draw_plan(edit rng, from)))
    (2, _) | (6..=9, :draft) => :act(seen, :submit)
    else => approval(register, seen.number)
  }
}

// A change that was tried, and the state after it.
pub data Turn { change: Change, is_accepted: Bool, is_fair: Bool, register: Register, model: Model }

// Tries the same drawn changes on a register and on the model, in the hour after `from`.
pub fn history(seed: u64, from: Instant) -> List<Turn> {
  var rng = random.new(seed), register = Register.new(), model = Model {}
  List.filled_by(
    70,
    _ => take_turn(edit register, edit model, draw_change(edit rng, from, register)),
  )
}

fn take_turn(edit register: Register, edit model: Model, take change: Change) -> Turn {
  is_accepted = {
    register.apply(change)
    true
  } catch Refusal(refusal) {
    expect refusal is not :changed_meanwhile  // Each change is drawn from the register as it is.
    false
  }

  is_fair = model.apply(change)
  Turn { change, is_accepted, is_fair, register, model }
}

// Goes on from a history through that hour, running its requests by a clock that's sometimes set
// back. Each turn comes with the clock's time.
pub fn night_of(seed: u64, from: Instant) -> List<(Turn, Instant)> {
  evening = history(seed, from).last() else panic("a history has turns")
  var rng = random.new(~seed), register = copy evening.register, model = copy evening.model

  // A history leaves few requests approved, and so they would seldom meet.
  for index in 0..register.requests.size {
    for _ in 0..8 {
      if register.requests[index].status is :approved(_) { break }
      for action in [Action.withdraw, :revise(draw_plan(edit rng, from)), :submit] {
        _ = take_turn(edit register, edit model, :act(register.requests[index], action))
      }

      _ = take_turn(edit register, edit model, approval(register, index + 1))
    }
  }

  List.filled_by(150, count => {
    clock = Instant(from + count / 3 - if rng.below(8) == 0 { rng.below(9) } else { 0 })
    event: Event = match rng.below(12) {
      0..=5 => :begin
      6..=9 => :pass
      10 => :back_out("It broke")
      else => :end
    }

    change: Change = match rng.choice(register.requests) {
      some(seen) if rng.below(4) > 0 => :record(seen, event, clock)
      else => draw_change(edit rng, from, register)
    }

    (take_turn(edit register, edit model, change), clock)
  })
}

// A run that's ahead of plan, with bookings to wait for, when a new freeze cuts its window short.
// A drawn night seldom has all three. It comes with the clock's time.
pub fn squeezed_run(edit rng: Rng, from: Instant) -> (Turn, Instant) {
  steps = services.map(service => samples.step(service, 1 + rng.below(4), rng.below(3)))
  needed = minutes_to_run(steps) + minutes_to_undo(steps)
  plan = Plan { ..overnight(steps), window: Span { start: from, end: from + needed + 5 } }

  var register = Register.new(), model = Model {}
  _ = take_turn(edit register, edit model, :add_request(plan))
  for at, step in steps {
    booked = freeze(from - 60, planned_start(plan, at) - rng.below(12), step.services)
    _ = take_turn(edit register, edit model, :add_booking(booked))
  }

  _ = take_turn(edit register, edit model, :act(register.requests[0], :submit))
  _ = take_turn(edit register, edit model, approval(register, 1))

  var clock = from
  for _ in 0..1 + rng.below(3) {
    for event in [Event.begin, :pass] {
      _ = take_turn(edit register, edit model, :record(register.requests[0], event, clock))
    }

    clock += rng.below(6)
  }

  squeeze = freeze(from + needed - rng.below(8), plan.window.end, draw_services(edit rng, 1))
  (take_turn(edit register, edit model, :add_booking(squeeze)), clock)
}
