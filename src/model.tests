// A slow model of the rules, which looks at one minute at a time. It shares no logic with the
// program or its claims, and keeps its own record of the time that each approval granted.
import random { Rng }
import ./plan { Booking, Instant, Plan, Procedure, Reversal, Service, Span, Step }
import ./record { Event }
import ./refusal { Refusal }
import ./register { Change, Register }
import ./request { Action }
import ./samples { approval, freeze, overnight, rename }

// An approval grants each step a span of time.
pub type Stage = draft | submitted | approved(granted: List<Span>)

// A request stays at the approved stage as it's run. `outcome` is set when it ends.
pub data Entry {
  plan: Plan,
  stage: Stage = :draft,
  log: List<(Event, Int)> = [],
  outcome: Text? = none,
}

pub fn Entry.times_of(self, event: Event) -> List<Int> {
  @log.filter(line => line.0 == event).map(line => line.1)
}

fn Entry.now(self, clock: Int) -> Int { max(clock, @log.map(line => line.1).max() else clock) }

// The services of each step that it has begun, until it ends.
fn Entry.services_in_hand(self) -> List<Service> {
  if @outcome is not none { return [] }
  @plan.steps[..@times_of(:begin).size].flat_map(step => step.services)
}

fn Entry.in_use_from(self, at: Size) -> Int {
  planned = planned_start(@plan, at)
  min(planned, @times_of(:begin).get(at) else planned)
}

// Requests are known by their positions, and none is deleted.
pub data Model { calendar: List<Booking> = [], entries: List<Entry> = [] }

pub fn minutes_to_run(steps: [Step]) -> Int { steps.sum(step => step.minutes + step.check.minutes) }

pub fn minutes_to_undo(steps: [Step]) -> Int {
  steps.sum(step => match step.reversal {
    :undo(procedure) | :irreversible(some(procedure)) => procedure.minutes
    :irreversible(none) => panic("only a complete plan is timed")
  })
}

pub fn planned_start(plan: Plan, at: Size) -> Int {
  plan.window.start + minutes_to_run(plan.steps[..at])
}

fn includes(span: Span, minute: Int) -> Bool { span.start <= minute < span.end }

fn Entry.was_granted(self, service: Service, minute: Int) -> Bool {
  :approved(granted) = @stage else return false
  if @outcome is not none and minute >= @now(0) { return false }
  for at, step in @plan.steps {
    if includes(granted[at], minute) and step.services.has(service) { return true }
  }

  false
}

// Whether this request may use the services of one of its steps during this minute.
pub fn Model.is_open(self, index: Size, at: Size, minute: Int) -> Bool {
  entry = @entries[index]
  if not includes(entry.plan.window, minute) { return false }
  if entry.stage is :approved(granted) and not includes(granted[at], minute) { return false }
  for service in entry.plan.steps[at].services {
    for booking in @calendar {
      is_covered = booking.services.is_empty() or booking.services.has(service)
      if is_covered and includes(booking.span, minute) { return false }
    }

    for position, other in @entries {
      if position != index and other.was_granted(service, minute) { return false }
    }
  }

  true
}

// Whether there's time to back out of this many steps, starting now.
pub fn Model.can_back_out(self, index: Size, count: Size, now: Int) -> Bool {
  plan = @entries[index].plan
  for at in 0..count {
    for minute in @entries[index].in_use_from(at)..now + minutes_to_undo(plan.steps[..count]) {
      if not @is_open(index, at, minute) { return false }
    }
  }

  true
}

// Whether this step can begin now and the rest follow it, with time to back out of any of them.
pub fn Model.can_finish(self, index: Size, at: Size, now: Int) -> Bool {
  steps = @entries[index].plan.steps
  for failed in at..steps.size {
    if not @can_back_out(index, failed + 1, now + minutes_to_run(steps[at..failed + 1])) {
      return false
    }
  }

  true
}

// The time that each step of a plan that passes may use.
pub fn Model.room(self, index: Size) -> List<Span> {
  plan = @entries[index].plan
  var room = List<Span>(), limit: Int = plan.window.end
  for at in 0..plan.steps.size {
    var start = planned_start(plan, at), end = planned_start(plan, at)
    while @is_open(index, at, start - 1) { start -= 1 }
    while end < limit and @is_open(index, at, end) { end += 1 }
    room.push(Span { start, end })
    limit = end
  }

  room
}

pub fn Model.verdict(self, index: Size) -> Str {
  Entry { plan, stage, outcome, .. } = @entries[index]
  if outcome is some(word) { return word }
  if plan.steps.is_empty() or plan.steps.any(step => step.reversal is :irreversible(none)) {
    return "INCOMPLETE"
  }

  if not @can_finish(index, 0, plan.window.start) { return "FAILS" }
  if stage is :approved(granted) and granted != @room(index) { "CHANGED" } else { "PASSES" }
}

// When a step of an approved request has nothing left to wait for.
fn Model.not_before(self, index: Size, at: Size) -> Int {
  Entry { plan, stage, .. } = @entries[index]
  :approved(granted) = stage else panic("only an approved request is run")
  var time: Int = granted[at].start
  for booking in @calendar {
    for service in plan.steps[at].services {
      is_covered = booking.services.is_empty() or booking.services.has(service)
      if is_covered and time < booking.span.end <= planned_start(plan, at) {
        time = booking.span.end
      }
    }
  }

  time
}

// Whether a step could begin at this time, fail its check and be backed out.
fn Model.can_begin(self, index: Size, at: Size, start: Int) -> Bool {
  steps = @entries[index].plan.steps[..at + 1]
  failed = start + minutes_to_run(steps[at..])
  for minute in start..failed + minutes_to_undo(steps) {
    if not @is_open(index, at, minute) { return false }
  }

  @can_back_out(index, at + 1, failed)
}

// The first of the ticket's instructions that applies, to a request that's approved or running.
pub fn Model.instruction(self, index: Size, clock: Int) -> Str {
  entry = @entries[index]
  (steps, now) = (entry.plan.steps, entry.now(clock))
  begun = entry.times_of(:begin).size
  is_under_way = begun > entry.times_of(:pass).size
  if entry.log.any(line => line.0 is :back_out(_)) { return "BACKING OUT" }

  if begun == 0 and @verdict(index) == "FAILS" { return "CALL OFF" }
  for at in begun..steps.size {
    if not @can_begin(index, at, max(now, @not_before(index, at))) {
      return if begun == 0 { "CALL OFF" } else { "BACK OUT" }
    }
  }

  if is_under_way {
    return if @can_back_out(index, begun, now) { "CHECK" } else { "BACK OUT" }
  }

  if clock < @not_before(index, begun) { return "WAIT" }

  for position, other in @entries {
    is_shared = other.services_in_hand().any(service => steps[begun].services.has(service))
    if position != index and is_shared { return "WAIT" }
  }

  var start = now
  for at in begun..steps.size {
    start = max(start, @not_before(index, at))
    if not @can_begin(index, at, start) { return "BEHIND" }
    start += minutes_to_run(steps[at..at + 1])
  }

  "GO"
}

fn Model.record(edit self, index: Size, event: Event, clock: Int) -> Bool {
  entry = copy @entries[index]
  if entry.stage is not :approved(_) or entry.outcome is not none { return false }
  told = copy @instruction(index, clock)
  (begun, now) = (entry.times_of(:begin).size, entry.now(clock))
  is_fair = match event {
    :begin => told is "GO" | "BEHIND"
    :pass => entry.log.last() is some((:begin, _))
    :back_out(_) => begun > 0 and told != "BACKING OUT"
    :end => told == "BACKING OUT"
  }

  if not is_fair { return false }
  @entries[index].log.push((event, now))
  if event is :end or (event is :pass and begun == entry.plan.steps.size) {
    is_in_time = @can_back_out(index, begun, now - minutes_to_undo(entry.plan.steps[..begun]))
    @entries[index].outcome = if is_in_time { "ON TIME" } else { "OVERRAN" }
  }

  true
}

// Returns whether the change is accepted.
fn Model.apply(edit self, change: Change) -> Bool {
  match change {
    :add_request(plan) => @entries.push(Entry { plan })
    :act(seen, action) => return @act(seen.number - 1, action)
    :record(seen, event, clock) => return @record(seen.number - 1, event, clock)
    :remove_request(_) => panic("a history deletes no request")
    :add_booking(booking) => @calendar.push(booking)
    :replace_booking(seen, replacement) => @calendar[seen.row] = replacement
    :remove_booking(seen) => @calendar.remove(seen.row)
    :rename(_, renaming) => return @rename(renaming.from, renaming.to)
  }

  true
}

// It's tried on a copy, which is kept only if no plan but a draft's has changed.
fn Model.rename(edit self, from: Service, to: Service) -> Bool {
  var renamed = copy self
  for edit booking in renamed.calendar { booking.services = swapped(booking.services, from, to) }
  for index, edit entry in renamed.entries {
    for edit step in entry.plan.steps { step.services = swapped(step.services, from, to) }
    if entry.stage is not :draft and entry != @entries[index] { return false }
  }

  if renamed == self { return false }
  self = renamed
  true
}

fn swapped(names: [Service], from: Service, to: Service) -> List<Service> {
  Set.of(names.map(name => if name == from { to } else { name })).keys()
}

fn is_same_person(one: Str, other: Str) -> Bool {
  one.lower_ascii().words().list() == other.lower_ascii().words().list()
}

fn Model.act(edit self, index: Size, action: Action) -> Bool {
  passes = @verdict(index) == "PASSES"
  engineer = @entries[index].plan.engineer
  match (action, copy @entries[index].stage) {
    (:revise(plan), :draft) => @entries[index].plan = plan
    (:submit, :draft) if passes => @entries[index].stage = :submitted
    (:approve(given), :submitted) if passes and not is_same_person(given.approver, engineer) =>
      @entries[index].stage = :approved(@room(index))
    (:withdraw, _) if @entries[index].log.is_empty() => @entries[index].stage = :draft
    else => return false
  }

  true
}

// There are few services and minutes, so that plans and freezes often meet, and often only just.
const services: List<Service> = ["atm", "cards", "ledger", "payments"]
const most_requests = 5

fn draw_services(edit rng: Rng, count: Size) -> List<Service> {
  var shuffled = copy services
  rng.shuffle(edit shuffled)
  shuffled.truncate(count)
  shuffled
}

fn draw_step(edit rng: Rng) -> Step {
  way_back = Procedure { text: "Put it back", minutes: rng.below(3) }
  reversal: Reversal = match rng.below(20) {
    0 => :irreversible(none)
    1..=5 => :irreversible(way_back)
    else => :undo(way_back)
  }

  Step {
    title: "Patch",
    minutes: 1 + rng.below(3),
    services: draw_services(edit rng, 1 + rng.below(2)),
    check: Procedure { text: "Probe", minutes: rng.below(2) },
    reversal,
  }
}

fn draw_plan(edit rng: Rng, from: Instant) -> Plan {
  start = from + rng.below(30)
  window = Span { start, end: start + 6 + rng.below(20) }
  step_count = if rng.below(20) == 0 { 0 } else { 1 + rng.below(4) }
  steps = List.filled_by(step_count, _ => draw_step(edit rng))

  // Bo gives every approval.
  Plan { ..overnight(steps), window, engineer: if rng.below(10) == 0 { "BO " } else { "Ann" } }
}

fn draw_freeze(edit rng: Rng, from: Instant) -> Booking {
  start = from - 3 + rng.below(55)
  freeze(start, start + 1 + rng.below(6), draw_services(edit rng, rng.below(3)))
}

fn draw_change(edit rng: Rng, from: Instant, register: Register) -> Change {
  choice = rng.below(11)
  if choice == 10 {
    return rename(register, draw_services(edit rng, 1)[0], draw_services(edit rng, 1)[0])
  }

  if choice < 3 {
    if register.calendar.is_empty() { return :add_booking(draw_freeze(edit rng, from)) }
    seen = register.choose_entry(rng.below(register.calendar.size))
    return match rng.below(4) {
      0 => :remove_booking(seen)
      1 => :replace_booking(seen, draw_freeze(edit rng, from))
      else => :add_booking(draw_freeze(edit rng, from))
    }
  }

  count = register.requests.size
  if count == 0 or (choice == 3 and count < most_requests) {
    return :add_request(draw_plan(edit rng, from))
  }

  // Mostly move a request along, but sometimes try any action on it.
  seen = register.requests[rng.below(count)]
  match (rng.below(10), seen.status) {
    (0, _) => :act(seen, :withdraw)
    (1, _) | (4..=5, :draft) => :act(seen, :revise(draw_plan(edit rng, from)))
    (2, _) | (6..=9, :draft) => :act(seen, :submit)
    else => approval(register, seen.number)
  }
}

// A change that was tried, and the state after it.
pub data Turn { change: Change, is_accepted: Bool, is_fair: Bool, register: Register, model: Model }

// Tries the same drawn changes on a register and on the model, in the hour after `from`.
pub fn history(seed: u64, from: Instant) -> List<Turn> {
  var rng = random.new(seed), register = Register.new(), model = Model {}
  List.filled_by(
    70,
    _ => take_turn(edit register, edit model, draw_change(edit rng, from, register)),
  )
}

fn take_turn(edit register: Register, edit model: Model, take change: Change) -> Turn {
  is_accepted = {
    register.apply(change)
    true
  } catch Refusal(refusal) {
    expect refusal is not :changed_meanwhile  // Each change is drawn from the register as it is.
    false
  }

  is_fair = model.apply(change)
  Turn { change, is_accepted, is_fair, register, model }
}

// Goes on from a history through that hour, running its requests by a clock that's sometimes set
// back. Each turn comes with the clock's time.
pub fn night_of(seed: u64, from: Instant) -> List<(Turn, Instant)> {
  evening = history(seed, from).last() else panic("a history has turns")
  var rng = random.new(~seed), register = copy evening.register, model = copy evening.model

  // A history leaves few requests approved, and so they would seldom meet.
  for index in 0..register.requests.size {
    for _ in 0..8 {
      if register.requests[index].status is :approved(_) { break }
      for action in [Action.withdraw, :revise(draw_plan(edit rng, from)), :submit] {
        _ = take_turn(edit register, edit model, :act(register.requests[index], action))
      }

      _ = take_turn(edit register, edit model, approval(register, index + 1))
    }
  }

  List.filled_by(150, count => {
    clock = Instant(from + count / 3 - if rng.below(8) == 0 { rng.below(9) } else { 0 })
    event: Event = match rng.below(12) {
      0..=5 => :begin
      6..=9 => :pass
      10 => :back_out("It broke")
      else => :end
    }

    change: Change = match rng.choice(register.requests) {
      some(seen) if rng.below(4) > 0 => :record(seen, event, clock)
      else => draw_change(edit rng, from, register)
    }

    (take_turn(edit register, edit model, change), clock)
  })
}

// A run that's ahead of plan, with bookings to wait for, when a new freeze cuts its window short.
// A drawn night seldom has all three. It comes with the clock's time.
pub fn squeezed_run(edit rng: Rng, from: Instant) -> (Turn, Instant) {
  steps = services.map(service => samples.step(service, 1 + rng.below(4), rng.below(3)))
  needed = minutes_to_run(steps) + minutes_to_undo(steps)
  plan = Plan { ..overnight(steps), window: Span { start: from, end: from + needed + 5 } }

  var register = Register.new(), model = Model {}
  _ = take_turn(edit register, edit model, :add_request(plan))
  for at, step in steps {
    booked = freeze(from - 60, planned_start(plan, at) - rng.below(12), step.services)
    _ = take_turn(edit register, edit model, :add_booking(booked))
  }

  _ = take_turn(edit register, edit model, :act(register.requests[0], :submit))
  _ = take_turn(edit register, edit model, approval(register, 1))

  var clock = from
  for _ in 0..1 + rng.below(3) {
    for event in [Event.begin, :pass] {
      _ = take_turn(edit register, edit model, :record(register.requests[0], event, clock))
    }

    clock += rng.below(6)
  }

  squeeze = freeze(from + needed - rng.below(8), plan.window.end, draw_services(edit rng, 1))
  (take_turn(edit register, edit model, :add_booking(squeeze)), clock)
}
