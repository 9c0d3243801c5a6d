// A slow model of the rules, which looks at one minute at a time. It shares no logic with the
// program or its claims, and keeps its own account of the time that each approval granted.
import ./plan { Booking, Plan, Service, Span, Step }
import ./record { Event }
import ./register { Change }
import ./request { Action }

// An approval grants each step a span of time.
pub type Stage = draft | submitted | approved(granted: List<Span>)

// A request stays at the approved stage as it's run. `outcome` is set when it ends.
pub data Entry {
  plan: Plan,
  stage: Stage = :draft,
  log: List<(Event, Int)> = [],
  outcome: Text? = none,
}

pub fn Entry.times_of(self, event: Event) -> List<Int> {
  @log.filter(line => line.0 == event).map(line => line.1)
}

fn Entry.now(self, clock: Int) -> Int { max(clock, @log.map(line => line.1).max() else clock) }

// The services of each step that it has begun, until it ends.
fn Entry.services_in_hand(self) -> List<Service> {
  if @outcome is not none { return [] }
  @plan.steps[..@times_of(:begin).size].flat_map(step => step.services)
}

fn Entry.in_use_from(self, at: Size) -> Int {
  planned = planned_start(@plan, at)
  min(planned, @times_of(:begin).get(at) else planned)
}

// Requests are known by their positions, and none is deleted.
pub data Model { calendar: List<Booking> = [], entries: List<Entry> = [] }

pub fn minutes_to_run(steps: [Step]) -> Int { steps.sum(step => step.minutes + step.check.minutes) }

pub fn minutes_to_undo(steps: [Step]) -> Int {
  steps.sum(step => match step.reversal {
    :undo(procedure) | :irreversible(some(procedure)) => procedure.minutes
    :irreversible(none) => panic("only a complete plan is timed")
  })
}

pub fn planned_start(plan: Plan, at: Size) -> Int {
  plan.window.start + minutes_to_run(plan.steps[..at])
}

fn includes(span: Span, minute: Int) -> Bool { span.start <= minute < span.end }

fn Entry.was_granted(self, service: Service, minute: Int) -> Bool {
  :approved(granted) = @stage else return false
  if @outcome is not none and minute >= @now(0) { return false }
  for at, step in @plan.steps {
    if includes(granted[at], minute) and step.services.has(service) { return true }
  }

  false
}

// Whether this request may use the services of one of its steps during this minute.
pub fn Model.is_open(self, index: Size, at: Size, minute: Int) -> Bool {
  entry = @entries[index]
  if not includes(entry.plan.window, minute) { return false }
  if entry.stage is :approved(granted) and not includes(granted[at], minute) { return false }
  for service in entry.plan.steps[at].services {
    for booking in @calendar {
      is_covered = booking.services.is_empty() or booking.services.has(service)
      if is_covered and includes(booking.span, minute) { return false }
    }

    for position, other in @entries {
      if position != index and other.was_granted(service, minute) { return false }
    }
  }

  true
}

// Whether there's time to back out of this many steps, starting now.
pub fn Model.can_back_out(self, index: Size, count: Size, now: Int) -> Bool {
  plan = @entries[index].plan
  for at in 0..count {
    for minute in @entries[index].in_use_from(at)..now + minutes_to_undo(plan.steps[..count]) {
      if not @is_open(index, at, minute) { return false }
    }
  }

  true
}

// Whether this step can begin now and the rest follow it, with time to back out of any of them.
pub fn Model.can_finish(self, index: Size, at: Size, now: Int) -> Bool {
  steps = @entries[index].plan.steps
  for failed in at..steps.size {
    if not @can_back_out(index, failed + 1, now + minutes_to_run(steps[at..failed + 1])) {
      return false
    }
  }

  true
}

// The time that each step of a plan that passes may use.
pub fn Model.room(self, index: Size) -> List<Span> {
  plan = @entries[index].plan
  var room = List<Span>(), limit: Int = plan.window.end
  for at in 0..plan.steps.size {
    var start = planned_start(plan, at), end = planned_start(plan, at)
    while @is_open(index, at, start - 1) { start -= 1 }
    while end < limit and @is_open(index, at, end) { end += 1 }
    room.push(Span { start, end })
    limit = end
  }

  room
}

pub fn Model.verdict(self, index: Size) -> Str {
  Entry { plan, stage, outcome, .. } = @entries[index]
  if outcome is some(word) { return word }
  if plan.steps.is_empty() or plan.steps.any(step => step.reversal is :irreversible(none)) {
    return "INCOMPLETE"
  }

  if not @can_finish(index, 0, plan.window.start) { return "FAILS" }
  if stage is :approved(granted) and granted != @room(index) { "CHANGED" } else { "PASSES" }
}

// When a step of an approved request has nothing left to wait for.
fn Model.not_before(self, index: Size, at: Size) -> Int {
  Entry { plan, stage, .. } = @entries[index]
  :approved(granted) = stage else panic("only an approved request is run")
  var time: Int = granted[at].start
  for booking in @calendar {
    for service in plan.steps[at].services {
      is_covered = booking.services.is_empty() or booking.services.has(service)
      if is_covered and time < booking.span.end <= planned_start(plan, at) {
        time = booking.span.end
      }
    }
  }

  time
}

// Whether a step could begin at this time, fail its check and be backed out.
fn Model.can_begin(self, index: Size, at: Size, start: Int) -> Bool {
  steps = @entries[index].plan.steps[..at + 1]
  failed = start + minutes_to_run(steps[at..])
  for minute in start..failed + minutes_to_undo(steps) {
    if not @is_open(index, at, minute) { return false }
  }

  @can_back_out(index, at + 1, failed)
}

// The first of README.md's instructions that applies, to a request that's approved or running.
pub fn Model.instruction(self, index: Size, clock: Int) -> Str {
  entry = @entries[index]
  (steps, now) = (entry.plan.steps, entry.now(clock))
  begun = entry.times_of(:begin).size
  is_under_way = begun > entry.times_of(:pass).size
  if entry.log.any(line => line.0 is :back_out(_)) { return "BACKING OUT" }

  if begun == 0 and @verdict(index) == "FAILS" { return "CALL OFF" }
  for at in begun..steps.size {
    if not @can_begin(index, at, max(now, @not_before(index, at))) {
      return if begun == 0 { "CALL OFF" } else { "BACK OUT" }
    }
  }

  if is_under_way {
    return if @can_back_out(index, begun, now) { "CHECK" } else { "BACK OUT" }
  }

  if clock < @not_before(index, begun) { return "WAIT" }

  for position, other in @entries {
    is_shared = other.services_in_hand().any(service => steps[begun].services.has(service))
    if position != index and is_shared { return "WAIT" }
  }

  var start = now
  for at in begun..steps.size {
    start = max(start, @not_before(index, at))
    if not @can_begin(index, at, start) { return "BEHIND" }
    start += minutes_to_run(steps[at..at + 1])
  }

  "GO"
}

fn Model.record(edit self, index: Size, event: Event, clock: Int) -> Bool {
  entry = copy @entries[index]
  if entry.stage is not :approved(_) or entry.outcome is not none { return false }
  told = copy @instruction(index, clock)
  (begun, now) = (entry.times_of(:begin).size, entry.now(clock))
  is_fair = match event {
    :begin => told is "GO" | "BEHIND"
    :pass => entry.log.last() is some((:begin, _))
    :back_out(_) => begun > 0 and told != "BACKING OUT"
    :end => told == "BACKING OUT"
  }

  if not is_fair { return false }
  @entries[index].log.push((event, now))
  if event is :end or (event is :pass and begun == entry.plan.steps.size) {
    is_in_time = @can_back_out(index, begun, now - minutes_to_undo(entry.plan.steps[..begun]))
    @entries[index].outcome = if is_in_time { "ON TIME" } else { "OVERRAN" }
  }

  true
}

// Returns whether the change is accepted.
pub fn Model.apply(edit self, change: Change) -> Bool {
  match change {
    :add_request(plan) => @entries.push(Entry { plan })
    :act(seen, action) => return @act(seen.number - 1, action)
    :record(seen, event, clock) => return @record(seen.number - 1, event, clock)
    :remove_request(_) => panic("a history deletes no request")
    :add_booking(booking) => @calendar.push(booking)
    :replace_booking(seen, replacement) => @calendar[seen.row] = replacement
    :remove_booking(seen) => @calendar.remove(seen.row)
    :rename(_, renaming) => return @rename(renaming.from, renaming.to)
  }

  true
}

// It's tried on a copy, which is kept only if no plan but a draft's has changed.
fn Model.rename(edit self, from: Service, to: Service) -> Bool {
  var renamed = copy self
  for edit booking in renamed.calendar { booking.services = swapped(booking.services, from, to) }
  for index, edit entry in renamed.entries {
    for edit step in entry.plan.steps { step.services = swapped(step.services, from, to) }
    if entry.stage is not :draft and entry != @entries[index] { return false }
  }

  if renamed == self { return false }
  self = renamed
  true
}

fn swapped(names: [Service], from: Service, to: Service) -> List<Service> {
  Set.of(names.map(name => if name == from { to } else { name })).keys()
}

fn is_same_person(one: Str, other: Str) -> Bool {
  one.lower_ascii().words().list() == other.lower_ascii().words().list()
}

fn Model.act(edit self, index: Size, action: Action) -> Bool {
  passes = @verdict(index) == "PASSES"
  engineer = @entries[index].plan.engineer
  match (action, copy @entries[index].stage) {
    (:revise(plan), :draft) => @entries[index].plan = plan
    (:submit, :draft) if passes => @entries[index].stage = :submitted
    (:approve(given), :submitted) if passes and not is_same_person(given.approver, engineer) =>
      @entries[index].stage = :approved(@room(index))
    (:withdraw, _) if @entries[index].log.is_empty() => @entries[index].stage = :draft
    else => return false
  }

  true
}
