// Considers a failure at each step of a plan, and works out its deadlines. Times are counted as an
// Instant's are, but those of a plan that doesn't fit may lie anywhere.
import ./plan { Booking, Instant, Plan, Span, Step }
import ./rules {
  applies_to, fits, is_clear, is_complete, may_begin_early, may_run_late, may_run_until, time_after,
  held_from, may_use, undo_time, waits_for_bookings, can_finish, not_before,
}

// An edge of the time that's free. It's the window's own unless a booking sets it.
pub data Edge { at: Instant, booking: Booking? = none }

pub data Timing {
  // The step can't begin before this, even if the work is ahead of plan.
  not_before: Edge,
  // When the step starts and when its check ends, if all goes to plan.
  start: Int,
  checked: Int,
  // The minutes that it takes to back out of this step and of every one before it.
  recovery: Int,
  // When backing out has to be over.
  limit: Edge,
}

// When everything is back as it was, if the step starts on time and fails its check.
pub fn Timing.recovered(self) -> Int { @checked + @recovery }

// The last moment to begin backing out.
pub fn Timing.decide_by(self) -> Int { @limit.at - @recovery }

// The last moment at which the step can begin, and still leave time to back out.
pub fn Timing.last_start(self) -> Int { @start + @spare() }

// It's negative if recovery would end too late.
pub fn Timing.spare(self) -> Int { @limit.at - @recovered() }

// The least time to spare at this step or at any after it.
pub fn least_spare(timings: [Timing], from: Size = 0) -> Int {
  claim every at in from..timings.size { result <= timings[at].spare() }
  claim any at in from..timings.size { result == timings[at].spare() }

  var least = timings[from].spare()
  for at in from + 1..timings.size { least = min(least, timings[at].spare()) }
  least
}

// The last moment at which a step can begin, and still leave room for the steps after it.
pub type ToFinish =
  | begin_by(Int)
  // No start would finish, because of this wait. The time only serves to say how far behind it is.
  | no_start(worst: LateWait, ignoring_waits: Int)

// A step would have to begin by `needed_by`, and its "not before" is this many minutes after that.
pub data LateWait { step: Size, needed_by: Int, minutes: Int }

pub fn to_finish(timings: [Timing], at: Size) -> ToFinish {
  deadline = to_finish_ignoring_waits(timings, at)
  worst = worst_wait(timings, at) else return :begin_by(deadline)
  :no_start(worst, deadline)
}

fn to_finish_ignoring_waits(timings: [Timing], at: Size) -> Int {
  timings[at].start + least_spare(timings, at)
}

// How far one step would overrun, if the work went on from another's "not before".
spec fn overrun_after(waiting: Timing, later: Timing) -> Int {
  waiting.not_before.at - waiting.start + later.checked + later.recovery - later.limit.at
}

spec fn is_worst(wait: LateWait?, timings: [Timing], from: Size) -> Bool {
  (every at in from..timings.size {
    every later in at..timings.size {
      overrun_after(timings[at], timings[later]) <= (wait?.minutes else 0)
    }
  })
    and if wait is some(worst) {
      from <= worst.step and worst.minutes > 0 and any later in worst.step..timings.size {
        overrun_after(timings[worst.step], timings[later]) == worst.minutes
      }
    }
}

// The largest, at this step or at any after it. If there's one, no start of this step would finish.
fn worst_wait(timings: [Timing], from: Size) -> LateWait? {
  require from < timings.size

  claim is_worst(result, timings, from)

  var worst: LateWait? = none, spare = timings[timings.size - 1].spare()
  for step in reverse from..timings.size {
    invariant every later in step..timings.size { spare <= timings[later].spare() }
    invariant any later in min(step, timings.size - 1)..timings.size {
      spare == timings[later].spare()
    }

    spare = min(spare, timings[step].spare())
    needed_by = timings[step].start + spare
    minutes = timings[step].not_before.at - needed_by
    if minutes >= (worst?.minutes else 1) { worst = LateWait { step, needed_by, minutes } }
  }

  worst
}

// The last moment to begin backing out if this step is never begun. Before the first step, there's
// nothing to back out of.
pub fn decide_by_if_missed(timings: [Timing], at: Size) -> Int? {
  if at == 0 { none } else { timings[at - 1].decide_by() }
}

pub type Schedule =
  | no_steps
  // Without this step's recovery plan, nobody knows how long backing out would take.
  | needs_recovery(step: Size)
  | timed(List<Timing>)

pub fn Schedule.passes(self) -> Bool {
  self is :timed(timings) and timings.all(timing => timing.spare() >= 0)
}

// Each step's "not before" and limit.
pub fn Schedule.edges(self) -> List<(Instant, Instant)> {
  :timed(timings) = self else return []
  timings.map(timing => (timing.not_before.at, timing.limit.at))
}

// Finds when a step's services are free, around the moment from which it holds them. If they're
// booked then, the second edge is the start of that booking, and so the step doesn't fit.
fn free_time(window: Span, step: Step, start: Int, bookings: [Booking]) -> (Edge, Edge) {
  claim window.start <= result.0.at <= max(start, window.start) and result.1.at <= window.end
  claim is_clear(step, bookings, result.0.at, result.1.at)
  claim is_clear(step, bookings, start, result.1.at)
  claim result.1.at == window.end or not is_clear(step, bookings, start, result.1.at + 1)
  claim result.0.at == window.start or not is_clear(step, bookings, result.0.at - 1, result.0.at)
  claim waits_for_bookings(step, bookings, start, result.0.at)
  claim result.0.at == window.start
    or not waits_for_bookings(step, bookings, start, result.0.at - 1)
  claim (result.0.booking is none) == (result.0.at == window.start)

  var from = Edge { at: window.start }, until = Edge { at: window.end }
  for booking in bookings {
    if not booking.covers(step) { continue }
    if booking.span.end <= start {
      if booking.span.end > from.at { from = Edge { at: booking.span.end, booking } }
    } else if booking.span.start < until.at {
      until = Edge { at: booking.span.start, booking }
    }
  }

  (from, until)
}

// Whether this is the right timing for the step at this position.
pub spec fn is_right(
  timing: Timing,
  plan: Plan,
  bookings: [Booking],
  at: Size,
  began: [Instant],
) -> Bool {
  at < plan.steps.size
    and timing.start == time_after(plan, at)
    and timing.checked == time_after(plan, at + 1)
    and timing.checked == timing.start + plan.steps[at].minutes + plan.steps[at].check.minutes
    and timing.recovery == undo_time(plan, at + 1)
    and may_run_until(plan, bookings, at + 1, timing.limit.at, began)
    and not may_run_until(plan, bookings, at + 1, timing.limit.at + 1, began)
    and plan.window.start
      <= timing.not_before.at
      <= max(held_from(plan, at, began), plan.window.start)
    and is_clear(plan.steps[at], bookings, timing.not_before.at, timing.limit.at)
    and not may_begin_early(plan, bookings, at, timing.not_before.at - 1)
    and waits_for_bookings(
      plan.steps[at],
      bookings,
      held_from(plan, at, began),
      timing.not_before.at,
    )
    and (timing.not_before.at == plan.window.start
      or not waits_for_bookings(
        plan.steps[at],
        bookings,
        held_from(plan, at, began),
        timing.not_before.at - 1,
      ))
    and (timing.not_before.booking is none) == (timing.not_before.at == plan.window.start)
}

// `began` has the recorded start of each step that has begun.
pub fn work_out(plan: Plan, bookings: [Booking], began: [Instant] = []) -> Schedule {
  claim (result is :timed(_)) == is_complete(plan)
  claim if result is :timed(timings) {
    timings.size == plan.steps.size
      and every at, timing in timings { is_right(timing, plan, bookings, at, began) }
  }

  if plan.steps.is_empty() { return :no_steps }

  var timings = List<Timing>(), start: Int = plan.window.start, recovery = 0
  var limit = Edge { at: plan.window.end }
  for at, step in plan.steps {
    invariant start == time_after(plan, at) and recovery == undo_time(plan, at)
    invariant may_run_until(plan, bookings, at, limit.at, began)
    invariant not may_run_until(plan, bookings, at, limit.at + 1, began)
    invariant timings.size == at

    // A later step never changes an earlier one's timing.
    invariant every done, timing in timings { is_right(timing, plan, bookings, done, began) }

    way_back = step.way_back() else return :needs_recovery(at)
    checked = start + step.minutes + step.check.minutes
    recovery += way_back.minutes

    held = if at < began.size { min(start, began[at]) } else { start }
    prove held == held_from(plan, at, began)
    (from, until) = free_time(plan.window, step, held, bookings)
    prove is_clear(step, bookings, held, until.at)

    // Backing out goes through the earlier steps' services too, so their limit still applies.
    if until.at < limit.at { limit = until }
    timings.push(Timing { not_before: from, start, checked, recovery, limit })
    start = checked
  }

  :timed(timings)
}

pub proof fn passes_exactly_when_it_fits(plan: Plan, bookings: [Booking], began: [Instant]) {
  claim work_out(plan, bookings, began).passes() == fits(plan, bookings, began)
}

// Any time up to a deadline leaves room to back out, and no time after it does.
pub proof fn deadlines_are_exact(
  plan: Plan,
  bookings: [Booking],
  began: [Instant],
  at: Size,
  now: Instant,
) {
  require at < plan.steps.size

  claim if work_out(plan, bookings, began) is :timed(timings) {
    (now <= timings[at].decide_by())
      == may_run_until(plan, bookings, at + 1, now + undo_time(plan, at + 1), began)
  }

  claim if work_out(plan, bookings, began) is :timed(timings) {
    failed = now + plan.steps[at].minutes + plan.steps[at].check.minutes
    (now <= timings[at].last_start())
      == may_run_until(plan, bookings, at + 1, failed + undo_time(plan, at + 1), began)
  }
}

// A step can begin early from its "not before", and no sooner. The run sheet leaves that time out
// if no booking sets it, and then it's the start of the window.
pub proof fn not_before_is_exact(
  plan: Plan,
  bookings: [Booking],
  began: [Instant],
  at: Size,
  now: Instant,
) {
  require fits(plan, bookings, began), at < plan.steps.size, now <= time_after(plan, at)

  claim if work_out(plan, bookings, began) is :timed(timings) {
    edge = timings[at].not_before
    shown = if edge.booking is none { plan.window.start } else { edge.at }
    (shown <= now) == may_begin_early(plan, bookings, at, now)
  }
}

// Waits aside, a step that begins by its "to finish" leaves room for all the rest, and a later one
// doesn't.
pub proof fn to_finish_is_exact(
  plan: Plan,
  bookings: [Booking],
  began: [Instant],
  at: Size,
  now: Instant,
) {
  require at < plan.steps.size

  claim if work_out(plan, bookings, began) is :timed(timings)
      and to_finish(timings, at) returns given {
    deadline = match given {
      :begin_by(time) | :no_start(_, time) => time
    }

    (now <= deadline) == may_run_late(plan, bookings, at, now - time_after(plan, at), began)
  }
}

// Allowing for the waits, a step's "to finish" is the last start that would finish. If it has no
// such time, no start would.
pub proof fn finishing_is_exact(
  timings: [Timing],
  plan: Plan,
  bookings: [Booking],
  began: [Instant],
  at: Size,
  now: Int,
) {
  require timings.size == plan.steps.size, began.size <= at < timings.size
  require every step, timing in timings { is_right(timing, plan, bookings, step, began) }

  claim if to_finish(timings, at) returns given {
    can_finish(plan, bookings, began, at, now) == (given is :begin_by(deadline) and now <= deadline)
  }

  finishes_unless_delayed(timings, plan, bookings, began, at, now)
}

// The work can finish unless a step has less to spare than the delay now, or after some wait.
proof fn finishes_unless_delayed(
  timings: [Timing],
  plan: Plan,
  bookings: [Booking],
  began: [Instant],
  at: Size,
  now: Int,
) {
  require timings.size == plan.steps.size, began.size <= at < timings.size
  require every step, timing in timings { is_right(timing, plan, bookings, step, began) }

  claim can_finish(plan, bookings, began, at, now) == every later in at..timings.size {
    spare = timings[later].limit.at - timings[later].checked - timings[later].recovery
    now - timings[at].start <= spare
      and every waits in at..=later { timings[waits].not_before.at - timings[waits].start <= spare }
  }

  timing = timings[at]
  prove timing.not_before.at == not_before(plan, bookings, at)
  if at + 1 < timings.size {
    passed = max(now, timing.not_before.at) + timing.checked - timing.start
    finishes_unless_delayed(timings, plan, bookings, began, at + 1, passed)
  }
}

// After a missed start, the time to back out by is exact for the steps that were begun, and it
// hasn't already gone by.
pub proof fn missed_start_is_exact(
  plan: Plan,
  bookings: [Booking],
  began: [Instant],
  at: Size,
  now: Instant,
) {
  require at < plan.steps.size

  claim if work_out(plan, bookings, began) is :timed(timings) {
    match decide_by_if_missed(timings, at) {
      some(deadline) => timings[at].last_start() < deadline
        and (now <= deadline) == may_run_until(plan, bookings, at, now + undo_time(plan, at), began)
      none => at == 0
    }
  }
}

// A step may use its services from its "not before" until its limit, and for no other minute.
pub proof fn edges_are_exact(timing: Timing, plan: Plan, bookings: [Booking], at: Size) {
  require fits(plan, bookings, []), is_right(timing, plan, bookings, at, [])

  claim every minute: Int {
    may_use(plan, bookings, at, minute) == (timing.not_before.at <= minute < timing.limit.at)
  }
}

// The harm to rule out: an engineer backs out by the deadline, and yet there's a minute when a
// service that they touched is still being changed outside the window, or while it's booked.
pub proof fn no_minute_trespasses(
  plan: Plan,
  bookings: [Booking],
  began: [Instant],
  touched: Size,
  failed: Size,
  minute: Int,
) {
  require touched <= failed < plan.steps.size

  claim if work_out(plan, bookings, began) is :timed(timings)
      and timings[touched].not_before.at
        <= minute
        < timings[failed].decide_by() + undo_time(plan, failed + 1) {
    plan.window.start <= minute < plan.window.end and every booking in bookings {
      not (applies_to(booking, plan.steps[touched])
        and booking.span.start <= minute < booking.span.end)
    }
  }
}
