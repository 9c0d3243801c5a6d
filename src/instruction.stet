// Decides what the engineer should do now: go on, wait or back out.
import ./plan { Booking, Instant, Plan }
import ./record { Record }
import ./rules { can_fail_safely, fits, may_begin, not_before }
import ./schedule { Edge, LateWait, Timing, is_right, least_spare, to_finish, work_out }

// Why the change can't go on.
pub type Obstacle =
  | plan_fails
  | missed(step: Size)    // Its last start has passed.
  | shut_out(step: Size)  // Its "not before" is after its last start.
  | overdue(step: Size)   // It's under way, and past its "decide by".

pub type Instruction =
  | backing_out(limit: Edge)
  | call_off(Obstacle)
  | back_out(decide_by: Int, minutes_late: Int?, obstacles: List<Obstacle>)
  | check(until: Int)
  // It's none if only another request is in the way.
  | wait(until: Edge?)
  | behind(minutes: Int, worst_wait: LateWait?)
  | go(to_finish: Int)

pub fn Instruction.lets_begin(self) -> Bool { self is :go(_) | :behind(_, _) }

// `is_held_up` says whether another running request is on the next step's services.
pub fn instruct(
  timings: [Timing],
  record: Record,
  clock: Instant,
  is_held_up: Bool,
) -> Instruction {
  require not record.has_ended(timings.size)

  (next, now) = (record.began.size, record.now(clock))
  if record.backing_out is not none { return :backing_out(timings[next - 1].limit) }

  if next == 0 {
    if least_spare(timings) < 0 { return :call_off(:plan_fails) }
    if first_missed(timings, next, now) is some(at) { return :call_off(:missed(at)) }
  } else {
    decide_by = timings[next - 1].decide_by()
    is_late = now > decide_by
    var obstacles = List<Obstacle>()
    if first_missed(timings, next, now) is some(at) { obstacles.push(:missed(at)) }
    if first_shut_out(timings, next) is some(at) { obstacles.push(:shut_out(at)) }
    if is_late and record.has_step_under_way() { obstacles.push(:overdue(next - 1)) }
    if not obstacles.is_empty() {
      return :back_out(decide_by, if is_late { now - decide_by } else { none }, obstacles)
    }

    if record.has_step_under_way() { return :check(last_pass(timings, next - 1)) }
  }

  // The last record may have been made by a fast clock, so only the clock itself ends a wait.
  if clock < timings[next].not_before.at { return :wait(timings[next].not_before) }
  if is_held_up { return :wait(none) }

  match to_finish(timings, next) {
    :begin_by(deadline) if now <= deadline => :go(deadline)
    :begin_by(deadline) => :behind(now - deadline, none)
    :no_start(worst, ignoring_waits) => :behind(max(now - ignoring_waits, worst.minutes), worst)
  }
}

// The last moment at which this step can pass its check, with no deadline missed.
fn last_pass(timings: [Timing], at: Size) -> Int {
  claim every time: Int {
    (time <= result)
      == (time <= timings[at].decide_by()
        and every later in at + 1..timings.size { time <= timings[later].last_start() })
  }

  var deadline = timings[at].decide_by()
  for later in at + 1..timings.size { deadline = min(deadline, timings[later].last_start()) }
  deadline
}

// Of the steps from `next` on, the one whose last start passed first, if any has.
fn first_missed(timings: [Timing], next: Size, now: Instant) -> Size? {
  claim (result is none) == every at in next..timings.size { now <= timings[at].last_start() }

  var missed: Size? = none, soonest: Int = now
  for at in next..timings.size {
    invariant (missed is none) == (soonest == now) and soonest <= now

    last_start = timings[at].last_start()
    if last_start < soonest { (missed, soonest) = (at, last_start) }
  }

  missed
}

fn first_shut_out(timings: [Timing], next: Size) -> Size? {
  claim (result is none)
    == every at in next..timings.size { timings[at].not_before.at <= timings[at].last_start() }

  for at in next..timings.size {
    if timings[at].not_before.at > timings[at].last_start() { return at }
  }

  none
}

// GO or BEHIND is given exactly when the next step may begin.
pub proof fn go_is_exact(
  plan: Plan,
  bookings: [Booking],
  record: Record,
  clock: Instant,
  is_held_up: Bool,
) {
  claim if work_out(plan, bookings, record.began) is :timed(timings)
      and not record.has_ended(timings.size)
      and instruct(timings, record, clock, is_held_up) returns given {
    given.lets_begin()
      == (record.can_add(:begin)
        and not is_held_up
        and may_begin(plan, bookings, record.began, clock, record.now(clock)))
  }

  if work_out(plan, bookings, record.began) is :timed(timings) {
    may_begin_by_timings(timings, plan, bookings, record.began, clock, record.now(clock))
  }
}

proof fn may_begin_by_timings(
  timings: [Timing],
  plan: Plan,
  bookings: [Booking],
  began: [Instant],
  clock: Instant,
  now: Instant,
) {
  require timings.size == plan.steps.size
  require every at, timing in timings { is_right(timing, plan, bookings, at, began) }

  claim may_begin(plan, bookings, began, clock, now)
    == (began.size < timings.size
      and (began.size > 0 or fits(plan, bookings, began))
      and timings[began.size].not_before.at <= clock
      and every at in began.size..timings.size {
        Timing { not_before, start, checked, recovery, limit } = timings[at]
        max(now, not_before.at) + checked - start + recovery <= limit.at
      })

  prove every at in began.size..timings.size {
    timings[at].not_before.at == not_before(plan, bookings, at)
  }
}

// The harm to rule out: a step begins, fails its check, and can't be backed out in time.
pub proof fn beginning_is_safe(
  plan: Plan,
  bookings: [Booking],
  began: [Instant],
  clock: Instant,
  now: Instant,
) {
  require may_begin(plan, bookings, began, clock, now), clock <= now

  claim can_fail_safely(plan, bookings, began, now)
  claim can_fail_safely(plan, bookings, began, clock)
}
