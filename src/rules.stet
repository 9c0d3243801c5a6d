// What it means for a plan to pass, in the spec's own terms. Only claims use these, and they share
// no helper with the code that they judge. `began` has the recorded start of each step that's
// begun.
import ./plan { Booking, Instant, Plan, Step }

// When this many steps and their checks are over, if all goes to plan.
pub spec fn time_after(plan: Plan, count: Size) -> Int {
  plan.window.start + plan.steps.first_items(count).sum(step => step.minutes + step.check.minutes)
}

// A step holds its services from its planned start, or from when it began if that's earlier.
pub spec fn held_from(plan: Plan, at: Size, began: [Instant]) -> Int {
  if at < began.size and began[at] < time_after(plan, at) {
    began[at]
  } else {
    time_after(plan, at)
  }
}

// How long it takes to reverse this many steps.
pub spec fn undo_time(plan: Plan, count: Size) -> Int {
  plan.steps.first_items(count).sum(step => match step.reversal {
    :undo(procedure) | :irreversible(some(procedure)) => procedure.minutes
    :irreversible(none) => 0
  })
}

pub spec fn is_complete(plan: Plan) -> Bool {
  plan.steps.size > 0 and every step in plan.steps { step.reversal is not :irreversible(none) }
}

pub spec fn applies_to(booking: Booking, step: Step) -> Bool {
  booking.services.size == 0 or any service in step.services { booking.services.has(service) }
}

// Whether a step's services can be in use for all of this time.
pub spec fn is_clear(step: Step, bookings: [Booking], from: Int, until: Int) -> Bool {
  every booking in bookings {
    if applies_to(booking, step) { booking.span.end <= from or until <= booking.span.start }
  }
}

// Whether each booking that ends by a step's planned start is also over by this earlier time.
pub spec fn waits_for_bookings(step: Step, bookings: [Booking], planned: Int, early: Int) -> Bool {
  every booking in bookings {
    if applies_to(booking, step) and booking.span.end <= planned { booking.span.end <= early }
  }
}

// Whether a change that has begun this many steps may still be under way up to this time.
pub spec fn may_run_until(
  plan: Plan,
  bookings: [Booking],
  count: Size,
  until: Int,
  began: [Instant],
) -> Bool {
  until <= plan.window.end and every at, step in plan.steps {
    if at < count { is_clear(step, bookings, held_from(plan, at, began), until) }
  }
}

// Whether a step that's ahead of plan may begin at this time, which is no later than was planned.
pub spec fn may_begin_early(plan: Plan, bookings: [Booking], at: Size, begin: Int) -> Bool {
  at < plan.steps.size
    and plan.window.start <= begin
    and is_clear(plan.steps[at], bookings, begin, time_after(plan, at))
}

// Whether this step and each later one can run this many minutes late, fail, and be backed out.
pub spec fn may_run_late(
  plan: Plan,
  bookings: [Booking],
  at: Size,
  delay: Int,
  began: [Instant],
) -> Bool {
  every failed in at..plan.steps.size {
    recovered = time_after(plan, failed + 1) + delay + undo_time(plan, failed + 1)
    may_run_until(plan, bookings, failed + 1, recovered, began)
  }
}

// Finishing fits, and so does recovering from a failure of any one step.
pub spec fn fits(plan: Plan, bookings: [Booking], began: [Instant]) -> Bool {
  is_complete(plan)
    and may_run_until(plan, bookings, plan.steps.size, time_after(plan, plan.steps.size), began)
    and every failed in 0..plan.steps.size {
      may_run_until(
        plan,
        bookings,
        failed + 1,
        time_after(plan, failed + 1) + undo_time(plan, failed + 1),
        began,
      )
    }
}

// When everything is back as it was, if this step begins now and fails its check.
pub spec fn recovered_from(plan: Plan, at: Size, now: Int) -> Int {
  now + time_after(plan, at + 1) - time_after(plan, at) + undo_time(plan, at + 1)
}

// When the window has opened, and each booking that ends by a step's planned start is over.
pub spec fn not_before(plan: Plan, bookings: [Booking], at: Size) -> Int {
  require at < plan.steps.size

  claim every time: Int {
    (result <= time)
      == (plan.window.start <= time
        and waits_for_bookings(plan.steps[at], bookings, time_after(plan, at), time))
  }

  last = bookings.last() else return plan.window.start
  others = not_before(plan, bookings[..bookings.size - 1], at)
  is_awaited = applies_to(last, plan.steps[at]) and last.span.end <= time_after(plan, at)
  if is_awaited { max(others, last.span.end) } else { others }
}

// Whether this step and each later one can begin between its "not before" and its last start, if
// the engineer is ready for this one now and the estimates hold.
pub spec fn can_finish(
  plan: Plan,
  bookings: [Booking],
  began: [Instant],
  at: Size,
  now: Int,
) -> Bool {
  require at <= plan.steps.size
  decreases plan.steps.size - at

  if at == plan.steps.size { return true }
  step = plan.steps[at]
  start = max(now, not_before(plan, bookings, at))
  may_run_until(plan, bookings, at + 1, recovered_from(plan, at, start), began)
    and can_finish(plan, bookings, began, at + 1, start + step.minutes + step.check.minutes)
}

// Whether the deadlines let the next step begin now. Only the first needs the plan to fit. The
// clock may be behind `now`, and it's the clock that ends a wait.
pub spec fn may_begin(
  plan: Plan,
  bookings: [Booking],
  began: [Instant],
  clock: Int,
  now: Int,
) -> Bool {
  next = began.size
  next < plan.steps.size
    and (next > 0 or fits(plan, bookings, began))
    and not_before(plan, bookings, next) <= clock
    and every at in next..plan.steps.size {
      start = max(now, not_before(plan, bookings, at))
      may_run_until(plan, bookings, at + 1, recovered_from(plan, at, start), began)
    }
}

// Whether the next step could begin now, fail its check and be backed out with all before it,
// inside the window and with no service booked since the work on it really began. It uses no
// planned time.
pub spec fn can_fail_safely(plan: Plan, bookings: [Booking], began: [Instant], now: Int) -> Bool {
  next = plan.steps.get(began.size) else return false
  recovered = now + next.minutes + next.check.minutes + undo_time(plan, began.size + 1)
  plan.window.start <= now
    and recovered <= plan.window.end
    and is_clear(next, bookings, now, recovered)
    and every at, start in began { is_clear(plan.steps[at], bookings, start, recovered) }
}

// The rest says the same a minute at a time, which is how one request is compared with another.

pub spec fn is_booked(step: Step, bookings: [Booking], minute: Int) -> Bool {
  any booking in bookings {
    applies_to(booking, step) and booking.span.start <= minute < booking.span.end
  }
}

pub spec fn share_a_service(one: Step, other: Step) -> Bool {
  any service in one.services { other.services.has(service) }
}

// Whether a plan that runs to time needs this step's services during this minute, either to go on
// or to back out of a failure.
pub spec fn needs(plan: Plan, at: Size, minute: Int, began: [Instant]) -> Bool {
  any failed in at..plan.steps.size {
    held_from(plan, at, began)
      <= minute
      < time_after(plan, failed + 1) + undo_time(plan, failed + 1)
  }
}

// Whether the deadlines of a plan that fits let it use this step's services during this minute.
pub spec fn may_use(plan: Plan, bookings: [Booking], at: Size, minute: Int) -> Bool {
  may_begin_early(plan, bookings, at, min(minute, time_after(plan, at)))
    and may_run_until(plan, bookings, at + 1, minute + 1, [])
}
