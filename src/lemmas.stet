// Facts that the proofs about the register rest on. They compare one plan under two lists of
// bookings.
import ./plan { Booking, Plan }
import ./rules { applies_to, fits, time_after }
import ./schedule { Timing, is_right, work_out }

// Whether these timings leave no step more room than those do, and so no deadline is later.
pub spec fn is_within(these: [Timing], those: [Timing]) -> Bool {
  these.size == those.size and every at, this in these {
    this.start == those[at].start
      and this.checked == those[at].checked
      and this.recovery == those[at].recovery
      and this.earliest.at >= those[at].earliest.at
      and this.cutoff.at <= those[at].cutoff.at
  }
}

// Whether `now` still has each booking of `then` that's on the plan's services, in its window.
pub spec fn keeps_bookings(plan: Plan, then: [Booking], now: [Booking]) -> Bool {
  every step in plan.steps {
    every booking in then {
      is_in_window = booking.span.start < plan.window.end and plan.window.start < booking.span.end
      if applies_to(booking, step) and is_in_window { now.has(booking) }
    }
  }
}

pub proof fn around_keeps_bookings(plan: Plan, then: [Booking], now: [Booking]) {
  require every booking in plan.bookings_around(then) { now.has(booking) }

  claim keeps_bookings(plan, then, now)
}

pub proof fn fewer_bookings_still_fit(plan: Plan, then: [Booking], now: [Booking]) {
  require fits(plan, now), keeps_bookings(plan, then, now)

  claim fits(plan, then)

  prove every at in 0..plan.steps.size { plan.window.start <= time_after(plan, at) }
}

pub proof fn more_bookings_only_tighten(plan: Plan, then: [Booking], now: [Booking]) {
  require fits(plan, then), keeps_bookings(plan, then, now)

  claim if work_out(plan, now) is :timed(these) and work_out(plan, then) is :timed(those) {
    is_within(these, those)
  }

  if work_out(plan, now) is :timed(these) and work_out(plan, then) is :timed(those) {
    prove every at in 0..plan.steps.size {
      these[at].cutoff.at <= those[at].cutoff.at and these[at].earliest.at >= those[at].earliest.at
    } by {
      step_only_tightens(plan, then, now, at, those[at], these[at])
    }
  }
}

proof fn step_only_tightens(
  plan: Plan,
  then: [Booking],
  now: [Booking],
  at: Size,
  that: Timing,
  this: Timing,
) {
  require fits(plan, then), keeps_bookings(plan, then, now)
  require is_right(that, plan, then, at), is_right(this, plan, now, at)

  claim this.cutoff.at <= that.cutoff.at and this.earliest.at >= that.earliest.at

  prove that.checked <= that.cutoff.at <= plan.window.end
  prove every earlier in 0..=at { plan.window.start <= time_after(plan, earlier) <= that.start }
}
