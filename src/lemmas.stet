// Facts about a plan and its bookings, which the proofs about the register rest on.
import ./plan { Booking, Instant, Plan, Step }
import ./rules {
  applies_to, fits, held_from, is_booked, is_clear, is_complete, may_run_until, may_use, needs,
  time_after, undo_time, waits_for_bookings,
}
import ./schedule { Timing, edges_are_exact, is_right, work_out }

// Whether these timings leave no step more room than those do, and so no deadline is later.
pub spec fn is_within(these: [Timing], those: [Timing]) -> Bool {
  these.size == those.size and every at, this in these {
    this.start == those[at].start
      and this.checked == those[at].checked
      and this.recovery == those[at].recovery
      and this.not_before.at >= those[at].not_before.at
      and this.limit.at <= those[at].limit.at
  }
}

// Whether `now` still has each booking of `then` that's on the plan's services, in its window.
pub spec fn keeps_bookings(plan: Plan, then: [Booking], now: [Booking]) -> Bool {
  every step in plan.steps {
    every booking in then {
      is_in_window = booking.span.start < plan.window.end and plan.window.start < booking.span.end
      if applies_to(booking, step) and is_in_window { now.has(booking) }
    }
  }
}

pub proof fn around_keeps_bookings(plan: Plan, then: [Booking], now: [Booking]) {
  require every booking in plan.bookings_around(then) { now.has(booking) }

  claim keeps_bookings(plan, then, now)
}

pub proof fn fewer_bookings_still_fit(
  plan: Plan,
  then: [Booking],
  now: [Booking],
  began: [Instant],
) {
  require fits(plan, now, began), keeps_bookings(plan, then, now)
  require every start in began { plan.window.start <= start }

  claim fits(plan, then, began)
}

pub proof fn more_bookings_only_tighten(
  plan: Plan,
  then: [Booking],
  now: [Booking],
  began: [Instant],
) {
  require fits(plan, then, []), fits(plan, then, began), keeps_bookings(plan, then, now)

  claim if work_out(plan, now, began) is :timed(these) and work_out(plan, then) is :timed(those) {
    is_within(these, those)
  }

  if work_out(plan, now, began) is :timed(these) and work_out(plan, then) is :timed(those) {
    prove every at in 0..plan.steps.size {
      these[at].limit.at <= those[at].limit.at
        and these[at].not_before.at >= those[at].not_before.at
    } by {
      step_only_tightens(plan, then, now, began, at, those[at], these[at])
    }
  }
}

proof fn step_only_tightens(
  plan: Plan,
  then: [Booking],
  now: [Booking],
  began: [Instant],
  at: Size,
  that: Timing,
  this: Timing,
) {
  require fits(plan, then, []), fits(plan, then, began), keeps_bookings(plan, then, now)
  require is_right(that, plan, then, at, []), is_right(this, plan, now, at, began)

  claim this.limit.at <= that.limit.at and this.not_before.at >= that.not_before.at

  prove that.checked <= that.limit.at <= plan.window.end
  prove every earlier in 0..=at { plan.window.start <= time_after(plan, earlier) <= that.start }
}

proof fn clear_means_no_booked_minute(step: Step, bookings: [Booking], from: Int, until: Int) {
  require from < until

  claim is_clear(step, bookings, from, until)
    == every minute in from..until { not is_booked(step, bookings, minute) }

  prove every booking in bookings {
    if applies_to(booking, step) and from < booking.span.end and booking.span.start < until {
      is_booked(step, bookings, max(from, booking.span.start))
    }
  }
}

proof fn steps_take_time(plan: Plan, at: Size, failed: Size) {
  require at <= failed < plan.steps.size

  claim plan.window.start <= time_after(plan, at) < time_after(plan, failed + 1)
  claim undo_time(plan, failed + 1) >= 0
}

pub spec fn needs_only_free_minutes(plan: Plan, bookings: [Booking], began: [Instant]) -> Bool {
  every at, step in plan.steps {
    every minute: Int {
      if needs(plan, at, minute, began) {
        plan.window.start <= minute < plan.window.end and not is_booked(step, bookings, minute)
      }
    }
  }
}

pub proof fn fits_minute_by_minute(plan: Plan, bookings: [Booking], began: [Instant]) {
  require every start in began { plan.window.start <= start }

  claim fits(plan, bookings, began)
    == (is_complete(plan) and needs_only_free_minutes(plan, bookings, began))

  if is_complete(plan) and needs_only_free_minutes(plan, bookings, began) {
    prove every failed in 0..plan.steps.size {
      may_run_until(
        plan,
        bookings,
        failed + 1,
        time_after(plan, failed + 1) + undo_time(plan, failed + 1),
        began,
      )
    } by {
      recovery_fits(plan, bookings, began, failed)
    }
  }
}

proof fn recovery_fits(plan: Plan, bookings: [Booking], began: [Instant], failed: Size) {
  require failed < plan.steps.size, needs_only_free_minutes(plan, bookings, began)

  claim may_run_until(
    plan,
    bookings,
    failed + 1,
    time_after(plan, failed + 1) + undo_time(plan, failed + 1),
    began,
  )

  recovered = time_after(plan, failed + 1) + undo_time(plan, failed + 1)
  prove recovered <= plan.window.end by {
    prove needs(plan, 0, min(recovered - 1, plan.window.end), began)
  }

  prove every at in 0..=failed {
    is_clear(plan.steps[at], bookings, held_from(plan, at, began), recovered)
  } by {
    clear_means_no_booked_minute(plan.steps[at], bookings, held_from(plan, at, began), recovered)
  }
}

// Whether these bookings leave free each minute that the plan may use beside those.
pub spec fn leave_its_time_free(plan: Plan, these: [Booking], those: [Booking]) -> Bool {
  every at, step in plan.steps {
    every minute: Int {
      if may_use(plan, those, at, minute) {
        plan.window.start <= minute < plan.window.end and not is_booked(step, these, minute)
      }
    }
  }
}

proof fn free_time_still_fits(plan: Plan, then: [Booking], now: [Booking]) {
  require fits(plan, then, []), leave_its_time_free(plan, now, then)

  claim fits(plan, now, [])

  fits_minute_by_minute(plan, now, [])
  prove every at in 0..plan.steps.size {
    every minute: Int {
      if needs(plan, at, minute, []) { may_use(plan, then, at, minute) }
    }
  } by {
    may_use_what_it_needs(plan, then, at)
  }
}

proof fn may_use_what_it_needs(plan: Plan, bookings: [Booking], at: Size) {
  require fits(plan, bookings, []), at < plan.steps.size

  claim every minute: Int {
    if needs(plan, at, minute, []) { may_use(plan, bookings, at, minute) }
  }
}

proof fn early_starts_only_hinder(plan: Plan, bookings: [Booking], began: [Instant]) {
  require fits(plan, bookings, began)

  claim fits(plan, bookings, [])
}

// If a plan still fits, its early starts have made no difference to it.
proof fn early_start_moves_no_edge(
  plan: Plan,
  bookings: [Booking],
  began: [Instant],
  at: Size,
  timing: Timing,
) {
  require fits(plan, bookings, began), is_right(timing, plan, bookings, at, began)

  claim is_right(timing, plan, bookings, at, [])
}

proof fn free_time_is_kept(plan: Plan, then: [Booking], now: [Booking], began: [Instant]) {
  require fits(plan, then, []), fits(plan, now, []), leave_its_time_free(plan, now, then)
  require fits(plan, then, began), fits(plan, now, began)

  claim if work_out(plan, now, began) is :timed(these)
      and work_out(plan, then, began) is :timed(those) {
    is_within(those, these)
  }

  if work_out(plan, now, began) is :timed(these) and work_out(plan, then, began) is :timed(those) {
    prove every at in 0..plan.steps.size {
      those[at].limit.at <= these[at].limit.at
        and those[at].not_before.at >= these[at].not_before.at
    } by {
      early_start_moves_no_edge(plan, then, began, at, those[at])  // Neither then,
      early_start_moves_no_edge(plan, now, began, at, these[at])   // nor now.
      step_keeps_its_time(plan, then, now, at, those[at], these[at])
    }
  }
}

proof fn step_keeps_its_time(
  plan: Plan,
  then: [Booking],
  now: [Booking],
  at: Size,
  that: Timing,
  this: Timing,
) {
  require fits(plan, then, []), fits(plan, now, []), leave_its_time_free(plan, now, then)
  require is_right(that, plan, then, at, []), is_right(this, plan, now, at, [])

  claim that.limit.at <= this.limit.at and that.not_before.at >= this.not_before.at

  edges_are_exact(that, plan, then, at)
  if that.not_before.at < this.not_before.at {
    prove is_booked(plan.steps[at], now, this.not_before.at - 1)
  }

  if this.limit.at < that.limit.at {
    prove every earlier in 0..=at { may_use(plan, then, earlier, this.limit.at) } by {
      steps_take_time(plan, earlier, at)
      prove time_after(plan, earlier) <= this.limit.at
    }

    prove every earlier in 0..=at { not is_booked(plan.steps[earlier], now, this.limit.at) }
  }
}

// Adding bookings changes no deadline, if they keep off the minutes that the plan was given when it
// had only the bookings `around` it.
pub proof fn clear_bookings_move_no_deadline(
  plan: Plan,
  around: [Booking],
  then: [Booking],
  now: [Booking],
  began: [Instant],
) {
  require fits(plan, then, began), every booking in around { then.has(booking) }
  require every start in began { plan.window.start <= start }
  require every at, step in plan.steps {
    every minute in plan.window.start..plan.window.end {
      (if is_booked(step, then, minute) { is_booked(step, now, minute) })
        and (if may_use(plan, around, at, minute) {
          is_booked(step, now, minute) == is_booked(step, then, minute)
        })
    }
  }

  claim fits(plan, now, began)
  claim if work_out(plan, now, began) is :timed(these)
      and work_out(plan, then, began) is :timed(those) {
    is_within(those, these) and is_within(these, those)
  }

  early_starts_only_hinder(plan, then, began)
  prove every at in 0..plan.steps.size {
    every minute: Int {
      if may_use(plan, then, at, minute) { may_use(plan, around, at, minute) }
    }
  }

  prove leave_its_time_free(plan, then, now)  // The new bookings keep off the time that it had.

  free_time_still_fits(plan, then, now)

  // What a step needs by beginning early is among those minutes too.
  prove every at in 0..plan.steps.size {
    every minute: Int {
      if needs(plan, at, minute, began) { may_use(plan, around, at, minute) }
    }
  }

  fits_minute_by_minute(plan, then, began)
  fits_minute_by_minute(plan, now, began)
  free_time_is_kept(plan, then, now, began)  // No time is lost,
  free_time_is_kept(plan, now, then, began)  // and none is gained.
}

// A step that waits for its "not before" takes no booked time by beginning early.
pub proof fn beginning_still_fits(plan: Plan, bookings: [Booking], began: [Instant], now: Instant) {
  require fits(plan, bookings, began), began.size < plan.steps.size
  require waits_for_bookings(plan.steps[began.size], bookings, time_after(plan, began.size), now)

  claim fits(plan, bookings, began + [now])
}
