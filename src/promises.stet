// What engineers and approvers can count on, from one state of the register to another.
import ./lemmas {
  around_keeps_bookings, fewer_bookings_still_fit, is_within, more_bookings_only_tighten,
}
import ./register { Register }
import ./request { Request }
import ./rules { fits }

// The review page was drawn from `drawn`, and the approval was accepted by `current`. Whatever
// happened in between, the page passed and had the very limits that were approved.
pub proof fn approver_saw_the_limits(drawn: Register, current: Register, seen: Request) {
  require fits(seen.plan, current.bookings_for(seen))
  require seen.plan.bookings_around(drawn.bookings_for(seen))
    == seen.plan.bookings_around(current.bookings_for(seen))

  claim fits(seen.plan, drawn.bookings_for(seen))
  claim if drawn.schedule_for(seen) is :timed(shown)
      and current.schedule_for(seen) is :timed(approved) {
    is_within(shown, approved) and is_within(approved, shown)
  }

  (then, now) = (drawn.bookings_for(seen), current.bookings_for(seen))
  around_keeps_bookings(seen.plan, then, now)
  around_keeps_bookings(seen.plan, now, then)
  fewer_bookings_still_fit(seen.plan, then, now)
  more_bookings_only_tighten(seen.plan, then, now)
  more_bookings_only_tighten(seen.plan, now, then)
}

// Whatever the register holds later, an approved request has no deadline that's later than it was
// at approval.
pub proof fn deadlines_never_get_later(
  current: Register,
  seen: Request,
  later: Register,
  approved: Request,
) {
  require approved.plan == seen.plan and fits(seen.plan, current.bookings_for(seen))
  require approved.status is :approved(approval)
    and approval.around == seen.plan.bookings_around(current.bookings_for(seen))

  claim if later.schedule_for(approved) is :timed(these)
      and current.schedule_for(seen) is :timed(those) {
    is_within(these, those)
  }

  (then, now) = (current.bookings_for(seen), later.bookings_for(approved))
  around_keeps_bookings(seen.plan, then, now)
  more_bookings_only_tighten(seen.plan, then, now)
}
