// What engineers and approvers can count on, from one state of the register to another.
import ./instruction { beginning_is_safe }
import ./lemmas {
  around_keeps_bookings, fewer_bookings_still_fit, is_within, more_bookings_only_tighten,
  clear_bookings_move_no_deadline,
}
import ./plan { Booking, Instant, Step }
import ./register { Change, ChosenEntry, Register, Uses, fits_its_approval }
import ./renaming { Renaming }
import ./request { Request }
import ./rules { applies_to, can_fail_safely, can_finish, fits, may_use }
import ./schedule { finishing_is_exact, work_out }

// The review page was drawn from `drawn`, and the approval was accepted by `current`. Whatever
// happened in between, the page passed and had the very deadlines that were approved.
pub proof fn approver_saw_the_limits(drawn: Register, current: Register, seen: Request) {
  require not seen.status.has_begun(), fits(seen.plan, current.bookings_for(seen), [])
  require seen.plan.bookings_around(drawn.bookings_for(seen))
    == seen.plan.bookings_around(current.bookings_for(seen))

  claim fits(seen.plan, drawn.bookings_for(seen), [])
  claim if drawn.schedule_for(seen) is :timed(shown)
      and current.schedule_for(seen) is :timed(approved) {
    is_within(shown, approved) and is_within(approved, shown)
  }

  (then, now) = (drawn.bookings_for(seen), current.bookings_for(seen))
  around_keeps_bookings(seen.plan, then, now)  // No booking that counts was lifted,
  around_keeps_bookings(seen.plan, now, then)  // and none was added.
  fewer_bookings_still_fit(seen.plan, then, now, [])
  more_bookings_only_tighten(seen.plan, then, now, [])  // So no deadline is later than was shown,
  more_bookings_only_tighten(seen.plan, now, then, [])  // and none is earlier.
}

// Whatever the register holds later, an approved or running request has no deadline that's later
// than it was at approval.
pub proof fn deadlines_never_get_later(
  current: Register,
  seen: Request,
  later: Register,
  approved: Request,
) {
  require not seen.status.has_begun()
  require approved.plan == seen.plan and fits(seen.plan, current.bookings_for(seen), [])
  require if approved.status.has_begun() { fits_its_approval(approved) }
  require approved.status is :approved(approval) | :running(approval, _)
    and approval.around == seen.plan.bookings_around(current.bookings_for(seen))

  claim if later.schedule_for(approved) is :timed(these)
      and current.schedule_for(seen) is :timed(those) {
    is_within(these, those)
  }

  (then, now) = (current.bookings_for(seen), later.bookings_for(approved))
  around_keeps_bookings(seen.plan, then, now)
  (around, began) = (seen.plan.bookings_around(then), approved.status.record().began)
  if approved.status.has_begun() {
    around_keeps_bookings(seen.plan, then, around)
    fewer_bookings_still_fit(seen.plan, then, around, began)
  }

  more_bookings_only_tighten(seen.plan, then, now, began)
}

// The harm to rule out: two run sheets let two engineers change one service in the same minute.
// This holds even while a freeze keeps my own plan from passing. Register.apply claims of each
// approval what this lemma and the next require of it.
pub proof fn no_minute_is_given_twice(
  before: Register,
  seen: Request,
  theirs: Request,
  mine: Request,
) {
  require before.requests.has(mine) and mine.number != seen.number and theirs.plan == seen.plan
  require theirs.status is :approved(approval) and before.is_summed_up_by(seen, approval.around)
  require not seen.status.has_begun()

  claim if mine.status.approval() is some(kept) {
    every at, step in mine.plan.steps {
      every minute: Int {
        is_given_up = mine.status.ended_at() is some(ended) and ended <= minute
        is_given_up
          or not (may_use(mine.plan, kept.around, at, minute) and theirs.holds(step, minute))
      }
    }
  }

  if theirs.status is :approved(approval) {
    // Their approval lists every minute that I hold as booked.
    prove every at, step in seen.plan.steps {
      every minute: Int {
        if may_use(seen.plan, approval.around, at, minute) { not mine.holds(step, minute) }
      }
    }
  }
}

// If my approved or running plan passed before someone else's was approved, it passes afterward,
// with the same deadlines.
pub proof fn approval_takes_no_time(
  before: Register,
  change: Change,
  after: Register,
  mine: Request,
) {
  require after.is_result_of(before, change)
  require change is :act(seen, :approve(approval))
    and seen.status is :submitted
    and seen.number != mine.number
    and before.is_summed_up_by(seen, approval.around)
  require before.requests.has(mine) and mine.status.can_run() and before.has_room_for(mine)

  claim if before.schedule_for(mine) is :timed(those)
      and after.schedule_for(mine) is :timed(these) {
    after.has_room_for(mine) and is_within(those, these) and is_within(these, those)
  }

  :act(seen, _) = change else return
  kept = mine.status.approval() else return
  position = before.requests.find(seen) else return
  theirs = after.requests[position]
  no_minute_is_given_twice(before, seen, theirs, mine)

  (then, now) = (before.bookings_for(mine), after.bookings_for(mine))
  clear_bookings_move_no_deadline(mine.plan, kept.around, then, now, mine.status.record().began)
}

// I'm never told GO or BEHIND, or allowed to begin a step, unless it could fail its check and still
// be backed out in time. That holds whether it's the clock or the last record that's right.
pub proof fn every_step_can_be_backed_out(register: Register, mine: Request, clock: Instant) {
  claim if register.allows(:record(mine, :begin, clock))
      or register.instruction_for(mine, clock) is some(:go(_) | :behind(_, _)) {
    record = mine.status.record()
    can_fail_safely(mine.plan, register.bookings_for(mine), record.began, record.now(clock))
      and can_fail_safely(mine.plan, register.bookings_for(mine), record.began, clock)
  }

  if register.accepts(mine, :begin, clock) {
    record = mine.status.record()
    beginning_is_safe(
      mine.plan,
      register.bookings_for(mine),
      record.began,
      clock,
      record.now(clock),
    )
  }
}

// If I'm told GO, and begin by the time given, each remaining step can begin between its "not
// before" and its last start.
pub proof fn go_means_it_can_finish(
  register: Register,
  mine: Request,
  clock: Instant,
  start: Instant,
) {
  claim if register.instruction_for(mine, clock) is some(:go(deadline)) and start <= deadline {
    record = mine.status.record()
    can_finish(
      mine.plan,
      register.bookings_for(mine),
      record.began,
      record.began.size,
      record.now(start),
    )
  }

  (record, bookings) = (mine.status.record(), register.bookings_for(mine))
  (began, now) = (record.began, record.now(start))
  if work_out(mine.plan, bookings, began) is :timed(timings) and began.size < timings.size {
    finishing_is_exact(timings, mine.plan, bookings, began, began.size, now)
  }
}

// Unless the register changes, CHECK lasts exactly until the time that it names.
pub proof fn check_lasts_until_its_time(
  register: Register,
  mine: Request,
  clock: Instant,
  other: Instant,
) {
  claim if register.instruction_for(mine, clock) is some(:check(deadline))
      and register.instruction_for(mine, other) returns given {
    if other <= deadline { given == :check(deadline) } else { given is some(:back_out(_, _, _)) }
  }
}

// The harm to rule out: my choice slides onto another calendar entry, or outlives its own. Through
// any change, each copy that I saw is followed to its own new row, and one that's altered is gone.
pub proof fn choice_stays_on_its_entry(
  before: Register,
  change: Change,
  after: Register,
  mine: ChosenEntry,
  row: Size,
) {
  require after.is_result_of(before, change) and change is not :rename(_, _)

  claim if before.follow_copy(mine, row) is some(was) {
    now = after.follow_copy(mine, row)
    if change is :replace_booking(theirs, _) | :remove_booking(theirs)
        and before.follow(theirs) is some(altered) {
      has_moved_up = change is :remove_booking(_) and altered < was
      if altered == was {
        now is none
      } else {
        now is some(at) and at == if has_moved_up { was - 1 } else { was }
      }
    } else {
      now == was
    }
  }
}

// The harm to rule out: a rename is left half done, or takes a step out from under a calendar entry
// that covered it. Register.apply claims of each rename what this requires of it.
pub proof fn rename_lifts_no_freeze(
  before: Register,
  seen: Uses,
  renaming: Renaming,
  after: Register,
) {
  require before.allows_rename(seen, renaming)
  require after.is_result_of(before, :rename(seen, renaming))

  claim not after.knows(renaming.from) and after.knows(renaming.to)
  claim every entry, booking in before.calendar {
    every row, request in before.requests {
      every at, step in request.plan.steps {
        if applies_to(booking, step) {
          applies_to(after.calendar[entry], after.requests[row].plan.steps[at])
        }
      }
    }
  } by {
    still_applies(
      renaming,
      booking,
      step,
      after.calendar[entry],
      after.requests[row].plan.steps[at],
    )
  }
}

proof fn still_applies(
  renaming: Renaming,
  booking: Booking,
  step: Step,
  new_booking: Booking,
  new_step: Step,
) {
  require renaming.made_services(new_booking.services, booking.services)
  require renaming.made_services(new_step.services, step.services)

  claim if applies_to(booking, step) { applies_to(new_booking, new_step) }
}
