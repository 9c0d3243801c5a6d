// Why giving an approval, or recording an event, keeps the register's rules.
part of register

proof fn approval_sums_up_bookings(register: Register, seen: Request, action: Action) {
  claim if action is :approve(approval)
      and register.bookings_for(seen) returns bookings
      and approval.around == seen.plan.bookings_around(bookings) {
    register.is_summed_up_by(seen, approval.around)
      and (if fits(seen.plan, bookings, []) { fits(seen.plan, approval.around, []) })
  }

  all = register.bookings_for(seen)
  around_keeps_bookings(seen.plan, all, seen.plan.bookings_around(all))
}

proof fn recording_keeps_the_rules(
  register: Register,
  was: Request,
  now: Request,
  event: Event,
  clock: Instant,
) {
  require register.accepts(was, event, clock)
  require now.has_recorded(was, event, clock, register.bookings_for(was))

  claim if fits_its_approval(was) { fits_its_approval(now) } by {
    recording_keeps_to_approval(was, now, event, clock, register.bookings_for(was))
  }

  claim every other in register.requests {
    if other.number != was.number and not collide(was, other) {
      not collide(now, other) and not collide(other, now)
    }
  } by {
    recording_makes_no_collision(register, was, now, event, clock, other)
  }
}

proof fn recording_keeps_to_approval(
  was: Request,
  now: Request,
  event: Event,
  clock: Instant,
  bookings: [Booking],
) {
  require was.accepts(event, clock, bookings, false), now.has_recorded(was, event, clock, bookings)
  require was.status.approval() is some(approval)
    and every booking in approval.around { bookings.has(booking) }

  claim if fits_its_approval(was) { fits_its_approval(now) }

  if event is :begin and fits_its_approval(was) and was.status.approval() is some(approval) {
    record = was.status.record()
    beginning_still_fits(was.plan, approval.around, record.began, record.now(clock))
  }
}

proof fn recording_makes_no_collision(
  register: Register,
  was: Request,
  now: Request,
  event: Event,
  clock: Instant,
  other: Request,
) {
  require register.requests.has(other), register.accepts(was, event, clock)
  require now.has_recorded(was, event, clock, register.bookings_for(was))

  claim if other.number != was.number and not collide(was, other) {
    not collide(now, other) and not collide(other, now)
  }
}
