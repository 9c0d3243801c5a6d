// The terms in which the register's claims are stated. Only claims use these.
part of register

// Whether each request has a number of its own that won't be given out again, and each approved
// one fits the bookings that it was approved around, even with the steps that it began early. Only
// such a register is read from a file.
pub spec fn Register.is_consistent(self) -> Bool {
  every at, request in @requests {
    request.number < @next_number
      and (every earlier in 0..at { @requests[earlier].number < request.number })
      and fits_its_approval(request)
  }
}

pub spec fn fits_its_approval(request: Request) -> Bool {
  if request.status.approval() is some(approval) {
    fits(request.plan, approval.around, [])
      and fits(request.plan, approval.around, request.status.record().began)
  }
}

// Whether a calendar entry or a step names this service.
pub spec fn Register.knows(self, service: Service) -> Bool {
  @calendar.any(booking => booking.services.has(service))
    or @requests.any(request => request.plan.names(service))
}

// Whether a step of this request has to keep off its services during this minute.
pub spec fn Register.is_taken(self, request: Request, step: Step, minute: Int) -> Bool {
  if request.status is :ended(_, _, around) { return is_booked(step, around, minute) }
  is_booked(step, @calendar, minute)
    or @requests.any(other => other.number != request.number and other.holds(step, minute))
    or (request.status.approval() is some(approval) and is_booked(step, approval.around, minute))
}

// Whether each minute that the request needs, to finish or to recover, is in its window and free.
pub spec fn Register.has_room_for(self, request: Request) -> Bool {
  plan = request.plan
  is_complete(plan) and every at, step in plan.steps {
    every minute: Int {
      if needs(plan, at, minute, request.status.record().began) {
        plan.window.start <= minute < plan.window.end and not @is_taken(request, step, minute)
      }
    }
  }
}

// Whether these bookings cover just the minutes that are taken, on the request's services and in
// its window.
pub spec fn Register.is_summed_up_by(self, request: Request, around: [Booking]) -> Bool {
  every step in request.plan.steps {
    every minute in request.plan.window.start..request.plan.window.end {
      is_booked(step, around, minute) == @is_taken(request, step, minute)
    }
  }
}

// Whether another running request has begun a step on any of this one's next step's services.
pub spec fn Register.holds_up(self, request: Request) -> Bool {
  request.plan.steps.get(request.status.record().began.size) is some(next)
    and any other in @requests { other.number != request.number and other.is_working_on(next) }
}

pub spec fn Register.accepts(self, request: Request, event: Event, clock: Instant) -> Bool {
  request.accepts(event, clock, @bookings_for(request), @holds_up(request))
}

// Whether both are running, and have begun steps on the same service.
pub spec fn collide(one: Request, other: Request) -> Bool {
  one.status is :running(_, ours)
    and other.status is :running(_, theirs)
    and any this in 0..ours.began.size {
      any that in 0..theirs.began.size {
        share_a_service(one.plan.steps[this], other.plan.steps[that])
      }
    }
}

pub spec fn Register.keeps_runs_apart(self) -> Bool {
  every one in @requests {
    every other in @requests { one.number == other.number or not collide(one, other) }
  }
}

// Whether the entry is still there as it was chosen, and so is each that was identical.
pub spec fn Register.has_untouched(self, seen: ChosenEntry) -> Bool {
  @follow(seen) is not none and every row in seen.copies { @follow_copy(seen, row) is not none }
}

// Whether a change is fair, and so has to be accepted.
pub spec fn Register.allows(self, change: Change) -> Bool {
  match change {
    :add_request(_) => @next_number < Int.max_value()
    :add_booking(_) => true
    :act(seen, action) => @requests.has(seen) and match action {
      :revise(_) => seen.status is :draft
      :submit => seen.status is :draft and @has_room_for(seen)
      :approve(approval) => seen.status is :submitted
        and not approval.is_by_engineer(seen.plan)
        and @has_room_for(seen)
        and approval.around == seen.plan.bookings_around(@bookings_for(seen))
      :withdraw => not seen.status.has_begun()
    }
    :record(seen, event, clock) => @requests.has(seen) and @accepts(seen, event, clock)
    :remove_request(seen) => @requests.has(seen) and seen.status is :draft
    :replace_booking(seen, _) | :remove_booking(seen) => @has_untouched(seen)
    :rename(seen, renaming) => @allows_rename(seen, renaming)
  }
}

pub spec fn Register.allows_rename(self, seen: Uses, renaming: Renaming) -> Bool {
  @knows(renaming.from)
    and renaming.to != renaming.from
    and (every request in @requests {
      if request.plan.names(renaming.from) { request.status is :draft }
    })
    and seen.requests == @requests.filter(request => request.plan.names(renaming.from))
    and seen.calendar == @calendar.filter(booking => booking.services.has(renaming.from))
}

// Whether this is the register that was there, with the change made and nothing else.
pub spec fn Register.is_result_of(self, was: Register, change: Change) -> Bool {
  requests_are_right = match change {
    :add_request(plan) => @requests.last() is some(added)
      and @requests == was.requests + [added]
      and added.number == was.next_number
      and added.plan == plan
      and added.status is :draft
    :act(seen, action) => was.requests.find(seen) is some(at)
      and @requests.get(at) is some(changed)
      and @requests == was.requests.with_item_at(at, changed)
      and changed.is_result_of(seen, action)
    :record(seen, event, clock) => was.requests.find(seen) is some(at)
      and @requests.get(at) is some(changed)
      and @requests == was.requests.with_item_at(at, changed)
      and changed.has_recorded(seen, event, clock, was.bookings_for(seen))
    :remove_request(seen) =>
      was.requests.find(seen) is some(at) and @requests == was.requests.without(at)
    :rename(_, renaming) => @has_renamed_requests(was, renaming)
    else => @requests == was.requests
  }

  calendar_is_right = match change {
    :add_booking(booking) => @calendar == was.calendar + [booking]
    :replace_booking(seen, replacement) =>
      was.follow(seen) is some(at) and @calendar == was.calendar.with_item_at(at, replacement)
    :remove_booking(seen) => was.follow(seen) is some(at) and @calendar == was.calendar.without(at)
    :rename(_, renaming) => @has_renamed_calendar(was, renaming)
    else => @calendar == was.calendar
  }

  history_is_right = match change {
    :replace_booking(seen, _) =>
      was.follow(seen) is some(at) and @history() == was.history() + [:edited(at)]
    :remove_booking(seen) =>
      was.follow(seen) is some(at) and @history() == was.history() + [:deleted(at)]
    else => @history() == was.history()
  }

  numbers_used = if change is :add_request(_) { 1 } else { 0 }
  requests_are_right
    and calendar_is_right
    and history_is_right
    and @next_number == was.next_number + numbers_used
}

pub spec fn Register.has_renamed_requests(self, was: Register, renaming: Renaming) -> Bool {
  @requests.size == was.requests.size and every at, request in was.requests {
    now = @requests[at]
    if request.plan.names(renaming.from) {
      now.number == request.number
        and now.status == request.status
        and renaming.made_plan(now.plan, request.plan)
    } else {
      now == request
    }
  }
}

pub spec fn Register.has_renamed_calendar(self, was: Register, renaming: Renaming) -> Bool {
  @calendar.size == was.calendar.size
    and every at, booking in was.calendar { renaming.made_booking(@calendar[at], booking) }
}
