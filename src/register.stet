// Every request, and the calendar of freezes and outside work, which a team shares.
part register_entries, register_lemmas, register_rules

import json { Json }
import ./instruction { Instruction }
import ./lemmas { around_keeps_bookings, beginning_still_fits, fits_minute_by_minute }
import ./plan { Booking, Instant, Plan, Service, Step }
import ./record { Event }
import ./refusal { Refusal }
import ./renaming { Renaming }
import ./request { Action, Number, Request }
import ./rules { fits, is_booked, is_complete, needs, share_a_service }
import ./schedule { Schedule, work_out }

pub type Register {
  pub readonly calendar: List<Booking> = [],
  pub readonly requests: List<Request> = [],
  // A number isn't used again after its request is deleted.
  next_number: Number = 1,
  // Each deletion or edit of a calendar entry, oldest first. It's left out of the file until
  // there's one, since older builds would refuse it.
  calendar_history: List<Alteration>? = none,
}

pub Register is Json { is_saved = true }

// `seen` is what the user was looking at, so that nobody changes or approves anything else.
pub type Change =
  | add_request(Plan)
  | act(seen: Request, action: Action)
  | record(seen: Request, event: Event, clock: Instant)
  | remove_request(seen: Request)
  | add_booking(Booking)
  | replace_booking(seen: ChosenEntry, replacement: Booking)
  | remove_booking(seen: ChosenEntry)
  | rename(seen: Uses, renaming: Renaming)

// The requests and calendar entries that name a service.
pub data Uses { requests: List<Request>, calendar: List<Booking> }

pub fn Uses.step_count(self, service: Service) -> Int {
  @requests.sum(request => request.plan.steps.count(step => step.services.has(service)))
}

pub fn Change.of_steps(seen: Request, revise: fn(edit List<Step>)) -> Change {
  var plan = copy seen.plan
  revise(edit plan.steps)
  :act(seen, :revise(plan))
}

pub fn Register.new() -> Register { Register {} }

pub fn Register.find(self, number: Number) -> read Request? {
  @requests.first_where(request => request.number == number)
}

pub fn Register.services(self) -> Set<Service> {
  claim every service: Service { result.has(service) == @knows(service) }

  var services = Set<Service>()
  for at, booking in @calendar {
    invariant every service: Service {
      services.has(service) == any done in 0..at { @calendar[done].services.has(service) }
    }

    services.extend(booking.services)
  }

  spec booked = services
  for at, request in @requests {
    invariant every service: Service {
      services.has(service)
        == (booked.has(service) or any done in 0..at { @requests[done].plan.names(service) })
    }

    services.extend(request.plan.services())
  }

  services
}

pub fn Register.uses_of(self, service: Service) -> Uses {
  Uses {
    requests: @requests.filter(request => request.plan.services().has(service)),
    calendar: @calendar.filter(booking => booking.services.has(service)),
  }
}

// Says what's wrong with a register that no changes could have led to, as after an edit by hand.
pub fn Register.inconsistency(self) -> Text? {
  claim (result is none) == @is_consistent()

  var previous = 0
  for at, request in @requests {
    invariant previous == if at == 0 { 0 } else { @requests[at - 1].number }
    invariant every done in 0..at { @requests[done].number <= previous }
    invariant every done in 0..at {
      every earlier in 0..done { @requests[earlier].number < @requests[done].number }
    }

    if not (previous < request.number < @next_number) {
      return "{request.name()} is out of sequence"
    }

    if request.status.approval() is some(approval) {
      if not work_out(request.plan, approval.around).passes() {
        return "{request.name()} couldn't have been approved"
      }

      if request.status.has_begun()
          and not work_out(request.plan, approval.around, request.status.record().began).passes() {
        return "{request.name()} began a step sooner than it was approved to"
      }
    }

    previous = request.number
  }

  none
}

// All that this request has to keep clear of, or had to as it ended.
pub fn Register.bookings_for(self, request: Request) -> List<Booking> {
  claim if request.status is :ended(_, _, around) {
    result == around
  } else {
    every booking in @calendar { result.has(booking) }
  }

  claim if request.status is :approved(approval) | :running(approval, _) {
    every booking in approval.around { result.has(booking) }
  }

  claim every step: Step {
    every minute in request.plan.window.start..request.plan.window.end {
      is_booked(step, result, minute) == @is_taken(request, step, minute)
    }
  }

  claim fits(request.plan, result, request.status.record().began) == @has_room_for(request) by {
    fits_minute_by_minute(request.plan, result, request.status.record().began)
  }

  if request.status is :ended(_, _, around) { return around }

  var bookings = copy @calendar
  for at, other in @requests {
    invariant every step: Step {
      every minute in request.plan.window.start..request.plan.window.end {
        is_booked(step, bookings, minute)
          == (is_booked(step, @calendar, minute) or any done in 0..at {
            @requests[done].number != request.number and @requests[done].holds(step, minute)
          })
      }
    }

    if other.number != request.number and other.plan.window.overlaps(request.plan.window) {
      bookings.append(other.reservations())
    }
  }

  if request.status.approval() is some(approval) { bookings.extend(approval.around) }
  bookings
}

pub fn Register.schedule_for(self, request: Request) -> Schedule {
  claim if result.passes() returns passes { passes == @has_room_for(request) }

  work_out(request.plan, @bookings_for(request), request.status.record().began)
}

// The other running requests that have begun a step on any of the next step's services.
pub fn Register.holding_up(self, request: Request) -> List<Request> {
  claim result.is_empty() == not @holds_up(request)

  next = request.plan.steps.get(request.status.record().began.size) else return []
  @requests.filter(other => other.number != request.number and other.is_working_on(next))
}

pub fn Register.instruction_for(self, request: Request, clock: Instant) -> Instruction? {
  claim (result is some(given) and given.lets_begin()) == @accepts(request, :begin, clock)

  request.instruction(clock, @bookings_for(request), not @holding_up(request).is_empty())
}

// Whether the calendar has cut into an approved request's time, which outdates its run sheet.
pub fn Register.has_squeezed(self, request: Request) -> Bool {
  approval = request.status.approval() else return false
  @schedule_for(request).edges() != work_out(request.plan, approval.around).edges()
}

pub fn Register.apply(edit self, change: Change) {
  claim succeeds == (old self).allows(change)
  claim if succeeds { @is_result_of(old self, change) } else { self == old self }
  claim if succeeds and change is :act(seen, _) { (old @requests).has(seen) }
  claim if succeeds and change is :act(seen, :submit | :approve(_)) {
    fits(seen.plan, @calendar, [])
  }

  claim if succeeds and change is :act(seen, :approve(approval)) {
    bookings = (old self).bookings_for(seen)
    fits(seen.plan, bookings, []) and approval.around == seen.plan.bookings_around(bookings)
  }

  claim if succeeds and change is :act(seen, :approve(approval)) {
    (old self).is_summed_up_by(seen, approval.around)
  }

  // No new approval carries the name of the request's own engineer.
  claim every now in @requests {
    if now.status is :approved(approval) and approval.is_by_engineer(now.plan) {
      (old @requests).has(now)
    }
  }

  // No change leaves a register that would be refused as damaged when it's next read.
  claim if (old self).is_consistent() { @is_consistent() }

  // No change alters or loses a plan that has been submitted or approved.
  claim every was in old @requests {
    was.status is :draft
      or any now in @requests { now.number == was.number and now.plan == was.plan }
  }

  // Nobody's work is lost or overwritten, except by someone who had it in front of them.
  claim every was in old @requests {
    @requests.has(was)
      or (change is :act(seen, _) | :record(seen, _, _) | :remove_request(seen) and seen == was)
      or (change is :rename(seen, _) and seen.requests.has(was))
  }

  claim every was in old @calendar {
    @calendar.has(was)
      or (change is :replace_booking(seen, _) | :remove_booking(seen) and seen.booking == was)
      or (change is :rename(seen, _) and seen.calendar.has(was))
  }

  // Nothing that's recorded is changed or lost, and an ended request stays just as it is.
  claim every was in old @requests {
    if was.status.has_begun() {
      any now in @requests {
        now.number == was.number and now.status.record().keeps(was.status.record())
      }
    }
  }

  claim every was in old @requests {
    if was.status is :ended(_, _, _) { @requests.has(was) }
  }

  claim if (old self).keeps_runs_apart() { @keeps_runs_apart() }

  match change {
    :add_request(plan) => {
      if @next_number == Int.max_value() { fail Refusal.out_of_numbers }
      @requests.push(Request.new(@next_number, plan))
      @next_number += 1
    }
    :act(seen, action) => {
      at = position_of(seen, @requests)
      bookings = @bookings_for(seen)
      proof approval_sums_up_bookings(self, seen, action)
      @requests[at].apply(action, bookings)
    }
    :record(seen, event, clock) => {
      at = position_of(seen, @requests)
      (bookings, is_held_up) = (@bookings_for(seen), not @holding_up(seen).is_empty())
      @requests[at].record_event(event, clock, bookings, is_held_up)
      proof recording_keeps_the_rules(old self, seen, @requests[at], event, clock)
    }
    :remove_request(seen) => {
      at = position_of(seen, @requests)
      if seen.status is not :draft { fail Refusal.not_draft }
      @requests.remove(at)
    }
    :add_booking(booking) => @calendar.push(booking)
    :replace_booking(seen, replacement) => {
      row = @row_to_alter(seen)
      @calendar[row] = replacement
      @calendar_history = @history() + [:edited(row)]
    }
    :remove_booking(seen) => {
      row = @row_to_alter(seen)
      @calendar.remove(row)
      @calendar_history = @history() + [:deleted(row)]
    }
    :rename(seen, renaming) => @rename(seen, renaming)
  }
}

fn Register.rename(edit self, seen: Uses, renaming: Renaming) {
  claim succeeds == (old self).allows_rename(seen, renaming)
  claim if succeeds { @is_result_of(old self, :rename(seen, renaming)) } else { self == old self }

  uses = @uses_of(renaming.from)
  if uses.requests.is_empty() and uses.calendar.is_empty() { fail Refusal.old_name_unused }
  if renaming.to == renaming.from { fail Refusal.same_name }

  // One that has begun comes first, so that nobody gives up an approval in vain.
  fixed = uses.requests.first_where(request => request.status.has_begun())
    else uses.requests.first_where(request => request.status is not :draft)
  if fixed is some(request) { fail Refusal.plan_is_fixed(request) }
  if uses != seen { fail Refusal.changed_meanwhile }

  @calendar = @calendar.map(booking => renaming.booking(booking))
  @requests = @requests.map(request => if request.status is :draft {
    Request.new(request.number, renaming.plan(request.plan))
  } else {
    request
  })
}

fn position_of(seen: Request, requests: [Request]) -> Size {
  requests.find(seen) else fail Refusal.changed_meanwhile
}
