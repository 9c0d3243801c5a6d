// A change request, on its way from a draft, through approval, to the end of its run.
import json { Json }
import ./instruction { Instruction, go_is_exact, instruct }
import ./plan { Booking, Instant, Plan, Span, Step, Words, service_key }
import ./record { Event, Record }
import ./refusal { Refusal, refusal_of }
import ./rules { applies_to, fits, is_booked, may_begin, may_use, share_a_service }
import ./schedule { edges_are_exact, work_out }

pub type Number = Int where it >= 1

// `around` keeps the bookings that the approver saw the plan fitted around. If one is later lifted,
// the request doesn't spread into time that nobody approved it for.
pub data Approval { approver: Words, around: List<Booking> }

// People's names are compared as services' are.
pub fn Approval.is_by_engineer(self, plan: Plan) -> Bool {
  service_key(@approver) == service_key(plan.engineer)
}

pub type Status =
  | draft
  | submitted
  | approved(Approval)
  | running(Approval, Record)
  // It keeps the bookings that were around it as it ended, so nothing later changes its outcome.
  | ended(Approval, Record, around: List<Booking>)

pub fn Status.word(self) -> Str {
  match self {
    :draft => "draft"
    :submitted => "submitted"
    :approved(_) => "approved"
    :running(_, _) => "running"
    :ended(_, record, _) => if record.backing_out is none { "done" } else { "backed out" }
  }
}

pub fn Status.approval(self) -> read Approval? {
  match self {
    :draft | :submitted => none
    :approved(approval) | :running(approval, _) | :ended(approval, _, _) => approval
  }
}

pub fn Status.record(self) -> Record {
  if self is :running(_, record) | :ended(_, record, _) { record } else { Record.new() }
}

pub fn Status.has_begun(self) -> Bool { self is :running(_, _) | :ended(_, _, _) }

pub fn Status.can_run(self) -> Bool { self is :approved(_) | :running(_, _) }

pub fn Status.ended_at(self) -> Instant? {
  if self is :ended(_, record, _) { record.last_time() } else { none }
}

pub type Request {
  pub readonly number: Number,
  pub readonly plan: Plan,
  pub readonly status: Status,
}
  // Only a draft's plan can change.
  claim every method { old @status is :draft or @plan == old @plan }

  // A record is of this plan's steps, and says whether the request has ended.
  claim if @status is :running(_, record) | :ended(_, record, _) {
    1 <= record.began.size <= @plan.steps.size
      and record.has_ended(@plan.steps.size) == (@status is :ended(_, _, _))
      and every start in record.began { @plan.window.start <= start }
  }

pub Request is Json

pub type Action = revise(Plan) | submit | approve(Approval) | withdraw

pub fn Request.new(number: Number, take plan: Plan) -> Request {
  Request { number, plan, status: :draft }
}

pub fn Request.name(self) -> Text { "CR-{@number}" }

// Whether this is what the action should make of the request that was there.
pub spec fn Request.is_result_of(self, was: Request, action: Action) -> Bool {
  @number == was.number and match action {
    :revise(plan) => @plan == plan and @status is :draft
    :submit => @plan == was.plan and @status is :submitted
    :approve(approval) => @plan == was.plan and @status is :approved(kept) and kept == approval
    :withdraw => @plan == was.plan and @status is :draft
  }
}

pub fn Request.apply(edit self, action: Action, bookings: [Booking]) {
  claim succeeds == match action {
    :revise(_) => old @status is :draft
    :submit => old @status is :draft and fits(old @plan, bookings, [])
    :approve(approval) => old @status is :submitted
      and not approval.is_by_engineer(old @plan)
      and fits(old @plan, bookings, [])
      and approval.around == (old @plan).bookings_around(bookings)
    :withdraw => not (old @status).has_begun()
  }

  claim if succeeds { @status is :draft or fits(@plan, bookings, []) } else { self == old self }
  claim if succeeds { @is_result_of(old self, action) }

  match action {
    :revise(plan) => {
      if @status is not :draft { fail Refusal.not_draft }
      @plan = plan
    }
    :submit => {
      if @status is not :draft { fail Refusal.not_draft }
      refuse_unless_it_passes(@plan, bookings)
      @status = :submitted
    }
    :approve(approval) => {
      // The bookings may have changed since it was submitted, or while the approver was reading.
      if @status is not :submitted { fail Refusal.not_submitted }
      if approval.is_by_engineer(@plan) { fail Refusal.own_request }
      refuse_unless_it_passes(@plan, bookings)
      if approval.around != @plan.bookings_around(bookings) { fail Refusal.bookings_changed }
      @status = :approved(approval)
    }
    :withdraw => {
      if @status.has_begun() { fail Refusal.has_begun }
      @status = :draft
    }
  }
}

fn refuse_unless_it_passes(plan: Plan, bookings: [Booking]) {
  claim succeeds == fits(plan, bookings, [])

  outcome = work_out(plan, bookings)
  match outcome {
    :no_steps => fail Refusal.no_steps
    :needs_recovery(_) => fail Refusal.needs_recovery
    :timed(_) => if not outcome.passes() { fail Refusal.does_not_fit }
  }
}

// There's none before approval, or after the end.
pub fn Request.instruction(
  self,
  clock: Instant,
  bookings: [Booking],
  is_held_up: Bool,
) -> Instruction? {
  claim (result is none) == not @status.can_run()
  claim (result is some(given) and given.lets_begin())
    == @accepts(:begin, clock, bookings, is_held_up)

  if not @status.can_run() { return none }
  record = @status.record()
  :timed(timings) = work_out(@plan, bookings, record.began) else panic("an approved plan is timed")
  proof go_is_exact(@plan, bookings, record, clock, is_held_up)
  instruct(timings, record, clock, is_held_up)
}

// Whether an event has to be recorded. Only beginning a step can be too soon or too late.
pub spec fn Request.accepts(
  self,
  event: Event,
  clock: Instant,
  bookings: [Booking],
  is_held_up: Bool,
) -> Bool {
  record = @status.record()
  @status.can_run()
    and record.can_add(event)
    and if event is :begin {
      not is_held_up and may_begin(@plan, bookings, record.began, clock, record.now(clock))
    }
}

// Whether this is the request that was there, with the event recorded and nothing else.
pub spec fn Request.has_recorded(
  self,
  was: Request,
  event: Event,
  clock: Instant,
  bookings: [Booking],
) -> Bool {
  before = was.status.record()
  @number == was.number
    and @plan == was.plan
    and @status.approval() == was.status.approval()
    and @status.has_begun()
    and @status.record().is_result_of(before, event, before.now(clock))
    and if @status is :ended(_, _, around) { around == @plan.bookings_around(bookings) }
}

pub fn Request.record_event(
  edit self,
  event: Event,
  clock: Instant,
  bookings: [Booking],
  is_held_up: Bool,
) {
  claim succeeds == (old self).accepts(event, clock, bookings, is_held_up)
  claim if succeeds { @has_recorded(old self, event, clock, bookings) } else { self == old self }

  approval = @status.approval() else fail Refusal.not_approved
  given = @instruction(clock, bookings, is_held_up) else fail Refusal.has_ended
  var record = @status.record()
  is_allowed = if event is :begin { given.lets_begin() } else { record.can_add(event) }
  if not is_allowed { fail refusal_of(event) }

  record.add(event, clock)
  @status = if record.has_ended(@plan.steps.size) {
    :ended(approval, record, @plan.bookings_around(bookings))
  } else {
    :running(approval, record)
  }
}

// Whether this request is running, and has begun a step on any of that step's services.
pub fn Request.is_working_on(self, step: Step) -> Bool {
  claim result
    == (@status is :running(_, record)
      and any at in 0..record.began.size { share_a_service(step, @plan.steps[at]) })

  :running(_, record) = @status else return false
  @plan.steps[..record.began.size].any(
    own => step.services.any(service => own.services.has(service))
  )
}

// Whether this request was approved to use any of a step's services during this minute.
pub spec fn Request.was_given(self, step: Step, minute: Int) -> Bool {
  @status.approval() is some(approval) and any at, own in @plan.steps {
    share_a_service(step, own) and may_use(@plan, approval.around, at, minute)
  }
}

// An ended request gives up its time from the minute that it ended.
pub spec fn Request.holds(self, step: Step, minute: Int) -> Bool {
  @was_given(step, minute) and if @status.ended_at() is some(ended) { minute < ended }
}

// The time that other plans have to keep clear of.
pub fn Request.reservations(self) -> List<Booking> {
  claim every step: Step, minute: Int { is_booked(step, result, minute) == @holds(step, minute) }

  given = @approved_time()
  if @status.ended_at() is some(ended) { cut_short(given, ended) } else { given }
}

fn cut_short(bookings: [Booking], end: Instant) -> List<Booking> {
  claim every step: Step, minute: Int {
    is_booked(step, result, minute) == (minute < end and is_booked(step, bookings, minute))
  }

  var kept = List<Booking>()
  for booking in bookings {
    if booking.span.start < end {
      kept.push(Booking {
        ..booking,
        span: Span { ..booking.span, end: min(booking.span.end, end) },
      })
    }
  }

  kept
}

// All that the run sheet let this request use at approval, and not only what it expected to.
fn Request.approved_time(self) -> List<Booking> {
  claim every step: Step, minute: Int {
    is_booked(step, result, minute) == @was_given(step, minute)
  }

  approval = @status.approval() else return []
  outcome = work_out(@plan, approval.around)
  if not outcome.passes() { panic("an approved plan has passed") }
  :timed(timings) = outcome else panic("a plan that passes is timed")
  prove fits(@plan, approval.around, [])
  reserved = List.filled_by(timings.size, at => Booking {
    kind: :approved_work,
    title: "{@name()} {@plan.title}",
    span: Span { start: timings[at].not_before.at, end: timings[at].limit.at },
    services: @plan.steps[at].services,
  })

  prove every at in 0..timings.size {
    every minute: Int {
      may_use(@plan, approval.around, at, minute)
        == (reserved[at].span.start <= minute < reserved[at].span.end)
    }
  } by {
    edges_are_exact(timings[at], @plan, approval.around, at)
  }

  prove every at, own in @plan.steps {
    every step: Step { applies_to(reserved[at], step) == share_a_service(step, own) }
  }

  reserved
}
