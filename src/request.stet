// A change request, on its way from draft to approval.
import json { Json }
import ./plan { Booking, Plan, Step, Words, service_key }
import ./rules { applies_to, fits, is_booked, may_use, share_a_service }
import ./schedule { limits_are_exact, work_out }

pub type Number = Int where it >= 1

// `around` keeps the bookings that the approver saw the plan fitted around. If one is later lifted,
// the request doesn't spread into time that nobody approved it for.
pub data Approval { approver: Words, around: List<Booking> }

// People's names are compared as services' are.
pub fn Approval.is_by_engineer(self, plan: Plan) -> Bool {
  service_key(@approver) == service_key(plan.engineer)
}

pub type Status = draft | submitted | approved(Approval)

pub fn Status.word(self) -> Str {
  match self {
    :draft => "draft"
    :submitted => "submitted"
    :approved(_) => "approved"
  }
}

pub type Request {
  pub readonly number: Number,
  pub readonly plan: Plan,
  pub readonly status: Status,
}
  // Only a draft's plan can change.
  claim every method { old @status is :draft or @plan == old @plan }

pub Request is Json

pub type Action = revise(Plan) | submit | approve(Approval) | withdraw

pub table Refusal  | message: Str {
  not_draft        | "This request is no longer a draft. Withdraw it first."
  not_submitted    | "Only a submitted request can be approved."
  own_request      | "Nobody approves their own request, and that's its engineer's name."
  no_steps         | "The plan has no steps."
  needs_recovery   | "Every irreversible step needs its own recovery plan first."
  does_not_fit     | "The plan doesn't leave time to back out. See the review page."
  bookings_changed | "Freezes or other work have just changed. Go back and review it again."
  out_of_numbers   | "This register has no request numbers left."
}

pub fn Request.new(number: Number, take plan: Plan) -> Request {
  Request { number, plan, status: :draft }
}

pub fn Request.name(self) -> Text { "CR-{@number}" }

// Whether this is what the action should make of the request that was there.
pub spec fn Request.is_result_of(self, was: Request, action: Action) -> Bool {
  @number == was.number and match action {
    :revise(plan) => @plan == plan and @status is :draft
    :submit => @plan == was.plan and @status is :submitted
    :approve(approval) => @plan == was.plan and @status is :approved(kept) and kept == approval
    :withdraw => @plan == was.plan and @status is :draft
  }
}

pub fn Request.apply(edit self, action: Action, bookings: [Booking]) {
  claim succeeds == match action {
    :revise(_) => old @status is :draft
    :submit => old @status is :draft and fits(old @plan, bookings, [])
    :approve(approval) => old @status is :submitted
      and not approval.is_by_engineer(old @plan)
      and fits(old @plan, bookings, [])
      and approval.around == (old @plan).bookings_around(bookings)
    :withdraw => true
  }

  claim if succeeds { @status is :draft or fits(@plan, bookings, []) } else { self == old self }
  claim if succeeds { @is_result_of(old self, action) }

  match action {
    :revise(plan) => {
      if @status is not :draft { fail Refusal.not_draft }
      @plan = plan
    }
    :submit => {
      if @status is not :draft { fail Refusal.not_draft }
      refuse_unless_it_passes(@plan, bookings)
      @status = :submitted
    }
    :approve(approval) => {
      // The bookings may have changed since it was submitted, or while the approver was reading.
      if @status is not :submitted { fail Refusal.not_submitted }
      if approval.is_by_engineer(@plan) { fail Refusal.own_request }
      refuse_unless_it_passes(@plan, bookings)
      if approval.around != @plan.bookings_around(bookings) { fail Refusal.bookings_changed }
      @status = :approved(approval)
    }
    :withdraw => @status = :draft
  }
}

fn refuse_unless_it_passes(plan: Plan, bookings: [Booking]) {
  claim succeeds == fits(plan, bookings, [])

  outcome = work_out(plan, bookings)
  match outcome {
    :no_steps => fail Refusal.no_steps
    :needs_recovery(_) => fail Refusal.needs_recovery
    :timed(_) => if not outcome.passes() { fail Refusal.does_not_fit }
  }
}

// Whether this request is approved to use any of a step's services during this minute.
pub spec fn Request.holds(self, step: Step, minute: Int) -> Bool {
  @status is :approved(approval) and any at, own in @plan.steps {
    share_a_service(step, own) and may_use(@plan, approval.around, at, minute)
  }
}

// The time that other plans have to keep clear of: all that an approved request's run sheet lets
// it use, and not only what it expects to.
pub fn Request.reservations(self) -> List<Booking> {
  claim every step: Step, minute: Int { is_booked(step, result, minute) == @holds(step, minute) }

  :approved(approval) = @status else return []
  outcome = work_out(@plan, approval.around)
  if not outcome.passes() { panic("an approved plan has passed") }
  :timed(timings) = outcome else panic("a plan that passes is timed")
  prove fits(@plan, approval.around, [])
  reserved = List.filled_by(timings.size, at => Booking {
    kind: :approved_work,
    title: "{@name()} {@plan.title}",
    span: plan.Span { start: timings[at].earliest.at, end: timings[at].cutoff.at },
    services: @plan.steps[at].services,
  })

  prove every at in 0..timings.size {
    every minute: Int {
      may_use(@plan, approval.around, at, minute)
        == (reserved[at].span.start <= minute < reserved[at].span.end)
    }
  } by {
    limits_are_exact(timings[at], @plan, approval.around, at)
  }

  prove every at, own in @plan.steps {
    every step: Step { applies_to(reserved[at], step) == share_a_service(step, own) }
  }

  reserved
}
