// Each reason that a change can be refused, and the words for it.
import ./record { Event }
import ./request { Request }

pub type Refusal =
  // Of a request, on its way to approval
  | not_draft
  | not_submitted
  | own_request
  | no_steps
  | needs_recovery
  | does_not_fit
  | bookings_changed
  | has_begun
  // Of an event on the night
  | not_approved
  | has_ended
  | cannot_begin
  | cannot_pass
  | cannot_back_out
  | cannot_end
  // Of a rename
  | old_name_unused
  | same_name
  | plan_is_fixed(Request)
  // Of the register
  | changed_meanwhile
  | out_of_numbers

pub Refusal is Shown {
  fn text(self) -> Text {
    match self {
      :not_draft => "This request is no longer a draft. Withdraw it first."
      :not_submitted => "Only a submitted request can be approved."
      :own_request => "Nobody approves their own request, and that's its engineer's name."
      :no_steps => "The plan has no steps."
      :needs_recovery => "Every irreversible step needs its own recovery plan first."
      :does_not_fit => "The plan doesn't leave time to back out. See the review page."
      :bookings_changed => "Freezes or other work have just changed. Go back and review it again."
      :has_begun => "A request that's running or has ended can't be withdrawn."
      :not_approved => "Only an approved request can be run."
      :has_ended => "This request has ended, and nothing more can be recorded."
      :cannot_begin => "No step can begin now."
      :cannot_pass => "No step is waiting for its check."
      :cannot_back_out => "Only a running request can start backing out, and only once."
      :cannot_end => "This request isn't being backed out."
      :old_name_unused => "No saved step or calendar entry has the old name."
      :same_name => "The new name is the same as the old."
      :plan_is_fixed(request) => {
        status = request.status
        remedy = if status.has_begun() { "Its plan can't change." } else { "Withdraw it first." }
        "{request.name()} uses the old name, and is {status.word()}. {remedy}"
      }
      :changed_meanwhile => "Someone else has just changed this. Go back and look at it again."
      :out_of_numbers => "This register has no request numbers left."
    }
  }
}

pub table refusal_of(event: Event) -> Refusal {
  :begin       => :cannot_begin
  :pass        => :cannot_pass
  :back_out(_) => :cannot_back_out
  :end         => :cannot_end
}
