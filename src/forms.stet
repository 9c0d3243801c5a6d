// The forms, and the change that each one asks for.
import unicode
import zone { Zone }
import ./plan {
  Booking, Instant, Minutes, Plan, Procedure, Reversal, Service, Services, Span, Step, StepMinutes,
  Words, comma_list, service_key, visible_words,
}
import ./register { Change, ChosenEntry, Register }
import ./renaming { Renaming }
import ./request { Approval, Request }
import ./times { duration_text, hours_in_words, parse_duration, parse_time, read_clock, typed_time }

pub table Field   | label: Str       | hint: Str {
  title           | "Title"          | ""
  engineer        | "Engineer"       | "who will make the change"
  start           | "From"           | "YYYY-MM-DD HH:MM"
  end             | "Until"          | "YYYY-MM-DD HH:MM"
  duration        | "Duration"       | "such as 45 or 1h30"
  services        | "Services"       | "with commas between them"
  check           | "Check"          | "how you'll know that it worked"
  check_time      | "Check time"     | "such as 5"
  irreversible    | "Irreversible"   | "this step can't be undone"
  undo            | "Undo procedure" | "how to reverse this step"
  undo_time       | "Undo time"      | "for this step alone"
  recovery        | "Recovery plan"  | "needed before you submit"
  recovery_time   | "Recovery time"  | "for this step alone"
  outside_work    | "Approved work"  | "it's approved work, not a freeze"
  booked_services | "Services"       | "leave blank for every service"
  approver        | "Approved by"    | "your name"
  reason          | "Reason"         | "why you're backing out"
  old_name        | "Old name"       | "the service to rename"
  new_name        | "New name"       | "it may already be in use"
}

pub fn Field.is_checkbox(self) -> Bool { self is :irreversible | :outside_work }

// What a form is about, as it was when the form opened. It's none for a new request or entry.
pub type Subject =
  | details(Request?)
  | new_step(Request, Size)
  | step(Request, Size)
  | booking(ChosenEntry?)
  | approval(Request, around: List<Booking>)
  | backing_out(Request)
  | rename(Frozen<Register>)

// A form has one checkbox at most.
pub data Form { subject: Subject, typed: Map<Field, Text> = Map(), is_checked: Bool = false }

pub data Mistake { field: Field, message: Text }

// Opens a form, filled in with what its subject holds.
pub fn Form.new(take subject: Subject, local: Zone) -> Form {
  var form = Form { subject }
  match subject {
    :details(some(request)) => {
      form.typed[:title] = request.plan.title
      form.typed[:engineer] = request.plan.engineer
      form.fill_span(request.plan.window, local)
    }
    :step(request, at) => form.fill_step(request.plan.steps[at])
    :booking(some(ChosenEntry { booking, .. })) => {
      form.typed[:title] = booking.title
      form.typed[:booked_services] = comma_list(booking.services)
      form.fill_span(booking.span, local)
      form.is_checked = booking.kind is :approved_work
    }
    :details(none) | :new_step(_, _) | :booking(none) | :approval(_, _) | :backing_out(_) => {}
    :rename(_) => {}
  }

  form
}

fn Form.fill_span(edit self, span: Span, local: Zone) {
  @typed[:start] = typed_time(local, span.start)
  @typed[:end] = typed_time(local, span.end)
}

fn Form.fill_step(edit self, step: Step) {
  @typed[:title] = step.title
  @typed[:duration] = duration_text(step.minutes)
  @typed[:services] = comma_list(step.services)
  @fill_procedure(:check, :check_time, step.check)
  @is_checked = step.reversal is :irreversible(_)
  match step.reversal {
    :undo(procedure) => @fill_procedure(:undo, :undo_time, procedure)
    :irreversible(some(procedure)) => @fill_procedure(:recovery, :recovery_time, procedure)
    :irreversible(none) => {}
  }
}

fn Form.fill_procedure(edit self, text: Field, time: Field, procedure: Procedure) {
  @typed[text] = procedure.text
  @typed[time] = duration_text(procedure.minutes)
}

pub fn Form.title(self) -> Text {
  match @subject {
    :details(none) => "New request"
    :details(some(request)) => "Window for {request.name()}"
    :new_step(_, at) => "New step {at + 1}"
    :step(_, at) => "Step {at + 1}"
    :booking(_) => if @is_checked { "Approved work" } else { "Freeze" }
    :approval(request, _) => "Approve {request.name()}"
    :backing_out(request) => "Start backing out of {request.name()}"
    :rename(_) => "Rename a service"
  }
}

pub fn Form.fields(self) -> List<Field> {
  match @subject {
    :details(_) => [:title, :engineer, :start, :end]
    :new_step(_, _) | :step(_, _) => {
      // These are separate fields, so that checking the box can't turn an undo into a recovery
      // plan.
      (text, time): (Field, Field) = if @is_checked {
        (:recovery, :recovery_time)
      } else {
        (:undo, :undo_time)
      }

      [:title, :duration, :services, :check, :check_time, :irreversible, text, time]
    }
    :booking(_) => [:title, :outside_work, :start, :end, :booked_services]
    :approval(_, _) => [:approver]
    :backing_out(_) => [:reason]
    :rename(_) => [:old_name, :new_name]
  }
}

// Fails with the first mistake on the form.
pub fn Form.change(self, local: Zone) -> Change {
  match @subject {
    :details(none) => :add_request(@details(local))
    :details(some(seen)) => :act(seen, :revise(Plan { ..@details(local), steps: seen.plan.steps }))
    :new_step(seen, at) => {
      step = @step()
      Change.of_steps(seen, (edit steps) => steps.insert(at, step))
    }
    :step(seen, at) => {
      step = @step()
      Change.of_steps(seen, (edit steps) => steps[at] = step)
    }
    :booking(none) => :add_booking(@booking(local))
    :booking(some(seen)) => :replace_booking(seen, @booking(local))
    :approval(seen, around) =>
      :act(seen, :approve(Approval { approver: @words(:approver), around }))
    :backing_out(seen) => :record(seen, :back_out(@words(:reason)), read_clock())
    :rename(seen) => {
      renaming = Renaming { from: @service(:old_name), to: @service(:new_name) }
      :rename(seen.uses_of(renaming.from), renaming)
    }
  }
}

fn Form.details(self, local: Zone) -> Plan {
  Plan { title: @words(:title), engineer: @words(:engineer), window: @window(local) }
}

// It's a rule of the form and not of Plan, since a register may already hold a longer window.
const longest_window = 24 * 60

fn Form.window(self, local: Zone) -> Span {
  window = @span(local)
  minutes = window.end - window.start
  if minutes > longest_window {
    (length, limit) = (hours_in_words(minutes), hours_in_words(longest_window))
    fail Mistake { field: :end, message: "that's {length}, and a window lasts {limit} at most" }
  }

  window
}

fn Form.step(self) -> Step {
  Step {
    title: @words(:title),
    minutes: StepMinutes.of(@minutes(:duration))
      else fail Mistake { field: :duration, message: "a step takes at least a minute" },
    services: Services.of(@services(:services))
      else fail Mistake { field: :services, message: "name at least one" },
    check: @procedure(:check, :check_time),
    reversal: @reversal(),
  }
}

fn Form.reversal(self) -> Reversal {
  if not @is_checked { return :undo(@procedure(:undo, :undo_time)) }
  if @text(:recovery).is_empty() and @text(:recovery_time).is_empty() { return :irreversible(none) }
  :irreversible(@procedure(:recovery, :recovery_time))
}

fn Form.booking(self, local: Zone) -> Booking {
  Booking {
    kind: if @is_checked { :approved_work } else { :freeze },
    title: @words(:title),
    span: @span(local),
    services: @services(:booked_services),
  }
}

fn Form.procedure(self, text: Field, time: Field) -> Procedure {
  Procedure { text: @words(text), minutes: @minutes(time) }
}

fn Form.span(self, local: Zone) -> Span {
  (start, end) = (@instant(:start, local), @instant(:end, local))
  if end <= start {
    fail Mistake { field: :end, message: "it has to be after the start" }
  }

  Span { start, end }
}

fn Form.instant(self, field: Field, local: Zone) -> Instant {
  parse_time(local, @text(field)) catch e { fail Mistake { field, message: e.message } }
}

fn Form.minutes(self, field: Field) -> Minutes {
  parse_duration(@text(field)) catch e { fail Mistake { field, message: e.message } }
}

fn Form.services(self, field: Field) -> List<Service> {
  var services = List<Service>()
  for name in @text(field).split(',') {
    key = service_key(name)
    if key.is_empty() { continue }
    services.push_unique(Service.of(key)
      else fail Mistake { field, message: "can't use the name {key}" })
  }

  services
}

fn Form.service(self, field: Field) -> Service {
  if @text(field).has(',') {
    fail Mistake { field, message: "give one name, with no comma" }
  }

  @services(field).first() else fail Mistake { field, message: "it can't be blank" }
}

fn Form.words(self, field: Field) -> Words {
  Words.of(@text(field)) else fail Mistake { field, message: "it can't be blank" }
}

fn Form.text(self, field: Field) -> Str {
  typed = @typed.get(field) else return ""
  if visible_words(typed).is_empty() { "" } else { unicode.trim(typed) }
}
