// The run screen: the time, one instruction, and the record so far.
import extra/term_ui as ui
import ../app { App }
import ../briefing { add_record, brief }
import ../page { Line }
import ../plan { Instant }
import ../refusal { Refusal }
import ../report { Report }
import ../times { moment, moment_text, read_clock }
import ../widgets { show_line, show_page }

pub fn show(edit app: App, report: Report) {
  _ = ui.every("clock", 1s)
  (request, clock) = (report.request, read_clock())
  ui.panel("Run {request.name()} {request.plan.title}", height: :fill, () => {
    if request.status.approval() is none { return ui.text("Someone has withdrawn this request.") }
    ui.label(time_and_status(report, clock))
    instruction_and_record(report, clock)
  })

  if request.status.approval() is not none { recording_keys(edit app, report, clock) }
}

fn time_and_status(report: Report, clock: Instant) -> Text {
  now = report.record.now(clock)
  behind = if clock < now { " (the clock says {report.time_text(clock)})" } else { "" }
  "{moment_text(report.local, moment(now))}{behind}   {report.status()}"
}

fn instruction_and_record(report: Report, clock: Instant) {
  var briefing = brief(report, clock)
  show_line(briefing.headline)
  add_record(edit briefing.details, report)

  // Each new instruction has a list of its own, so that it doesn't start scrolled out of sight.
  name = "{briefing.headline.text.cut(' ').0} {report.record.began.size}"
  show_page(name, briefing.details)
}

// These only ask. The event is judged again at the answer, against the file.
fn recording_keys(edit app: App, report: Report, clock: Instant) {
  (request, record) = (report.request, report.record)
  (steps, begun) = (request.plan.steps, record.began.size)

  can_begin = report.register.instruction_for(request, clock) is some(given) and given.lets_begin()
  if is_chosen(edit app, 'b', "begin", can_begin, :cannot_begin) {
    app.ask_to_record("Begin step {begun + 1}, {steps[begun].title}?", request, :begin)
  }

  if is_chosen(edit app, 'p', "passed", record.can_add(:pass), :cannot_pass) {
    question = "Has step {begun}, {steps[begun - 1].title}, passed its check?"
    app.ask_to_record(question, request, :pass)
  }

  can_back_out = request.status.can_run() and record.can_back_out()
  if is_chosen(edit app, 'o', "back out", can_back_out, :cannot_back_out) {
    app.open_form(:backing_out(request))
  }

  if is_chosen(edit app, 'e', "end backing out", record.can_add(:end), :cannot_end) {
    app.ask_to_record("Has every begun step of {request.name()} been backed out?", request, :end)
  }
}

// A key that isn't allowed is left out of the help, and says why if it's pressed.
fn is_chosen(edit app: App, key: Char, help: Str, is_allowed: Bool, refusal: Refusal) -> Bool {
  if not ui.is_pressed(:char(key), help: if is_allowed { help } else { "" }) { return false }
  if not is_allowed { app.refuse(refusal) }
  is_allowed
}
