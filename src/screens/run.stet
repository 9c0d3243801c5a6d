// The run screen: the time, one instruction, and the record so far.
import extra/term_ui as ui
import ../app { App }
import ../briefing { add_record, brief }
import ../page { Line }
import ../plan { Instant }
import ../report { Report }
import ../times { moment, moment_text, read_clock }
import ../widgets { show_line }

pub fn show(edit _app: App, report: Report) {
  _ = ui.every("clock", 1s)
  (request, clock) = (report.request, read_clock())
  ui.panel("Run {request.name()} {request.plan.title}", height: :fill, () => {
    if request.status.approval() is none { return ui.text("Someone has withdrawn this request.") }
    ui.label(time_and_status(report, clock))
    instruction_and_record(report, clock)
  })
}

fn time_and_status(report: Report, clock: Instant) -> Text {
  now = report.record.now(clock)
  behind = if clock < now { " (the clock says {report.clock.show(clock)})" } else { "" }
  "{moment_text(report.clock.local, moment(now))}{behind}   {report.status()}"
}

fn instruction_and_record(report: Report, clock: Instant) {
  var briefing = brief(report, clock)
  show_line(briefing.headline)
  add_record(edit briefing.details, report)

  // Each new instruction has a list of its own, so that it doesn't start scrolled out of sight.
  name = "{briefing.headline.text.cut(' ').0} {report.record.began.size}"
  lines = briefing.details.lines
  ui.scroll_list(name, lines.size, at => show_line(lines[at]))
}
