// One request: its verdict, and its steps with their deadlines.
import extra/term_ui as ui
import extra/tui { Run }
import ../app { App }
import ../plan { comma_list }
import ../register { Change }
import ../report { Report, procedure_text, way_back_label, way_back_text }
import ../request { Request }
import ../schedule { Timing }
import ../timeline
import ../times { duration_text, span_text }
import ../widgets { style_of }

const columns = [
  ui.TableColumn { title: "#", width: :fit },
  ui.TableColumn { title: "Step" },
  ui.TableColumn { title: "Planned", width: :fit },
  ui.TableColumn { title: "Last start", width: :fit },
  ui.TableColumn { title: "Decide by", width: :fit },
  ui.TableColumn { title: "Spare", width: :fit },
]

const border = 2
const table_frame = border + 1  // It has a header too.

// The verdict's first line and the selected step, each in its panel.
pub const least_rows = border + 1 + table_frame + 1

// The step's details give way to this many steps, which fit beside them on a terminal of 24 rows.
const steps_before_details = 4

pub fn show(edit app: App, report: Report) {
  ui.with_size((width, rows) => panels(edit app, report, width, rows))

  if report.request.status is :draft {
    draft_keys(edit app, report.request)
  } else if report.request.status.has_begun() {
    if ui.is_pressed(:char('u')) { app.refuse(:has_begun) }
  } else if ui.is_pressed(:char('u'), help: "withdraw") {
    question = "Withdraw {report.request.name()}? It becomes a draft, and loses any approval."
    app.ask(question, :act(report.request, :withdraw))
  }

  number = report.request.number
  if ui.is_pressed(:char('v'), help: "review") { app.open_document(number, :review) }
  if ui.is_pressed(:char('r'), help: "run sheet") { app.open_document(number, :run_sheet) }

  help = if report.request.status.approval() is none { "" } else { "run" }
  if ui.is_pressed(:char('g'), help: help) { app.open_run(number) }
}

// When rows are short, the step's details give way, then the other steps, and then the summary.
fn panels(edit app: App, report: Report, width: Size, rows: Size) {
  summary(report, width, max(rows, least_rows) - table_frame - 1)
  steps = report.request.plan.steps
  ui.with_size((_, rows_left) => {
    ui.panel("Steps (! is irreversible)", height: :fill, () => {
      if steps.is_empty() { return ui.text("Press a to add the first step.") }
      app.selected.step = ui.table_list(
        "steps",
        columns,
        steps.size,
        app.selected.step,
        (row, column) => cell(report, row, column),
      )
    })

    spare_rows = rows_left - table_frame - min(steps.size, steps_before_details)
    if app.selected.step < steps.size and spare_rows > border {
      step_details(report, app.selected.step, spare_rows)
    }
  })
}

fn summary(report: Report, width: Size, most_rows: Size) {
  plan = report.request.plan
  verdict = report.verdict()
  headline = [Run { text: verdict.headline(), style: style_of(verdict.tone) }]
  spare_rows = most_rows - border - tui.wrap(headline, max(width - border, 1)).size
  ui.panel("{report.request.name()} {plan.title}", height: :at_most(most_rows), () => {
    if spare_rows >= 1 { ui.label("By {plan.engineer}, {report.status()}") }
    if spare_rows >= 2 { ui.label(span_text(report.local, plan.window)) }
    ui.styled_text(headline)
  })
}

fn timing_of(report: Report, at: Size) -> Timing? {
  if report.schedule is :timed(timings) { timings[at] } else { none }
}

fn cell(report: Report, at: Size, column: Size) {
  step = report.request.plan.steps[at]
  timing = timing_of(report, at)
  text = match (column, timing) {
    (0, _) => if step.reversal is :undo(_) { "{at + 1}" } else { "{at + 1}!" }
    (1, _) => step.title
    (_, none) => "-"
    (2, some(known)) => report.time_text(known.start)
    (3, some(known)) => report.time_text(known.last_start())
    (4, some(known)) => report.time_text(known.decide_by())
    (_, some(known)) => duration_text(known.spare())
  }

  is_at_fault = step.lacks_recovery() or (timing is some(known) and known.spare() < 0)
  ui.label(text, style: style_of(if is_at_fault { :bad } else { :plain }))
}

fn step_details(report: Report, at: Size, most_rows: Size) {
  step = report.request.plan.steps[at]
  ui.panel("Step {at + 1}", height: :at_most(most_rows), () => {
    detail("Work", "{duration_text(step.minutes)} on {comma_list(step.services)}")
    detail("Check", procedure_text(step.check))
    detail(way_back_label(step), way_back_text(step))
    if timing_of(report, at) is some(timing) {
      (recovered, limit) = (report.time_text(timing.recovered()), report.time_text(timing.limit.at))
      detail(
        "Failure",
        "{duration_text(timing.recovery)} to back out, ending {recovered}. Limit {limit}.",
      )

      ui.with_size(height: :fixed(2), (width, _) => {
        ui.styled_text(timeline.bar(report.request.plan.window, timing, width), wraps: false)
        ui.styled_text(timeline.legend(), wraps: false)
      })
    }
  })
}

fn detail(label: Str, text: Str) {
  ui.styled_text(
    [
      Run { text: label.pad_end(9), style: ui.theme().muted },
      Run { text: text.lines().join(" / ") },
    ],
    wraps: false,
  )
}

fn draft_keys(edit app: App, request: Request) {
  steps = request.plan.steps
  at = app.selected.step
  if ui.is_pressed(:char('a'), help: "add") {
    app.open_form(:new_step(request, if steps.is_empty() { 0 } else { at + 1 }))
  }

  if at < steps.size {
    if ui.is_pressed(:enter, help: "revise") { app.open_form(:step(request, at)) }
    if ui.is_pressed(:char('d'), help: "delete") {
      removal = Change.of_steps(request, (edit revised) => revised.remove(at))
      app.ask("Delete step {at + 1}, {steps[at].title}?", removal)
    }

    if ui.is_pressed(:char('['), help: "earlier") { app.move_step(request, at, at - 1) }
    if ui.is_pressed(:char(']'), help: "later") { app.move_step(request, at, at + 1) }
  }

  if ui.is_pressed(:char('w'), help: "window") { app.open_form(:details(request)) }
  if ui.is_pressed(:char('s'), help: "submit") { _ = app.save(:act(request, :submit)) }
}
