// Draws whichever screen is open, with its dialog, notice and keys.
import extra/term_ui as ui
import ./app { App }
import ./dialogs
import ./report { Report }
import ./request { Number }
import ./screens/calendar
import ./screens/documents
import ./screens/no_register
import ./screens/requests
import ./screens/run
import ./screens/steps
import ./widgets { show_line }

const reload_interval = 5s

pub fn show(edit app: App) {
  ui.intercept_keys(_ => {
    app.notice = none
    false
  })

  if ui.every("reload", reload_interval) { app.refresh() }

  ui.with_size((_, rows) => show_screen(edit app, rows))
  dialogs.show(edit app)
}

fn show_screen(edit app: App, rows: Size) {
  match app.screen {
    :no_register => return no_register.show(edit app)
    :requests => requests.show(edit app)
    :calendar => calendar.show(edit app)
    :request(number) => show_request(edit app, number, steps.show)
    :run(number) => show_request(edit app, number, run.show)
    :document(number, document) => show_request(
      edit app,
      number,
      (edit shown, report) => documents.show(edit shown, report, document),
    )
  }

  if app.screen is not :requests and ui.is_pressed(:escape, help: "back") { app.go_back() }
  if ui.is_pressed(:char('q'), help: "quit") { ui.quit() }

  if app.dialog is not none { return }

  // However long a message is, it leaves room for a request's verdict and its selected step.
  ui.column(height: :at_most(max(rows - steps.least_rows, 2)), () => {
    if app.message() is some(message) { show_line(message) }
    ui.key_help()
  })
}

fn show_request(edit app: App, number: Number, screen: fn(edit App, Report)) {
  (register, local) = (copy app.register, copy app.local)
  request = register.find(number) else return ui.panel(
    "CR-{number}",
    height: :fill,
    () => ui.text("Someone has deleted this request."),
  )

  screen(edit app, Report.new(register, request, local))
}
