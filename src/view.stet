// Draws whichever screen is open, with its dialog, notice and keys.
import extra/term_ui as ui
import ./app { App }
import ./dialogs
import ./report { Document, Report }
import ./request { Number }
import ./screens/calendar
import ./screens/documents
import ./screens/requests
import ./screens/steps
import ./widgets { show_line }

const reload_interval = 5s

pub fn show(edit app: App) {
  ui.intercept_keys(_ => {
    app.notice = none
    false
  })

  // The review page stays as it is, so that nobody approves a plan that changed as they read it.
  if app.screen is not :document(_, :review) and ui.every("reload", reload_interval) {
    _ = app.reload()
  }

  match app.screen {
    :requests => requests.show(edit app)
    :calendar => calendar.show(edit app)
    :request(number) => show_request(edit app, number, none)
    :document(number, document) => show_request(edit app, number, document)
  }

  if app.screen is not :requests and ui.is_pressed(:escape, help: "back") { app.go_back() }
  if ui.is_pressed(:char('q'), help: "quit") { ui.quit() }

  if app.dialog is none {
    if app.notice is some(notice) { show_line(notice) }
    ui.key_help()
  }

  dialogs.show(edit app)
}

fn show_request(edit app: App, number: Number, document: Document?) {
  (register, local) = (copy app.register, copy app.local)
  request = register.find(number) else return ui.panel(
    "CR-{number}",
    height: :fill,
    () => ui.text("Someone has deleted this request."),
  )

  report = Report.new(register, request, local)
  match document {
    some(chosen) => documents.show(edit app, report, chosen)
    none => steps.show(edit app, report)
  }
}
