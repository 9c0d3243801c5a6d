// Draws whichever screen is open, with its dialog, notice and keys.
import extra/term_ui as ui
import ./app { App }
import ./dialogs
import ./report { Report }
import ./request { Number }
import ./screens/requests
import ./screens/steps
import ./widgets { show_line }

const reload_interval = 5s

pub fn show(edit app: App) {
  ui.intercept_keys(_ => {
    app.notice = none
    false
  })

  if ui.every("reload", reload_interval) { _ = app.reload() }

  match app.screen {
    :requests => requests.show(edit app)
    :request(number) => show_request(edit app, number)
  }

  if app.screen is not :requests and ui.is_pressed(:escape, help: "back") { app.screen = :requests }
  if ui.is_pressed(:char('q'), help: "quit") { ui.quit() }

  if app.dialog is none {
    if app.notice is some(notice) { show_line(notice) }
    ui.key_help()
  }

  dialogs.show(edit app)
}

fn show_request(edit app: App, number: Number) {
  (register, local) = (copy app.register, copy app.local)
  request = register.find(number) else return ui.panel(
    "CR-{number}",
    height: :fill,
    () => ui.text("Someone has deleted this request."),
  )

  steps.show(edit app, Report.new(register, request, local))
}
