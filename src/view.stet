// Draws whichever screen is open, with its dialog, notice and keys.
import extra/term_ui as ui
import ./app { App }
import ./dialogs
import ./screens/requests
import ./widgets { show_line }

const reload_interval = 5s

pub fn show(edit app: App) {
  ui.intercept_keys(_ => {
    app.notice = none
    false
  })

  if ui.every("reload", reload_interval) { _ = app.reload() }

  requests.show(edit app)
  if ui.is_pressed(:char('q'), help: "quit") { ui.quit() }

  if app.dialog is none {
    if app.notice is some(notice) { show_line(notice) }
    ui.key_help()
  }

  dialogs.show(edit app)
}
