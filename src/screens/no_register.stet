// Asks before starting a register, since a mistyped folder would have none of the team's freezes.
import extra/term_ui as ui
import ../app { App }
import ../storage
import ../widgets { show_line }

pub fn show(edit app: App) {
  claim before storage.start(_) { last ui.is_pressed(:char('y')) returned true }

  ui.panel("No register", height: :fill, gap: 1, () => {
    ui.text("There's no register in this folder:\n{app.folder.display()}")
    ui.text("Start one? It will have no requests and no freezes.")
  })

  if ui.is_pressed(:char('y'), help: "yes") { app.start_register() }
  if ui.is_pressed(:char('n'), help: "no, quit") or ui.is_pressed(:escape) { ui.quit() }
  if app.message() is some(message) { show_line(message) }
  ui.key_help()
}
