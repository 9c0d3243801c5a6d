// The list of requests, where the program starts.
import extra/term_ui as ui
import ../app { App }
import ../report { Report }
import ../request { Request }
import ../times { typed_time }
import ../widgets { style_of }

const columns = [
  ui.TableColumn { title: "Request", width: :fit },
  ui.TableColumn { title: "Title" },
  ui.TableColumn { title: "Window opens", width: :fit },
  ui.TableColumn { title: "Status", width: :fixed(10) },
  ui.TableColumn { title: "Plan", width: :fixed(10) },
]

pub fn show(edit app: App) {
  ui.panel("Change requests", height: :fill, () => {
    requests = app.register.requests
    if requests.is_empty() {
      return ui.text("There are no requests yet. Press n to start one.")
    }

    app.selected.request = ui.table_list(
      "requests",
      columns,
      requests.size,
      app.selected.request,
      (row, column) => cell(app, requests[row], column),
    )
  })

  if ui.is_pressed(:char('n'), help: "new") { app.open_form(:details(none)) }
  if ui.is_pressed(:char('c'), help: "calendar") { app.screen = :calendar }
  if ui.is_pressed(:char('r'), help: "rename") { app.open_form(:rename(app.register)) }

  request = app.register.requests.get(app.selected.request) else return
  if ui.is_pressed(:enter, help: "open") { app.open_request(app.selected.request) }
  if request.status is :draft and ui.is_pressed(:char('d'), help: "delete") {
    app.ask("Delete {request.name()}, {request.plan.title}?", :remove_request(request))
  }
}

fn cell(app: App, request: Request, column: Size) {
  match column {
    0 => ui.label(request.name())
    1 => ui.label(request.plan.title)
    2 => ui.label(typed_time(app.local, request.plan.window.start))
    3 => ui.label(request.status.word())
    else => {
      verdict = Report.new(app.register, request, app.local).verdict()
      ui.label(verdict.word, style: style_of(verdict.tone))
    }
  }
}
