// The review page and the run sheet.
import extra/term_ui as ui
import ../app { App }
import ../report { Document, Report }
import ../widgets { show_page }

pub fn show(edit app: App, report: Report, document: Document) {
  request = report.request
  ui.panel(document.title, height: :fill, () => show_page(document.name, report.page(document)))

  can_approve = document is :review and request.status is :submitted
  if can_approve and ui.is_pressed(:char('a'), help: "approve") {
    app.open_form(:approval(request, report.bookings_around()))
  }

  if ui.is_pressed(:char('x'), help: "export") { app.export(request, document) }
}
