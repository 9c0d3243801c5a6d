// Freezes, and work that was approved somewhere other than in this register.
import zone { Zone }
import extra/term_ui as ui
import ../app { App }
import ../plan { Booking }
import ../report { services_text }
import ../times { span_text, typed_time }

const columns = [
  ui.TableColumn { title: "Kind", width: :fit },
  ui.TableColumn { title: "Title" },
  ui.TableColumn { title: "From", width: :fit },
  ui.TableColumn { title: "Until", width: :fit },
]

pub fn show(edit app: App) {
  ui.panel("Freezes and work approved elsewhere", height: :fill, () => {
    calendar = app.register.calendar
    if calendar.is_empty() {
      return ui.text("There's nothing here yet. Press n to add an entry.")
    }

    app.selected.entry = ui.table_list(
      "calendar",
      columns,
      calendar.size,
      app.selected.entry,
      (row, column) => ui.label(cell(calendar[row], column, app.local)),
    )
    ui.separator()
    ui.text("Covers {services_text(calendar[app.selected.entry])}")
  })

  if ui.is_pressed(:char('n'), help: "new") { app.open_form(:booking(none)) }

  row = app.selected.entry
  if row >= app.register.calendar.size { return }
  if ui.is_pressed(:enter, help: "edit") { app.open_form(:booking(app.register.choose_entry(row))) }
  if ui.is_pressed(:char('d'), help: "delete") {
    chosen = app.register.choose_entry(row)
    booking = chosen.booking
    entry = "{booking.title}, {span_text(app.local, booking.span)}, on {services_text(booking)}"
    app.ask("Delete {entry}? Plans will no longer avoid it.", :remove_booking(chosen))
  }
}

fn cell(booking: Booking, column: Size, local: Zone) -> Text {
  match column {
    0 => booking.kind.label
    1 => booking.title
    2 => typed_time(local, booking.span.start)
    else => typed_time(local, booking.span.end)
  }
}
