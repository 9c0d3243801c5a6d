// Forms and questions, which cover the screen until they're answered.
import extra/term_ui as ui
import extra/tui
import ./app { App, Question }
import ./forms { Field, Form }
import ./widgets { show_line }

pub fn show(edit app: App) {
  match app.dialog {
    some(:form(form)) => form_dialog(edit app, form.title())
    some(:confirm(question)) => question_dialog(edit app, question)
    none => {}
  }

  // The form is still drawn under this question, so that it keeps its focus and cursor.
  if not app.unknown_services.is_empty() { services_dialog(edit app) }
}

fn form_dialog(edit app: App, title: Str) {
  ui.dialog("form", title, width: :fixed(74), () => {
    is_finished = edit app.dialog is some(:form(form)) and form_fields(edit form)
    ui.separator()
    if app.message() is some(message) { show_line(message) }

    if ui.is_pressed(:char('s'), mods: :ctrl, help: "save") or is_finished {
      if app.save_form() is some(wrong) { ui.focus(wrong.name) }
    }

    if ui.is_pressed(:escape, help: "cancel") { app.dialog = none }
    if app.unknown_services.is_empty() { ui.key_help() }
  })
}

// Returns true when Enter is pressed in the last field.
fn form_fields(edit form: Form) -> Bool {
  fields = form.fields()
  var is_entered = false
  for field in fields {
    ui.row(() => {
      style = if ui.has_focus(field.name) { ui.theme().focus } else { tui.Style {} }
      ui.label(field.label, style: style, width: :fixed(16))
      if input(edit form, field) { is_entered = true }
    })
  }

  // A checkbox leaves Enter for us.
  if ui.is_pressed(:enter, help: "next") { is_entered = true }
  (is_up, is_down) = (ui.is_pressed(:up), ui.is_pressed(:down))

  at = fields.find_where(field => ui.has_focus(field.name)) else return false
  if is_up and at > 0 { ui.focus(fields[at - 1].name) }
  if (is_down or is_entered) and at + 1 < fields.size { ui.focus(fields[at + 1].name) }
  is_entered and at + 1 == fields.size
}

// Returns true when Enter is pressed in it.
fn input(edit form: Form, field: Field) -> Bool {
  if field.is_checkbox() {
    ui.checkbox(field.name, "{field.hint} (Space)", edit form.is_checked)
    return false
  }

  ui.text_input(
    field.name,
    edit form.typed.get_or_insert(field, ""),
    placeholder: field.hint,
    max_rows: if field is :check | :undo | :recovery { 4 } else { 1 },
  )
}

fn question_dialog(edit app: App, question: Question) {
  ui.dialog("question", "Are you sure?", width: :fixed(60), gap: 1, () => {
    ui.text(question.text)
    if ui.is_pressed(:char('y'), help: "yes") { app.agree_to(question.proposal) }
    if ui.is_pressed(:char('n'), help: "no") or ui.is_pressed(:escape) { app.dialog = none }
    ui.key_help()
  })
}

fn services_dialog(edit app: App) {
  ui.dialog("services", "Unknown services", width: :fixed(74), () => {
    ui.text("No saved step or calendar entry names:")
    for unknown in app.unknown_services {
      beside = if unknown.nearest is some(known) { " (nearest known: \"{known}\")" } else { "" }
      ui.text("  \"{unknown.name}\"{beside}")
    }

    if app.dialog is some(:form(form)) and form.subject is :booking(_) {
      ui.text("Leaving Services blank covers every service.")
    }

    ui.text("A misspelled name is a different service. Save as typed?")
    ui.separator()

    if ui.is_pressed(:char('y'), help: "yes") {
      shown = replace(edit app.unknown_services, [])
      _ = app.save_form(shown.map(unknown => unknown.name))
    }

    if ui.is_pressed(:char('n'), help: "no, back to the form") or ui.is_pressed(:escape) {
      app.unknown_services = []
    }

    ui.key_help()
  })
}
