// The frame around every screen, and the keys that work on all of them.
import extra/term_ui as ui
import extra/tui { Style }
import ./app { App }
import ./forms { Form }
import ./roles_screen

pub fn show(edit app: App) {
  // A notice stays until the next key.
  ui.intercept_keys(_ => {
    app.notice.clear()
    false
  })

  ui.label(app.play().title, style: Style { bold: true })
  roles_screen.show(edit app)
  if app.save_error is some(error) {
    ui.text("NOT SAVED: {error}", style: Style { color: :red, bold: true })
  }

  ui.text(if app.notice.is_empty() { " " } else { app.notice[..] }, style: Style { color: :yellow })
  ui.key_help()

  if ui.is_pressed(:char('t')) { app.open(:details) }
  if ui.is_pressed(:char('u'), help: "undo") { app.undo() }
  if ui.is_pressed(:char('U')) { app.redo() }
  if ui.is_pressed(:char('q'), help: "quit") { ui.quit() }
  form_dialog(edit app)
}

fn form_dialog(edit app: App) {
  edit form = app.form else return
  var is_submitted = false, is_canceled = false
  title = copy form.title
  ui.dialog(title, title, width: :fixed(60), () => {
    is_submitted = form_fields(edit form)
    if not form.error.is_empty() {
      ui.text(form.error, style: Style { color: :red, bold: true })
    }

    ui.label("Enter goes on, and saves at the last line. Esc cancels.", style: Style { dim: true })
    is_canceled = ui.is_pressed(:escape)
  })

  if is_submitted { app.submit() }
  if is_canceled { app.form = none }
}

// Returns true when Enter is pressed in the last field.
fn form_fields(edit form: Form) -> Bool {
  var is_submitted = false
  for index in 0..form.fields.size {
    ui.row(gap: 1, () => {
      edit field = form.fields[index]
      ui.label(field.label, style: Style { bold: ui.has_focus("{index}") }, width: :fixed(19))
      if ui.text_input("{index}", edit field.text, placeholder: field.hint) {
        if index + 1 < form.fields.size { ui.focus("{index + 1}") } else { is_submitted = true }
      }
    })
  }

  is_submitted
}
