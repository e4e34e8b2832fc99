// The frame around every screen, and the keys that work on all of them.
import extra/term_ui as ui
import extra/tui { Run, Style }
import ./app { App, Screen }
import ./changes_screen
import ./chores
import ./forms { Form }
import ./help_dialog
import ./lanes_screen
import ./notices { Notice }
import ./plots_screen
import ./roles_screen
import ./times

// How many rows the notice gives to naming the actors whose changes moved.
const rows_for_moves = 3

pub fn show(edit app: App) {
  // No widget gets a key with Alt, apart from the one that rubs out a word of a form.
  ui.intercept_keys(event => {
    event is :key(key, mods) and mods.has_alt and not (key is :backspace and app.form is not none)
  })

  // A notice stays until the next key.
  ui.intercept_keys(_ => {
    app.notice = Notice {}
    false
  })

  header(app)
  ui.component(app.screen.name, () => match app.screen {
    :roles => roles_screen.show(edit app)
    :lanes => lanes_screen.show(edit app)
    :changes => changes_screen.show(edit app)
    :plots => plots_screen.show(edit app)
  })

  footer(app)
  if app.carry is none { common_keys(edit app) }
  if ui.is_pressed(:char('?'), help: "keys") { app.shows_help = true }
  if ui.is_pressed(:char('q'), help: "quit") { ui.quit() }
  help_dialog.show(edit app.shows_help)
  form_dialog(edit app)
}

fn header(app: App) {
  ui.row(gap: 1, () => {
    for screen in Screen.all {
      ui.label(" {screen.key} {screen.title} ", style: Style { reverse: screen == app.screen })
    }

    ui.label(app.play().title, style: Style { bold: true }, align: :right, width: :fill)
  })
}

fn footer(app: App) {
  if app.save_error is some(error) {
    ui.text("NOT SAVED: {error}", style: Style { color: :red, bold: true })
  }

  if app.carry is some(carry) {
    name = app.play().roles[carry.role].name
    ui.label("Moving {name}. Up and Down try it in each lane.", style: Style { color: :cyan })
  } else if app.notice.is_empty() {
    ui.label(summary(app))
  } else {
    ui.with_size(height: :fit, (columns, _) => {
      notice = app.notice.text(app.play(), text => fits(text, columns))
      ui.text(notice, style: Style { color: :yellow })
    })
  }

  ui.key_help()
}

fn fits(text: Str, columns: Size) -> Bool {
  tui.wrap([Run { text }], columns).size <= rows_for_moves
}

fn summary(app: App) -> Text {
  play = app.play()
  problems = chores.in_play(play).count(chore => chore.verdict(play).is_problem)
  parts: List<Text> = [
    "{play.roles.count(role => role.actor is not none)}/{play.roles.size} cast",
    "{play.actors.count(actor => actor.is_approved)}/{play.actors.size} approved",
    problems.with_noun("problem", "problems"),
    "crossing {times.format(play.crossing)}",
    if app.has_saved_plots() { "plots saved" } else { "p saves plots" },
  ]

  parts.join(" · ")
}

fn common_keys(edit app: App) {
  for screen in Screen.all {
    if ui.is_pressed(:char(screen.key)) { app.screen = screen }
  }

  if ui.is_pressed(:char('p')) { app.wants_plots_saved = true }
  if ui.is_pressed(:char('t')) { app.open(:details) }
  if ui.is_pressed(:char('s')) { app.open(:shift) }
  if ui.is_pressed(:char('u')) { app.undo() }
  if ui.is_pressed(:char('U')) { app.redo() }
}

fn form_dialog(edit app: App) {
  edit form = app.form else return
  var is_submitted = false, is_canceled = false
  title = copy form.title
  ui.dialog(title, title, width: :fixed(60), () => {
    is_submitted = form_fields(edit form)
    if not form.error.is_empty() {
      ui.text(form.error, style: Style { color: :red, bold: true })
    }

    ui.label("Enter goes on, and saves at the last line. Esc cancels.", style: Style { dim: true })
    is_canceled = ui.is_pressed(:escape)
  })

  if is_submitted { app.submit() }
  if is_canceled { app.form = none }
}

// Returns true when Enter is pressed in the last field.
fn form_fields(edit form: Form) -> Bool {
  var is_submitted = false
  for index in 0..form.fields.size {
    ui.row(gap: 1, () => {
      edit field = form.fields[index]
      ui.label(field.label, style: Style { bold: ui.has_focus("{index}") }, width: :fixed(19))
      if ui.text_input("{index}", edit field.text, placeholder: field.hint) {
        if index + 1 < form.fields.size { ui.focus("{index + 1}") } else { is_submitted = true }
      }
    })
  }

  is_submitted
}
