// What the screen shows, and what each key does.
import extra/term_ui as ui
import ./app { App }

pub fn show(edit app: App) {
  ui.panel(app.play.title, () => {
    app.role =
      ui.list("roles", app.play.roles.size, app.role, row => { ui.label(app.play.roles[row].name) })
  })

  if ui.is_pressed(:char('q'), help: "quit") { ui.quit() }
  ui.key_help()
}
