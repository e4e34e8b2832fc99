// The screen that lists the actors, the helpers and the wardrobe, each with their backstage plot.
import extra/term_ui as ui
import extra/tui { Style }
import ./app { App }
import ./edits { Item }
import ./play { Play }
import ./plots
import ./roles_screen

// How many rows a key scrolls the plot by.
const page = 10

pub fn show(edit app: App) {
  (play, sheets) = (app.plan.play, app.sheets.value)
  ui.row(() => {
    ui.panel("Company", width: :fixed(22), () => {
      app.person = ui.list("people", sheets.size, app.person, row => {
        if row < app.company_size() { person_row(play, row) } else { ui.label("Wardrobe") }
      })
    })

    plot(sheets[app.person].file_name, sheets[app.person].text)
  })

  if app.company_size() == 0 { ui.label("Press n to add an actor.") }
  if app.person < app.company_size() { roles_screen.item_keys(edit app, person(play, app.person)) }

  if ui.is_pressed(:char('n'), help: "new actor") { app.open(:new_actor) }
  if ui.is_pressed(:char('h'), help: "new helper") { app.open(:new_helper) }
}

// The helpers follow the actors, as their sheets do.
fn person(play: Play, row: Size) -> Item {
  if row < play.actors.size { :actor(row) } else { :helper(row - play.actors.size) }
}

fn person_row(play: Play, row: Size) {
  ui.row(gap: 1, () => {
    ui.label(edits.describe(play, person(play, row)), width: :fill)
    if play.actors.get(row) is some(actor) {
      if actor.is_approved { ui.label("✓", style: Style { color: :green }) }
    } else {
      ui.label("helper", style: Style { dim: true })
    }
  })
}

fn plot(file_name: Str, text: Str) {
  lines = text.lines()
  ui.panel(file_name, width: :fill, () => {
    // The list is named after its sheet, so that the next one opens at the top.
    ui.scroll_list(file_name, lines.size, takes_focus: false, row => plot_line(lines[row]))
    if ui.is_pressed(:char(' '), help: "scroll") { ui.scroll_by(file_name, page) }
    if ui.is_pressed(:char('b')) { ui.scroll_by(file_name, -page) }
  })
}

// A cue that's too long for the panel wraps under its own words, and not under the times.
fn plot_line(line: Str) {
  margin = if line.starts_with(" ") { line.first_bytes(plots.margin) } else { "" }
  ui.row(() => {
    ui.label(margin, width: :fixed(margin.size))
    ui.text(line[margin.size..], width: :fill)
  })
}
