// The screen that lists every change and crossing with its sums, and books helpers for them.
import extra/term_ui as ui
import extra/tui { Style }
import ./app { App }
import ./lanes { Gap }
import ./play { Play }
import ./timeline
import ./times { format }
import ./wording

const columns = [
  ui.TableColumn { title: "", width: :fixed(1) },
  ui.TableColumn { title: "At", width: :fit, align: :right },
  ui.TableColumn { title: "Actor", width: :at_most(10) },
  ui.TableColumn { title: "Roles" },
  ui.TableColumn { title: "Outcome", width: :fixed(26) },
]

pub fn show(edit app: App) {
  (play, gaps) = (app.plan.play, app.changes())
  ui.panel(
    if app.shows_only_problems { "Problems" } else { "Changes and crossings" },
    height: :fill,
    () => {
      if gaps.is_empty() {
        return ui.label("There are none.", style: Style { dim: true })
      }

      app.gap = ui.table_list(
        "changes",
        columns,
        gaps.size,
        app.gap,
        (row, column) => cell(play, gaps[row], column),
      )
    },
  )

  if gaps.get(app.gap) is some(gap) {
    ui.panel(wording.roles(play, gap), height: :fixed(5), () => {
      for line in sums(play, gap) { ui.label(line) }
    })

    if ui.is_pressed(:enter, help: "choose helper") { app.offer_helpers(gap) }
  }

  if ui.is_pressed(:char('b'), help: "book all") { app.book_all() }
  if ui.is_pressed(:char('h'), help: "new helper") { app.open(:new_helper) }
  if ui.is_pressed(
    :char('f'),
    help: if app.shows_only_problems { "show all" } else { "problems" },
  ) {
    app.shows_only_problems = not app.shows_only_problems
  }

  helper_dialog(edit app)
}

fn cell(play: Play, gap: Gap, column: Size) {
  verdict = gap.verdict(play)
  style = Style { color: timeline.color(verdict) }
  match column {
    0 => ui.label(timeline.mark(verdict), style: style)
    1 => ui.label(format(gap.begins()), align: :right)
    2 => ui.label(gap.actor(play).name)
    3 => ui.label(wording.roles(play, gap))
    else => ui.label(wording.outcome(play, gap), style: style)
  }
}

// Shows the working for a gap, in at most three lines.
fn sums(play: Play, gap: Gap) -> List<Text> {
  if gap.length() < 0 {
    return [gap.from, gap.to].map(place => {
      (enter, exit) = (play.at(place).enter, play.at(place).exit)
      "{play.roles[place.role].name} is onstage from {enter.text()} to {exit.text()}."
    })
  }

  has = "Has     {format(gap.length())}, from {gap.exit.text()} to {gap.enter.text()}"
  if not gap.is_change() { return [has, "Needs   {format(gap.walk)} to cross"] }

  (off, on) = (play.roles[gap.from.role].costume.off, play.roles[gap.to.role].costume.on)
  [has, "Alone   {sum(gap, off.alone, on.alone)}", "Helped  {sum(gap, off.helped, on.helped)}"]
}

fn sum(gap: Gap, off: Int, on: Int) -> Text {
  walk = if gap.walk > 0 { " + {format(gap.walk)} to cross" } else { "" }
  "{format(off + on + gap.walk)} = {format(off)} to take off + {format(on)} to put on{walk}"
}

fn helper_dialog(edit app: App) {
  choice = app.choice else return
  play = app.plan.play
  var selected = choice.selected, is_accepted = false, is_canceled = false
  title = "Who dresses {choice.gap.actor(play).name} at {format(choice.gap.begins())}?"
  ui.dialog("helper", title, width: :fixed(60), () => {
    count = choice.offers.size + 1
    selected = ui.list("helpers", count, selected, height: :fixed(min(count, 10)), row => {
      helper = play.helpers.get(row) else return ui.label("Nobody")
      if choice.offers[row] is some(help) {
        ui.label("{helper}: {format(help.start)} to {format(help.end)}, {help.side.name} wing")
      } else {
        ui.label("{helper} is busy with other changes", style: Style { dim: true })
      }
    })

    is_accepted = ui.is_pressed(:enter, help: "book")
    is_canceled = ui.is_pressed(:escape, help: "cancel")
    ui.key_help()
  })

  if edit app.choice is some(open) { open.selected = selected }
  if is_accepted { app.accept_choice() }
  if is_canceled { app.choice = none }
}
