// The screen that lists every change, crossing and costume to bring with its sums, and books
// helpers for them.
import extra/term_ui as ui
import extra/tui { Style }
import ./app { App }
import ./chores { Chore }
import ./fetches { Fetch }
import ./lanes { Gap }
import ./play { Play }
import ./timeline
import ./times { format }
import ./wording

const columns = [
  ui.TableColumn { title: "", width: :fixed(1) },
  ui.TableColumn { title: "At", width: :fit, align: :right },
  ui.TableColumn { title: "Actor", width: :at_most(10) },
  ui.TableColumn { title: "Roles" },
  ui.TableColumn { title: "Outcome", width: :fixed(26) },
]

pub fn show(edit app: App) {
  (play, listed) = (app.plan.play, app.changes())
  ui.panel(
    if app.shows_only_problems { "Problems" } else { "Changes and crossings" },
    height: :fill,
    () => {
      if listed.is_empty() {
        return ui.label("There are none.", style: Style { dim: true })
      }

      app.chore = ui.table_list(
        "changes",
        columns,
        listed.size,
        app.chore,
        (row, column) => cell(play, listed[row], column),
      )
    },
  )

  if listed.get(app.chore) is some(chore) {
    ui.panel(wording.subject(play, chore), height: :fixed(5), () => {
      lines = if chore.kind is :change { sums(play, chore.gap) } else { delivery_sums(play, chore) }
      for line in lines { ui.label(line) }
    })

    if ui.is_pressed(:enter, help: "choose helper") { app.offer_helpers(chore) }
  }

  if ui.is_pressed(:char('b'), help: "book all") { app.book_all() }
  if ui.is_pressed(:char('h'), help: "new helper") { app.open(:new_helper) }
  if ui.is_pressed(
    :char('f'),
    help: if app.shows_only_problems { "show all" } else { "problems" },
  ) {
    app.shows_only_problems = not app.shows_only_problems
  }

  helper_dialog(edit app)
}

fn cell(play: Play, chore: Chore, column: Size) {
  verdict = chore.verdict(play)
  style = Style { color: timeline.color(verdict) }
  match column {
    0 => ui.label(timeline.mark(verdict), style: style)
    1 => ui.label(format(chore.opens), align: :right)
    2 => ui.label(chore.gap.actor(play).name)
    3 => ui.label(wording.subject(play, chore))
    else => ui.label(wording.outcome(play, chore), style: style)
  }
}

// Shows the working for a gap, in at most three lines.
fn sums(play: Play, gap: Gap) -> List<Text> {
  if gap.length() < 0 {
    return [gap.from, gap.to].map(place => {
      (enter, exit) = (play.at(place).enter, play.at(place).exit)
      "{play.roles[place.role].name} is onstage from {enter.text()} to {exit.text()}."
    })
  }

  has = "Has     {format(gap.length())}, from {gap.exit.text()} to {gap.enter.text()}"
  if not gap.is_change() { return [has, "Needs   {format(gap.walk)} to cross"] }

  (off, on) = (play.roles[gap.from.role].costume.off, play.roles[gap.to.role].costume.on)
  fetch = fetches.made_in(play, gap)?.length() else 0
  [
    has,
    "Alone   {sum(gap, off.alone, on.alone, fetch)}",
    "Helped  {sum(gap, off.helped, on.helped, 0)}",
  ]
}

fn sum(gap: Gap, off: Int, on: Int, fetch: Int) -> Text {
  var terms = "{format(off)} to take off + {format(on)} to put on"
  if gap.walk > 0 { terms += " + {format(gap.walk)} to cross" }
  if fetch > 0 { terms += " + {format(fetch)} to fetch" }
  "{format(off + on + gap.walk + fetch)} = {terms}"
}

fn delivery_sums(play: Play, chore: Chore) -> List<Text> {
  (gap, both_ways) = (chore.gap, Fetch.new(play, chore.gap).length())
  from = "{format(chore.opens)} {gap.wing.other().letter()}"
  fetch = "{format(both_ways)} to cross twice + {format(gap.alone)} to change alone"
  [
    "Has     {format(chore.closes - chore.opens)} to deliver, from {from} to {gap.exit.text()}",
    "Needs   {format(play.crossing)} to cross",
    "Fetch   {format(both_ways + gap.alone)} = {fetch}, of {format(gap.length())}",
  ]
}

fn helper_dialog(edit app: App) {
  choice = app.choice else return
  play = app.plan.play
  var selected = choice.selected, is_accepted = false, is_canceled = false
  chore = choice.chore
  title = match chore.kind {
    :change => "Who dresses {chore.gap.actor(play).name} at {format(chore.opens)}?"
    :delivery => "Who delivers {wording.subject(play, chore)} by {format(chore.closes)}?"
  }

  ui.dialog("helper", title, width: :fixed(60), () => {
    count = choice.offers.size + 1
    selected = ui.list("helpers", count, selected, height: :fixed(min(count, 10)), row => {
      helper = play.helpers.get(row) else return ui.label("Nobody")
      if choice.offers[row] is some(help) {
        to = if chore.kind is :delivery { " to {help.side.other().name}" } else { "" }
        ui.label("{helper}: {format(help.start)} to {format(help.end)}, {help.side.name} wing{to}")
      } else {
        ui.label("{helper} is busy with other jobs", style: Style { dim: true })
      }
    })

    is_accepted = ui.is_pressed(:enter, help: "book")
    is_canceled = ui.is_pressed(:escape, help: "cancel")
    ui.key_help()
  })

  if edit app.choice is some(open) { open.selected = selected }
  if is_accepted { app.accept_choice() }
  if is_canceled { app.choice = none }
}
