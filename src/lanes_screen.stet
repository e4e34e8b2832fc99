// The screen on which the director moves roles into actors' lanes, and approves the lanes.
import extra/term_ui as ui
import extra/tui { Frame, Run, Style }
import ./app { App }
import ./chores { Chore }
import ./lanes { Verdict }
import ./play { Play }
import ./timeline
import ./times { format }
import ./wording

const name_width = 10
const status_width = 13

// The rows that the axis, the legend and the selected lane's details keep for themselves.
const reserved_rows = 9

table fit(verdict: Verdict) -> Str {
  :fits or :helped => "fits"
  :needs_helper    => "needs helper"
  :too_short       => "too short"
  :meets           => "meets self"
}

pub fn show(edit app: App) {
  ui.with_size((_, rows) => {
    lane_rows(app, max(rows - reserved_rows, 3))
    legend()
    details(app)
  })

  if ui.is_pressed(:up) and app.lane > 0 { app.lane -= 1 }
  if ui.is_pressed(:down) and app.lane < app.play().actors.size { app.lane += 1 }
  if app.carry is none { keys(edit app) } else { carrying_keys(edit app) }
  zoom_keys(edit app)
}

fn zoom_keys(edit app: App) {
  if ui.is_pressed(:char('+'), help: "zoom") or ui.is_pressed(:char('=')) { app.zoom_in() }
  if ui.is_pressed(:char('-')) { app.zoom.farther() }
  if ui.is_pressed(:char('[')) { app.zoom.pan(app.plan.play, -1) }
  if ui.is_pressed(:char(']')) { app.zoom.pan(app.plan.play, 1) }
}

fn keys(edit app: App) {
  if ui.is_pressed(:left) { app.step_role(-1) }
  if ui.is_pressed(:right, help: "next role") { app.step_role(1) }
  if app.role_in_hand() is some(role) {
    if ui.is_pressed(:enter, help: "pick up") or ui.is_pressed(:char(' ')) { app.pick_up(role) }
  }

  if app.lane > 0 and ui.is_pressed(:char('a'), help: "approve") {
    app.toggle_approval(app.lane - 1)
  }

  if ui.is_pressed(:char('n'), help: "new actor") { app.open(:new_actor) }
}

fn carrying_keys(edit app: App) {
  if ui.is_pressed(:enter, help: "put it in this lane") or ui.is_pressed(:char(' ')) {
    app.put_down()
  }

  if ui.is_pressed(:escape, help: "put it back") { app.put_back() }
}

// This isn't a `ui.list`, whose highlight would turn the selected lane's bars into gaps.
fn lane_rows(app: App, max_rows: Int) {
  count = app.play().actors.size + 1
  shown = min(count, max_rows)
  first = (app.lane - shown / 2).clamp(0, count - shown)
  position = if shown < count { "{app.lane + 1} of {count}" } else { "" }
  lane_row(Run { text: "" }, Run { text: position, style: Style { dim: true } }, (edit frame) => {
    timeline.draw_axis(edit frame, app.zoom.span(app.play()))
  })

  for lane in first..first + shown { show_lane(app, lane) }
}

fn lane_row(name: Run, status: Run, draw: fn(edit Frame)) {
  ui.row(gap: 1, () => {
    ui.label(name.text, style: name.style, width: :fixed(name_width))
    ui.canvas(height: :fixed(1), draw)
    ui.label(status.text, style: status.style, width: :fixed(status_width))
  })
}

fn show_lane(app: App, lane: Size) {
  play = app.preview(app.lane)
  actor = app.actor_in(lane)
  selected = if lane == app.lane { app.role_in_hand() } else { none }
  (text, style) = status(app, lane)
  label = Run { text: actor else "Not cast", style: Style { reverse: lane == app.lane } }
  lane_row(label, Run { text, style }, (edit frame) => {
    span = app.zoom.span(play)
    if actor is some(name) {
      timeline.draw_bars(edit frame, span, play, lanes.lane(play, name), selected)
      timeline.draw_marks(edit frame, span, play, chores.in_lane(play, name))
    } else {
      // These roles would cover each other up, so only the selected one is drawn.
      places = play.places().filter(place => selected == place.role)
      timeline.draw_bars(edit frame, span, play, places, selected)
    }
  })
}

// While a role is being carried, each lane says how that role would fare there.
fn status(app: App, lane: Size) -> (Text, Style) {
  play = app.preview(lane)
  name = app.actor_in(lane) else {
    count = app.preview(app.lane).roles.count(role => role.actor is none)
    return (count.with_noun("role", "roles"), Style { dim: true })
  }

  if app.carry is not none {
    worst = worst_added(play, app.preview(0), name)
    return (
      fit(worst),
      Style { color: if worst.is_problem { timeline.color(worst) } else { :green } },
    )
  }

  problems = chores.in_lane(play, name).count(chore => chore.verdict(play).is_problem)
  if problems > 0 {
    return (problems.with_noun("problem", "problems"), Style { color: :red })
  }

  if play.actors[lane - 1].is_approved { return ("✓ approved", Style { color: :green }) }
  (if app.roles_in(lane).is_empty() { "no roles" } else { "ready" }, Style {})
}

// Returns the worst of the lane's chores that are new, or worse than they are `without` the carried
// role. A role can change where a costume is left, and so cause a problem far from its own gaps.
fn worst_added(play: Play, without: Play, actor: Str) -> Verdict {
  before = Map.of(chores.in_lane(without, actor), chore => {
    ((chore.gap.from, chore.gap.to, chore.kind), chore.verdict(without))
  })

  var worst = Verdict.fits
  for chore in chores.in_lane(play, actor) {
    verdict = chore.verdict(play)
    was = before.get((chore.gap.from, chore.gap.to, chore.kind)) else Verdict.fits
    if Int(verdict) > Int(was) and Int(verdict) > Int(worst) { worst = verdict }
  }

  worst
}

fn legend() {
  var runs: List<Run> = [Run { text: " ".repeat(name_width + 1) }]
  for verdict in Verdict.all {
    if verdict is :fits { continue }
    runs.push(Run {
      text: timeline.mark(verdict),
      style: Style { color: timeline.color(verdict), bold: true },
    })

    runs.push(Run {
      text: " {if verdict is :helped { "helped" } else { fit(verdict) }}   ",
      style: Style { dim: true },
    })
  }

  ui.styled_text(runs, wraps: false)
}

// Names the selected lane's roles, and lists its problems and then the selected role's other gaps.
fn details(app: App) {
  play = app.preview(app.lane)
  selected = app.role_in_hand()
  var title = app.actor_in(app.lane) else "Not cast"
  if selected is some(role) { title += ": {play.roles[role].name}" }

  ui.panel(title, height: :fill, () => {
    var names = List<Run>()
    for role in app.roles_in(app.lane) {
      name = play.roles[role].name
      if selected == role {
        names.push(Run { text: "[{name}]", style: Style { bold: true, reverse: true } })
      } else {
        names.push(Run {
          text: " {name} ",
          style: Style { color: timeline.role_style(role, false).color },
        })
      }

      names.push(Run { text: " " })
    }

    if names.is_empty() {
      return ui.label("No roles here.", style: Style { dim: true })
    }

    ui.styled_text(names)

    lane = chores.in_lane(play, app.actor_in(app.lane) else return)
    for chore in lane {
      if chore.verdict(play).is_problem { chore_line(play, chore) }
    }

    for chore in lane {
      if not chore.verdict(play).is_problem
          and selected is some(role)
          and chore.gap.involves(role) {
        chore_line(play, chore)
      }
    }
  })
}

fn chore_line(play: Play, chore: Chore) {
  verdict = chore.verdict(play)
  when = format(chore.opens).pad_start(7)
  what = "{wording.subject(play, chore)}: {wording.outcome(play, chore)}"
  ui.label("{timeline.mark(verdict)} {when}  {what}", style: Style {
    color: timeline.color(verdict),
  })
}
