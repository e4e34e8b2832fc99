import ./director { Director, down, escape, left, right, up }
import ./drawn
import ./edits
import ./model
import ./plan { Plan }
import ./play { Kind, Place }
import ./samples { onstage, play_of, role }

// The Cook could follow the King with a helper, and would meet the Maid.
fn on_lanes() -> Director {
  var director = Director.new(play_of([
    role("King", "Ann", [onstage(0, :left, 100, :left)]),
    role("Maid", "Bob", [onstage(0, :left, 150, :left)]),
    role("Bear", none, [onstage(500, :left, 600, :left)]),
    role("Cook", none, [onstage(130, :left, 300, :left)]),
  ]))
  _ = director.press("2")
  director
}

fn row_of(screen: Str, name: Str) -> Str {
  screen.lines().first_where(line => line.starts_with(name)) else panic("{name} has no row")
}

fn casting(director: Director) -> Text {
  director.app.play().roles.map(part => part.actor else "-").join(" ")
}

test "Left and Right go round a lane's roles, in order of entrance" {
  var director = on_lanes()
  expect director.press("").contains("[Cook]  Bear")
  expect director.press(right).contains("Cook  [Bear]")
  expect director.press("{right}{left}{left}").contains("[Cook]")
}

test "a role that's picked up shows how it would fare in every lane, and changes nothing yet" {
  var director = on_lanes()
  screen = director.press("\r{down}")
  expect row_of(screen, "Ann").ends_with("needs helper")
    and row_of(screen, "Bob").ends_with("meets self")
  expect screen.contains("King to Cook: 0:30 short, needs a helper")
  expect director.press(down).contains("Maid and Cook: onstage together for 0:20")

  _ = director.press("xu1n{escape}")
  expect casting(director) == "Ann Bob - -" and director.app.lane == 0 and director.app.form is none
}

test "a role is moved into a lane, and out again" {
  var director = on_lanes()
  expect row_of(director.press("\r{down}\r"), "Ann").ends_with("1 problem")
  expect casting(director) == "Ann Bob - Ann"
  _ = director.press(" {up} ")
  expect casting(director) == "Ann Bob - -"
}

test "a lane in which an actor would meet themselves can't be approved" {
  var director = on_lanes()
  expect row_of(director.press("{down}{down}a"), "Bob").ends_with("approved")
  expect director.press("{up}{up}\r{down}{down}\r").contains("No longer approved: Bob.")
  expect director.press("a")
    .contains("Can't approve Bob: Maid and Cook, onstage together for 0:20.")
  expect not director.app.play().actors[1].is_approved
}

test "an approval can be taken back" {
  expect row_of(on_lanes().press("{down}aa"), "Ann").ends_with("ready")
}

test "a new actor gets a lane, which goes if that's undone" {
  var director = on_lanes()
  expect row_of(director.press("nCy\r"), "Cy").ends_with("no roles") and director.app.lane == 3
  expect not director.press("u").contains("Cy")
}

test "a zoomed timeline follows the selected role" {
  var director = on_lanes()
  expect row_of(director.press("+++"), "Not cast").contains("Cook")
  expect row_of(director.press(right), "Not cast").contains("Bear")
}

test "the selected lane stays in view when there are too many to show" {
  var director = on_lanes()
  for number in 0..30 { _ = director.press("nExtra {number}\r") }
  expect row_of(director.press(down), "Extra 29").ends_with("no roles")
  expect row_of(director.press(up.repeat(40)), "Not cast").ends_with("2 roles")
}

// Returns the verdict on each of the lane's changes and deliveries.
fn verdicts_in(play: Play, actor: Str) -> List<(Place, Place, Kind, Verdict)> {
  gaps = lanes.gaps(play, actor)
  var found = List<(Place, Place, Kind, Verdict)>()
  for gap in gaps {
    found.push((gap.from, gap.to, :change, model.verdict(play, gap.from, gap.to)))
    if model.delivery_verdict(play, gaps, gap) is some(verdict) {
      found.push((gap.from, gap.to, :delivery, verdict))
    }
  }

  found
}

// Returns what the lane should have said of a role that's now in it, and wasn't in `without`.
fn expected_word(play: Play, without: Play, actor: Str, role: Size) -> Str {
  earlier = verdicts_in(without, actor)
  var verdicts = List<Verdict>()
  for (from, to, kind, verdict) in verdicts_in(play, actor) {
    was_as_bad = earlier.any(was => {
      (was.0, was.1, was.2) == (from, to, kind) and Int(was.3) >= Int(verdict)
    })

    if from.role == role or to.role == role or not was_as_bad { verdicts.push(verdict) }
  }

  if verdicts.has(:meets) { return "meets self" }
  if verdicts.has(:too_short) { return "too short" }
  if verdicts.has(:needs_helper) { "needs helper" } else { "fits" }
}

test "what a lane says of a carried role is what comes of putting it down there" (
  seed: u64,
  choice: u8,
) {
  before = copy drawn.plans(seed, 1)[0].play
  carried = Int(choice) % before.roles.size
  var uncast = copy before
  edits.cast(edit uncast, carried, none)
  without = copy Plan.new(uncast).play
  var director = Director.new(before)
  _ = director.press("2")

  for index, actor in before.actors {
    from = before.actors.find_where(each => before.roles[carried].actor == each.name) else -1
    (director.app.lane, director.app.role) = (from + 1, carried)
    from_afar = row_of(director.press("\r"), actor.name)
    from_above = row_of(director.press(up.repeat(from + 1) + down.repeat(index + 1)), actor.name)
    shown = copy director.app.preview(index + 1)
    expect director.app.play() == before

    _ = director.press("\r")
    after = copy director.app.play()
    word = expected_word(after, without, actor.name, carried)
    expect after.roles[carried].actor == actor.name and after == shown
    expect from_afar.ends_with(word) and from_above.ends_with(word)

    // Putting a role where it "fits" never spoils a lane.
    if word == "fits" and lanes.works(before, actor.name) { expect lanes.works(after, actor.name) }
    _ = director.press("u")
  }
}
