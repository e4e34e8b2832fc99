import ./drawn
import ./edits
import ./lanes { Gap }
import ./model
import ./plan { Plan }
import ./play { Effort }
import ./samples { Few, onstage, two_changes }

const cook = Place { role: 1, number: 0 }
const queen = Place { role: 3, number: 0 }

fn booked(take play: Play) -> Play {
  book_all(edit play)
  play
}

fn pat(side: Side, start: Int) -> Help { Help { helper: "Pat", side, start, end: start + 20 } }

test "one helper does two changes in turn if there's time, and otherwise it takes two" {
  relaxed = booked(two_changes(120, :left, 140))
  expect relaxed.at(cook).help == pat(:left, 100) and relaxed.at(queen).help == pat(:left, 120)
  expect booked(two_changes(120, :left, 139)).at(queen).help?.helper == "Sam"
}

test "a helper's own walk counts" {
  expect booked(two_changes(120, :right, 159)).at(queen).help?.helper == "Sam"

  var play = booked(two_changes(120, :right, 170))
  expect play.at(queen).help is none  // Bob can manage alone, but may still be given a helper.
  expect book(edit play, chores.in_lane(play, "Bob")[0], "Pat")
  expect play.at(queen).help == pat(:right, 150)
}

test "an earlier booking is moved to make room for an urgent one" {
  play = booked(two_changes(140, :left, 120))
  expect play.at(queen).help == pat(:left, 100) and play.at(cook).help == pat(:left, 120)
}

test "an actor crosses first if that's where the helper is" {
  var play = two_changes(120, :right, 150)
  play.at(queen).enter.side = :left
  expect booked(play).at(queen).help == pat(:left, 130)
}

test "asking for a busy helper changes nothing" {
  before = booked(two_changes(120, :left, 120))
  var play = copy before
  expect not book(edit play, chores.in_lane(play, "Bob")[0], "Pat") and play == before
}

test "after an edit a booking moves with its gap, but doesn't push out another lane's" {
  var play = booked(two_changes(120, :left, 140))
  play.roles[0].appearances[0].exit.time = 140
  play.at(cook).enter.time = 160
  rebook(edit play)
  expect play.at(cook).help == pat(:left, 140) and play.at(queen).help == pat(:left, 120)

  play.roles[0].appearances[0] = onstage(0, :left, 110, :left)
  play.at(cook).enter.time = 130
  rebook(edit play)
  expect play.at(cook).help is none and play.at(queen).help == pat(:left, 120)
}

test "a booking goes when its change does" {
  var play = booked(two_changes(120, :left, 140))
  play.roles[0].actor = none
  rebook(edit play)
  expect play.at(cook).help is none and count(play) == 1
}

test "of two bookings at once, as in a file that was edited, one is dropped" {
  var play = two_changes(120, :left, 120)
  play.at(cook).help = pat(:left, 100)
  play.at(queen).help = pat(:left, 100)
  rebook(edit play)
  expect count(play) == 1
}

// Whether a helper who's free from `time` on `side` can do all of these changes. This tries every
// order and wing, over the whole play.
fn can_do(play: Play, changes: [Gap], time: Int = 0, side: Side? = none) -> Bool {
  for index, gap in changes {
    var others = copy changes
    others.remove(index)
    for wing in drawn.change_in(play, gap).wings {
      helper_arrives = time + model.walk(play, side else wing, wing)
      actor_arrives = gap.exit.time + model.walk(play, gap.exit.side, wing)
      end = max(helper_arrives, actor_arrives) + model.change_length(play, gap.from, gap.to, true)
      is_in_time = end + model.walk(play, wing, gap.enter.side) <= gap.enter.time
      if is_in_time and can_do(play, others, end, wing) { return true }
    }
  }

  changes.is_empty()
}

fn has_room(play: Play, wanted: Gap, helper: Str) -> Bool {
  gaps = lanes.all_gaps(play)
  can_do(play, gaps.filter(gap => gap == wanted or play.at(gap.to).help?.helper == helper))
}

// Whether there's a second at which the change can start with every other booking left as it is.
fn has_free_slot(play: Play, wanted: Gap, helper: Str) -> Bool {
  others = play.places().filter(place => place != wanted.to)
  busy = others.filter_map(place => play.at(place).help).filter(help => help.helper == helper)
  for wing in drawn.change_in(play, wanted).wings {
    first = wanted.exit.time + model.walk(play, wanted.exit.side, wing)
    for start in first..wanted.enter.time {
      end = start + wanted.helped
      if end + model.walk(play, wing, wanted.enter.side) > wanted.enter.time { break }
      is_free = busy.all(help => {
        walk = model.walk(play, wing, help.side)
        help.end + walk <= start or end + walk <= help.start
      })

      if is_free { return true }
    }
  }

  false
}

test "a helper is called busy only if no order of all their changes would do" (seed: u64) {
  for plan in drawn.plans(seed, 3) {
    before = plan.play
    for gap in lanes.all_gaps(before).filter(gap => gap.can_use_help()) {
      for helper in before.helpers {
        var play = copy before
        is_booked = book(edit play, chores.change(gap), helper)
        expect is_booked == has_room(before, gap, helper)
        if not is_booked {
          expect play == before
          continue
        }

        // A helper for a change rules out fetching its costume, which costs that lane's approval.
        for edit actor in play.actors {
          if gap.is_fetched(before) and actor == gap.actor(before) { actor.is_approved = false }
        }

        expect play.at(gap.to).help?.helper == helper and Plan.new(play).play == play
        may_move = not has_free_slot(before, gap, helper)
        for place in play.places().filter(place => place != gap.to) {
          (was, now) = (before.at(place).help, play.at(place).help)
          expect now == was or (may_move and was?.helper == helper and now?.helper == helper)
        }
      }
    }
  }
}

test "booking everything leaves a change waiting only if nobody has room for it" (
  seed: u64,
  has_one_helper: Bool,
) {
  for plan in drawn.plans(seed, 10) {
    var draft = copy plan.play
    if has_one_helper { edits.remove(edit draft, :helper(1)) }
    before = copy plan.revised(draft).play
    play = booked(before)
    expect Plan.new(play).play == play
    for gap in lanes.all_gaps(play) {
      if gap.verdict(before) is not :needs_helper {
        expect play.at(gap.to).help?.helper == before.at(gap.to).help?.helper
      } else if play.at(gap.to).help is none {
        expect not play.helpers.any(helper => has_room(play, gap, helper))
      }
    }
  }
}

test "after an edit, a booking is dropped only if its helper has no room for it" (
  seed: u64,
  crossing: Few,
  longer: Few,
) {
  for plan in drawn.plans(seed, 3) {
    var play = Play { ..plan.play, crossing }
    for edit role in play.roles[..2] {
      role.costume.on = Effort { alone: 2 * longer, helped: longer }
    }

    rebook(edit play)
    for gap in lanes.all_gaps(play) {
      was = plan.play.at(gap.to).help else continue
      if play.at(gap.to).help is some(now) {
        expect now.helper == was.helper and gap.is_served_by(play, now)
      } else {
        expect not (gap.can_use_help() and has_room(play, gap, was.helper))
      }
    }
  }
}

// Whether the gap's booking can be carried out just as it's written, beside all the others.
fn stands(play: Play, gap: Gap) -> Bool {
  help = play.at(gap.to).help else return false
  others = play.places().filter(place => place != gap.to).filter_map(place => play.at(place).help)
  drawn.change_in(play, gap).wings.has(help.side)
    and help.end - help.start == model.change_length(play, gap.from, gap.to, true)
    and gap.exit.time + model.walk(play, gap.exit.side, help.side) <= help.start
    and help.end + model.walk(play, help.side, gap.enter.side) <= gap.enter.time
    and others.all(other => {
      walk = model.walk(play, help.side, other.side)
      other.helper != help.helper
        or other.end + walk <= help.start
        or help.end + walk <= other.start
    })
}

fn is_needed(play: Play, gap: Gap) -> Bool { model.lateness(play, gap.from, gap.to, false) > 0 }

test "no actor loses a helper that they need to a booking that neither fits nor is needed" (
  seed: u64,
  crossing: Few,
  longer: Few?,
) {
  set_time_limit(120s)
  for plan in drawn.plans(seed, 30) {
    var draft = Play { ..plan.play, crossing }
    for edit role in draft.roles[..2] {
      if longer is some(time) { role.costume.on = Effort { alone: 2 * time, helped: time } }
    }

    play = copy Plan.new(draft).play
    gaps = lanes.all_gaps(play).filter(gap => gap.can_use_help())
    for gap in gaps {
      was = draft.at(gap.to).help else continue
      if play.at(gap.to).help is not none { continue }

      expect not stands(draft, gap)
      rivals = gaps.filter(other => {
        play.at(other.to).help?.helper == was.helper
          and (stands(draft, other) or is_needed(draft, other))
      })

      if is_needed(draft, gap) { expect not can_do(play, rivals + [gap]) }
    }
  }
}

type Scribble { place: u8, is_pat: Bool, side: Side, start: u8, length: Few }

test "bookings that are written anywhere in a file are moved into a gap or dropped" (
  seed: u64,
  scribbles: [Scribble; 8],
) {
  var play = copy drawn.plans(seed, 1)[0].play
  places = play.places()
  for each in scribbles {
    (helper, start) = (if each.is_pat { "Pat" } else { "Sam" }, Int(each.start) % 60)
    play.at(places[Int(each.place) % places.size]).help = Help {
      helper,
      side: each.side,
      start,
      end: start + 1 + each.length,
    }
  }

  opened = copy Plan.new(play).play
  expect Plan.new(opened).play == opened
  expect count(opened) == lanes.all_gaps(opened).count(gap => gap.verdict(opened) is :helped)
}
