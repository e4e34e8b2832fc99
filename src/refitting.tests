// Which bookings are kept, moved or dropped. misfits.tests has what the director sees of that.
import random
import ./drawn
import ./model
import ./plan { Plan }
import ./play { Actor, Effort, Role }
import ./samples {
  Few, booking, first_scene, onstage, queen_and_maid, role_named, second_scene, two_changes,
  with_bob,
}
import ./shift { Shift }
import ./timetables { has_room, helpable, helper_of, must_be_found, stands }

test "after an edit a booking moves with its gap, but doesn't push out another lane's" {
  var play = booked(two_changes(120, :left, 140))
  first_scene(edit play, "King").exit.time = 140
  first_scene(edit play, "Cook").enter.time = 160
  refit(edit play)
  expect first_scene(play, "Cook").help == booking("Pat", :left, 140)
    and first_scene(play, "Queen").help == booking("Pat", :left, 120)

  first_scene(edit play, "King") = onstage(0, :left, 110, :left)
  first_scene(edit play, "Cook").enter.time = 130
  refit(edit play)
  expect first_scene(play, "Cook").help is none
    and first_scene(play, "Queen").help == booking("Pat", :left, 120)
}

test "a booking goes when its change does" {
  var play = booked(two_changes(120, :left, 140))
  role_named(edit play, "King").actor = none
  refit(edit play)
  expect first_scene(play, "Cook").help is none and count(play) == 1
}

test "of two bookings at once, as in a file that was edited, one is dropped" {
  var play = two_changes(120, :left, 120)
  first_scene(edit play, "Cook").help = booking("Pat", :left, 100)
  first_scene(edit play, "Queen").help = booking("Pat", :left, 100)
  refit(edit play)
  expect count(play) == 1
}

test "a helper who's taken off a change has that time for other jobs" {
  // Pat dresses Ann at 3:15, and Sam has no time left to deliver. Bob's change has come to 3:25.
  var play = with_bob(queen_and_maid((480, :right)), 205, :right)
  play.helpers.push("Sam")
  first_scene(edit play, "Maid").exit.time = 195
  second_scene(edit play, "Queen").delivery = booking("Sam", :left, 180)
  second_scene(edit play, "Queen").help = booking("Pat", :right, 195)
  first_scene(edit play, "Cook").help = booking("Pat", :right, 300)
  for edit actor in play.actors { actor.is_approved = true }

  after = copy Plan.new(play).play
  expect after.actors == play.actors and count(after) == 1
  expect first_scene(after, "Cook").help == booking("Pat", :right, 205)
}

test "a delivery is kept if it has room once another's change has lost its helper" {
  // Bob's costume can be brought from 3:15 to 3:35, which is when Pat dresses Ann.
  var play = queen_and_maid((480, :right))
  play.actors.push(Actor { name: "Bob" })
  play.roles.push(Role { ..role_named(play, "Queen"), name: "King", actor: "Bob" })
  play.roles.push(Role { ..role_named(play, "Maid"), name: "Cook", actor: "Bob" })

  first_scene(edit play, "Maid").exit.time = 195
  first_scene(edit play, "Cook") = onstage(195, :left, 215, :right)
  second_scene(edit play, "Queen").help = booking("Pat", :right, 195)
  second_scene(edit play, "King").help = booking("Pat", :right, 240)
  for name in ["Queen", "King"] {
    second_scene(edit play, name).delivery = booking("Pat", :left, 100)
  }

  for edit actor in play.actors { actor.is_approved = true }

  after = copy Plan.new(play).play
  expect after.actors == play.actors and count(after) == 2
  expect second_scene(after, "King").delivery == booking("Pat", :left, 195)
}

// Whether the actor of an approved lane fetches this change's costume, which a helper would
// prevent.
fn is_let_go_for_an_approval(play: Play, chore: Chore) -> Bool {
  actor = chore.gap.actor(play)
  chore.kind is :change
    and actor.is_approved
    and model.delivery_verdict(play, lanes.gaps(play, actor.name), chore.gap) == :fits
}

test "after an edit, a booking is dropped only if it has no room or would cost an approval" (
  seed: u64,
  crossing: Few,
  longer: Few,
) {
  for plan in drawn.plans(seed, 3) {
    var play = Play { ..plan.play, crossing }
    for edit role in play.roles[..2] {
      role.costume.on = Effort { alone: 2 * longer, helped: longer }
    }

    refit(edit play)
    for chore in chores.in_play(play) {
      was = plan.play.booking(chore.id()) else continue
      if play.booking(chore.id()) is some(now) {
        expect now.helper == was.helper and stands(play, chore)
      } else if not is_let_go_for_an_approval(play, chore) {
        expect not (chore.can_use_help(play) and has_room(play, chore, was.helper))
      }
    }
  }
}

// Whether the actor hasn't time to change alone, or for a delivery, to fetch the costume too.
fn is_needed(play: Play, chore: Chore) -> Bool {
  errand = if chore.kind is :delivery { 2 * play.crossing } else { 0 }
  model.lateness(play, chore.gap.from, chore.gap.to, false) + errand > 0
}

// Whether this gap is in an approved lane, and has lost a delivery that neither fits nor is needed.
fn must_fetch(draft: Play, play: Play, gap: Gap) -> Bool {
  delivery = chores.delivery(gap) else return false
  gap.actor(draft).is_approved
    and helper_of(draft, delivery) is not none
    and helper_of(play, delivery) is none
    and not stands(draft, delivery)
    and not is_needed(draft, delivery)
}

// A booking that fits is dropped just when its actor must fetch. One that's needed is dropped only
// for those that fit or are needed too.
fn check_what_is_dropped(draft: Play, play: Play) {
  listed = helpable(play)
  for chore in listed {
    was = draft.booking(chore.id()) else continue
    is_dropped = helper_of(play, chore) is none
    if stands(draft, chore) { expect is_dropped == must_fetch(draft, play, chore.gap) }
    if not (is_dropped and is_needed(draft, chore)) { continue }

    rivals = listed.filter(other => {
      helper_of(play, other) == was.helper and (stands(draft, other) or is_needed(draft, other))
    })

    expect not must_be_found(play, rivals + [chore])
  }
}

test "no actor loses a helper that they need to a booking that neither fits nor is needed" (
  seed: u64,
  crossing: Few,
  longer: Few?,
) {
  set_time_limit(120s)
  for plan in drawn.plans(seed, 30) {
    var draft = Play { ..plan.play, crossing }
    for edit role in draft.roles[..2] {
      if longer is some(time) { role.costume.on = Effort { alone: 2 * time, helped: time } }
    }

    check_what_is_dropped(draft, Plan.new(draft).play)
  }
}

test "no lane loses its approval to its own booking that neither fits nor is needed" (
  seed: u64,
  crossing: Few,
) {
  set_time_limit(120s)
  for plan in drawn.plans(seed, 30) {
    draft = Play { ..plan.play, crossing }
    play = copy Plan.new(draft).play
    for index, actor in draft.actors {
      if not actor.is_approved or play.actors[index].is_approved { continue }

      var without = copy play
      for chore in chores.in_lane(play, actor.name).filter(chore => chore.gap.length() >= 0) {
        if not stands(draft, chore) and not is_needed(draft, chore) {
          without.set_booking(chore.id(), none)
        }
      }

      expect not lanes.works(without, actor.name)
    }
  }
}

// Returns plays in which some actors change quickly, but have every helper that there's room for.
// The lanes that worked are approved, and then a scene has run short or the crossing has grown.
fn squeezed_plays(seed: u64, count: Size) -> List<Play> {
  var rng = random.new(seed), made = List<Play>()
  for plan in drawn.plans(seed, count) {
    var play = Play { ..plan.play, crossing: rng.between(1, 4) }
    for edit role in play.roles {
      role.release_helpers()
      if role.actor == "Bob" { continue }
      (role.costume.on, role.costume.off) =
        (Effort { alone: 3, helped: 2 }, Effort { alone: 0, helped: 0 })
    }

    for chore in helpable(play) {
      _ = book(edit play, chore, if rng.chance(0.8) { "Pat" } else { "Sam" })
    }

    for edit actor in play.actors { actor.is_approved = true }
    play = copy Plan.new(play).play
    made.push(Play { ..play, crossing: play.crossing + rng.between(1, 2) })
    made.push(Shift { from: rng.below(60), amount: -rng.between(1, 3) }.applied_to(play) catch _ {
      continue
    })
  }

  made
}

test "nobody loses an approval or a needed helper to a delivery that an actor can do without" (
  seed: u64,
) {
  set_time_limit(120s)
  for draft in squeezed_plays(seed, 30) {
    play = copy Plan.new(draft).play
    check_what_is_dropped(draft, play)
    for index, actor in draft.actors {
      if not actor.is_approved or play.actors[index].is_approved { continue }

      // The lane wouldn't work if the actor did without help wherever a delivery has gone.
      var without = copy play
      for gap in lanes.gaps(play, actor.name) {
        if draft.at(gap.to).delivery is not none and play.at(gap.to).delivery is none {
          without.at(gap.to).help = none
        }
      }

      expect not lanes.works(without, actor.name)
    }
  }
}

type Scribble { place: u8, kind: Kind, is_pat: Bool, side: Side, start: u8, length: Few }

test "bookings that are written anywhere in a file are moved into a gap or dropped" (
  seed: u64,
  scribbles: [Scribble; 8],
) {
  var play = copy drawn.plans(seed, 1)[0].play
  places = play.places()
  for each in scribbles {
    (helper, start) = (if each.is_pat { "Pat" } else { "Sam" }, Int(each.start) % 60)
    id = ChoreId { place: places[Int(each.place) % places.size], kind: each.kind }
    play.set_booking(id, booking(helper, each.side, start, length: 1 + each.length))
  }

  opened = copy Plan.new(play).play
  expect Plan.new(opened).play == opened
  expect count(opened) == chores.in_play(opened).count(chore => chore.verdict(opened) is :helped)
}
