import ./chores
import ./drawn
import ./play { Help, Side }
import ./samples { Few, Part, first_scene, generated_play, onstage, play_of, role, two_changes }

fn all_approved(take play: Play) -> Plan {
  for edit actor in play.actors { actor.is_approved = true }
  Plan.new(play)
}

fn approvals(plan: Plan) -> List<Bool> { plan.play.actors.map(actor => actor.is_approved) }

test "roles that come on at the same second, or share just one, aren't approved" {
  enter = each(0, 59)
  play = play_of([
    role("King", "Ann", [onstage(0, :left, 60, :left)]),
    role("Cook", "Ann", [onstage(enter, :left, 60, :left)]),
  ])
  expect approvals(all_approved(play)) == [false, true]
}

test "a lane that needs a helper is approved only while it has one" {
  var play = two_changes(120, :left, 200)
  expect approvals(all_approved(play)) == [false, true]

  bookings.book_all(edit play)
  plan = all_approved(play)
  expect approvals(plan) == [true, true]

  var draft = copy plan.play
  first_scene(edit draft, "Cook").help = none
  expect approvals(plan.revised(draft)) == [false, true]
}

test "a change to a lane withdraws its approval, even if it still works" {
  plan = all_approved(two_changes(200, :left, 200))
  var draft = copy plan.play
  first_scene(edit draft, "Queen").enter.time = 210
  expect approvals(plan.revised(draft)) == [true, false]
}

test "a longer crossing withdraws just the approvals that it breaks" {
  var play = two_changes(200, :left, 200)
  first_scene(edit play, "King").exit.side = :right
  plan = all_approved(play)
  expect approvals(plan.revised(Play { ..plan.play, crossing: 40 })) == [true, true]
  expect approvals(plan.revised(Play { ..plan.play, crossing: 41 })) == [false, true]
}

// Walks an actor through the play a second at a time, counting down what's left to do offstage, and
// leaving each costume where it's taken off.
fn gets_through(play: Play, actor: Str) -> Bool {
  var last: (Size, Int, Side)? = none, floor = Map<Size, (Side, Int)>()
  for second in 0..300 {
    var is_on = false
    for index, part in play.roles {
      for scene in part.appearances {
        if part.actor != actor or not scene.enter.time <= second < scene.exit.time { continue }
        if is_on { return false }
        is_on = true

        if second == scene.enter.time and last is some((was, since, side)) {
          var to_do = if side == scene.enter.side { 0 } else { play.crossing }
          if was != index {
            (off, on) = (play.roles[was].costume.off, part.costume.on)
            to_do += if scene.help is none { off.alone + on.alone } else { off.helped + on.helped }

            var wing = scene.help?.side else side
            if floor.swap_remove(index) is some((lying, free_at)) {
              if scene.help is none and lying == scene.enter.side { wing = lying }
              if scene.delivery is some(trip) {
                is_in_time = free_at <= trip.start and trip.start + play.crossing <= since
                if not is_in_time or trip.side != lying or wing == lying { return false }
              } else if lying != wing {
                if scene.help is not none { return false }
                to_do += 2 * play.crossing
              }
            }

            floor[was] = (wing, second)
          }

          if since + to_do > second { return false }
        }

        last = (index, scene.exit.time, scene.exit.side)
      }
    }
  }

  true
}

test "a drawn lane is approved exactly when its actor can get through, in the right costumes" (
  seed: u64,
) {
  for drawn_plan in drawn.plans(seed, 10) {
    play = copy all_approved(drawn_plan.play).play
    for actor in play.actors {
      expect actor.is_approved == gets_through(play, actor.name)
      expect actor.is_approved == shows_no_problem(play, actor.name)
    }
  }
}

fn shows_no_problem(play: Play, actor: Str) -> Bool {
  chores.in_lane(play, actor).all(chore => not chore.verdict(play).is_problem)
}

test "a lane is approved, and shows no problem, exactly when its actor can get through" (
  parts: List<Part>,
  crossing: Few,
) {
  var play = generated_play(parts, crossing)
  bookings.book_all(edit play)
  plan = all_approved(play)
  for actor in plan.play.actors {
    expect actor.is_approved == gets_through(plan.play, actor.name)
    expect actor.is_approved == shows_no_problem(plan.play, actor.name)
  }
}

test "whatever is booked and then edited, a helper is in one place at a time" (
  parts: List<Part>,
  crossing: Few,
  new_crossing: Few,
) {
  var play = generated_play(parts, crossing)
  for gap in lanes.all_gaps(play) {
    if gap.can_use_help() { _ = bookings.book(edit play, chores.change(gap), "Pat") }
  }

  plan = Plan.new(Play { ..play, crossing: new_crossing })
  expect Plan.new(plan.play).play == plan.play

  booked: List<Help> = plan.play.places().filter_map(place => plan.play.at(place).help)
  in_turn = booked.sorted_by(help => help.start)
  for index in 1..in_turn.size {
    (first, second) = (in_turn[index - 1], in_turn[index])
    expect second.start - first.end >= if first.side == second.side { 0 } else { new_crossing }
  }
}

test "a plan takes any sensible play, and changes nothing but bookings and approvals" (
  parts: List<Part>,
  crossing: Few,
) {
  entered = generated_play(parts, crossing)
  var play = copy entered
  bookings.book_all(edit play)
  play = copy all_approved(play).play
  for edit part in play.roles { part.release_helpers() }
  for edit actor in play.actors { actor.is_approved = false }
  expect play == entered
}
