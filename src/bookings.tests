// Booking a helper by hand, and booking them all.
import ./drawn
import ./edits
import ./plan { Plan }
import ./samples { booking, first_scene, two_changes }
import ./timetables { first_free_second, has_room, helpable, helper_of, stands }

fn booked(take play: Play) -> Play {
  book_all(edit play)
  play
}

test "one helper does two changes in turn if there's time, and otherwise it takes two" {
  relaxed = booked(two_changes(120, :left, 140))
  expect first_scene(relaxed, "Cook").help == booking("Pat", :left, 100)
    and first_scene(relaxed, "Queen").help == booking("Pat", :left, 120)
  expect first_scene(booked(two_changes(120, :left, 139)), "Queen").help?.helper == "Sam"
}

test "a helper's own walk counts" {
  expect first_scene(booked(two_changes(120, :right, 159)), "Queen").help?.helper == "Sam"

  var play = booked(two_changes(120, :right, 170))

  // Bob can manage alone, but may still be given a helper.
  expect first_scene(play, "Queen").help is none
  expect book(edit play, chores.in_lane(play, "Bob")[0], "Pat")
  expect first_scene(play, "Queen").help == booking("Pat", :right, 150)
}

test "an earlier booking is moved to make room for an urgent one" {
  play = booked(two_changes(140, :left, 120))
  expect first_scene(play, "Queen").help == booking("Pat", :left, 100)
    and first_scene(play, "Cook").help == booking("Pat", :left, 120)
}

test "an actor crosses first if that's where the helper is" {
  var play = two_changes(120, :right, 150)
  first_scene(edit play, "Queen").enter.side = :left
  expect first_scene(booked(play), "Queen").help == booking("Pat", :left, 130)
}

test "asking for a busy helper changes nothing" {
  before = booked(two_changes(120, :left, 120))
  var play = copy before
  expect not book(edit play, chores.in_lane(play, "Bob")[0], "Pat") and play == before
}

test "a helper is called busy only if no order of all their jobs would do" (seed: u64) {
  set_time_limit(120s)
  for plan in drawn.plans(seed, 3) {
    before = plan.play
    for chore in helpable(before) {
      for helper in before.helpers {
        var play = copy before
        if not book(edit play, chore, helper) {
          expect play == before and not has_room(before, chore, helper)
          continue
        }

        // A helper for a change rules out fetching its costume, which costs that lane's approval.
        if chore.kind is :change and fetches.made_in(before, chore.gap) is not none {
          for edit actor in play.actors {
            if actor == chore.gap.actor(before) { actor.is_approved = false }
          }
        }

        expect helper_of(play, chore) == helper and Plan.new(play).play == play
        free_at = first_free_second(before, chore, helper)
        if free_at is not none { expect play.booking(chore.id())?.start == free_at }
        for other in chores.in_play(play) {
          (was, now) = (before.booking(other.id()), play.booking(other.id()))
          expect now is none or stands(play, other)
          expect other == chore
            or now == was
            or (free_at is none and was?.helper == helper and now?.helper == helper)
        }
      }
    }
  }
}

test "booking everything leaves a job waiting only if nobody has room for it" (
  seed: u64,
  has_one_helper: Bool,
) {
  for plan in drawn.plans(seed, 10) {
    var draft = copy plan.play
    if has_one_helper { edits.remove(edit draft, :helper(1)) }
    before = copy plan.revised(draft).play
    play = booked(before)
    expect Plan.new(play).play == play
    for chore in chores.in_play(play) {
      if chore.verdict(before) is not :needs_helper {
        expect helper_of(play, chore) == helper_of(before, chore)
      } else if helper_of(play, chore) is none {
        expect not play.helpers.any(helper => has_room(play, chore, helper))
      }
    }
  }
}
