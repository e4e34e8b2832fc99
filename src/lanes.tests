import ./drawn
import ./model
import ./play { Side }
import ./samples { onstage, play_of, role }
import ./times { format }
import ./wording

// The King leaves by the left at 100, and the same actor comes back as the Cook.
fn verdict_at(enter: Seconds, side: Side) -> Verdict {
  play = play_of([
    role("Cook", "Ann", [onstage(enter, side, 900, :left)]),
    role("King", "Ann", [onstage(0, :right, 100, :left)]),
  ])
  [gap] = gaps(play, "Ann") else panic("two appearances have one gap")
  gap.verdict(play)
}

test "a gap on one side has to cover the change, to the second" {
  expect verdict_at(99, :left) == :meets
  expect verdict_at(each(100, 119), :left) == :too_short
  expect verdict_at(each(120, 159), :left) == :needs_helper
  expect verdict_at(160, :left) == :fits
}

test "a gap between the sides has to cover the walk as well" {
  expect verdict_at(149, :right) == :too_short
  expect verdict_at(each(150, 189), :right) == :needs_helper
  expect verdict_at(190, :right) == :fits
}

test "a role that comes back needs no change, but still has to cross" {
  king = role("King", "Ann", [
    onstage(0, :left, 100, :left),
    onstage(100, :left, 200, :left),
    onstage(229, :right, 300, :right),
    onstage(330, :left, 400, :left),
  ])
  play = play_of([king])
  expect gaps(play, "Ann").map(gap => gap.verdict(play)) == [:fits, :too_short, :fits]
}

test "every pair that meets is found, and the next gap starts at the last exit" {
  play = play_of([
    role("King", "Ann", [onstage(0, :left, 500, :left)]),
    role("Cook", "Ann", [onstage(10, :left, 60, :left)]),
    role("Page", "Ann", [onstage(50, :left, 55, :left)]),
    role("Bear", "Ann", [onstage(510, :left, 600, :left)]),
    role("Ghost", "Bob", [onstage(0, :left, 600, :left)]),
    role("Crowd", none, [onstage(0, :left, 600, :left)]),
  ])
  expect gaps(play, "Ann").map(gap => (gap.from.role, gap.to.role, gap.verdict(play)))
    == [(0, 1, :meets), (0, 2, :meets), (1, 2, :meets), (0, 3, :too_short)]
  expect gaps(play, "Bob").is_empty()
}

test "a drawn lane lists each meeting and each gap once, and nothing else" (seed: u64) {
  for plan in drawn.plans(seed, 5) {
    play = plan.play
    for actor in play.actors {
      (places, listed) = (model.places(play, actor.name), gaps(play, actor.name))
      for gap in listed {
        expect gap.from != gap.to and places.has(gap.from) and places.has(gap.to)
        expect model.seconds_together(play, gap.from, gap.to) > 0
          or model.is_gap(play, actor.name, gap.from, gap.to)
      }

      for a in places {
        for b in places {
          if a != b and model.seconds_together(play, a, b) > 0 {
            expect listed.count(gap => [(a, b), (b, a)].has((gap.from, gap.to))) == 1
          } else if model.is_gap(play, actor.name, a, b) {
            // If two roles go off or come on at the same second, either can stand for both.
            times = (play.at(a).exit.time, play.at(b).enter.time)
            expect listed.count(gap => (gap.exit.time, gap.enter.time) == times) == 1
          }
        }
      }
    }
  }
}

fn expected_outcome(play: Play, from: Place, to: Place, delivery: Verdict?) -> Text {
  (alone, helped) = (model.lateness(play, from, to, false), model.lateness(play, from, to, true))
  match model.verdict(play, from, to) {
    :fits if delivery == :fits => "{format(-alone - 2 * play.crossing)} to spare"
    :fits if delivery?.is_problem == true => "{format(-alone)} to spare if delivered"
    :fits => "{format(-alone)} to spare"
    :helped => {
      help = play.at(to).help else panic("it's helped")
      "with {help.helper} at {format(help.start)}"
    }
    :needs_helper => "{format(alone)} short, needs a helper"
    :too_short => "{format(helped)} short{if helped < alone { " even with help" } else { "" }}"
    :meets => "onstage together for {format(model.seconds_together(play, from, to))}"
  }
}

test "a drawn lane is told which problem it has, and by how much" (seed: u64) {
  for plan in drawn.plans(seed, 5) {
    play = plan.play
    for gap in all_gaps(play) {
      delivery = model.delivery_verdict(play, gaps(play, gap.actor(play).name), gap)
      expect gap.verdict(play) == model.verdict(play, gap.from, gap.to)
      expect wording.outcome(play, chores.change(gap))
        == expected_outcome(play, gap.from, gap.to, delivery)
      expect chores.delivery(gap)?.verdict(play) == delivery

      if chores.delivery(gap) is some(chore) and delivery == :too_short {
        time = model.time_to_deliver(drawn.change_in(play, gap), gap) else panic("it's astray")
        expect wording.outcome(play, chore) == "{format(play.crossing - time)} short to deliver"
      }
    }
  }
}

test "the drawn plays have plenty of every verdict" {
  plays = drawn.plans(0, 100).map(plan => plan.play)
  verdicts = plays.flat_map(play => all_gaps(play).map(gap => gap.verdict(play)))
  for verdict in Verdict.all { expect verdicts.count(each => each == verdict) >= 30 }
}

test "the drawn plays have plenty of fetches and deliveries, booked and lacking" {
  plays = drawn.plans(0, 1000).map(plan => plan.play)
  verdicts =
    plays.flat_map(play => all_gaps(play).filter_map(gap => chores.delivery(gap)?.verdict(play)))
  for verdict in Verdict.all.filter(verdict => verdict != :meets) {
    expect verdicts.count(each => each == verdict) >= 30
  }
}

test "a change is in the wing that the costumes call for, wherever helpers left them" (seed: u64) {
  for plan in drawn.plans(seed, 10) {
    play = plan.play
    for actor in play.actors {
      listed = gaps(play, actor.name)
      changes = model.changes(play, listed)
      for gap in listed.filter(gap => gap.moves_costumes()) {
        wings = (changes.get(gap.to) else panic("it's a change")).wings
        expect gap.wing == wings[0] and gap.allows_either_wing == (wings.size == 2)
        if play.at(gap.to).help is some(help) { expect wings.has(help.side) }
      }
    }
  }
}

test "a meeting moves no costume" {
  play = play_of([
    role("Queen", "Ann", [
      onstage(0, :left, 100, :left),
      onstage(250, :right, 260, :right),
      onstage(500, :left, 600, :left),
    ]),
    role("Maid", "Ann", [onstage(200, :left, 300, :right)]),
  ])
  expect gaps(play, "Ann").filter(gap => gap.moves_costumes()).map(gap => gap.wing)
    == [:left, :left]
}
