import ./play { Side }
import ./samples { onstage, play_of, role }

// The King leaves by the left at 100, and the same actor comes back as the Cook.
fn verdict_at(enter: Seconds, side: Side) -> Verdict {
  play = play_of([
    role("Cook", "Ann", [onstage(enter, side, 900, :left)]),
    role("King", "Ann", [onstage(0, :right, 100, :left)]),
  ])
  [gap] = gaps(play, "Ann") else panic("two appearances have one gap")
  gap.verdict(play)
}

test "a gap on one side has to cover the change, to the second" {
  expect verdict_at(99, :left) == :meets
  expect verdict_at(each(100, 119), :left) == :too_short
  expect verdict_at(each(120, 159), :left) == :needs_helper
  expect verdict_at(160, :left) == :fits
}

test "a gap between the sides has to cover the walk as well" {
  expect verdict_at(149, :right) == :too_short
  expect verdict_at(each(150, 189), :right) == :needs_helper
  expect verdict_at(190, :right) == :fits
}

test "a role that comes back needs no change, but still has to cross" {
  king = role("King", "Ann", [
    onstage(0, :left, 100, :left),
    onstage(100, :left, 200, :left),
    onstage(229, :right, 300, :right),
    onstage(330, :left, 400, :left),
  ])
  play = play_of([king])
  expect gaps(play, "Ann").map(gap => gap.verdict(play)) == [:fits, :too_short, :fits]
}

test "every pair that meets is found, and the next gap starts at the last exit" {
  play = play_of([
    role("King", "Ann", [onstage(0, :left, 500, :left)]),
    role("Cook", "Ann", [onstage(10, :left, 60, :left)]),
    role("Page", "Ann", [onstage(50, :left, 55, :left)]),
    role("Bear", "Ann", [onstage(510, :left, 600, :left)]),
    role("Ghost", "Bob", [onstage(0, :left, 600, :left)]),
    role("Crowd", none, [onstage(0, :left, 600, :left)]),
  ])
  expect gaps(play, "Ann").map(gap => (gap.from.role, gap.to.role, gap.verdict(play)))
    == [(0, 1, :meets), (0, 2, :meets), (1, 2, :meets), (0, 3, :too_short)]
  expect gaps(play, "Bob").is_empty()
}
