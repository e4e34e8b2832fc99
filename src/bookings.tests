import ./samples { onstage, two_changes }

const cook = Place { role: 1, number: 0 }
const queen = Place { role: 3, number: 0 }

fn booked(take play: Play) -> Play {
  book_all(edit play)
  play
}

fn pat(side: Side, start: Int) -> Help { Help { helper: "Pat", side, start, end: start + 20 } }

test "one helper does two changes in turn if there's time, and otherwise it takes two" {
  relaxed = booked(two_changes(120, :left, 140))
  expect relaxed.at(cook).help == pat(:left, 100) and relaxed.at(queen).help == pat(:left, 120)
  expect booked(two_changes(120, :left, 139)).at(queen).help?.helper == "Sam"
}

test "a helper's own walk counts" {
  expect booked(two_changes(120, :right, 159)).at(queen).help?.helper == "Sam"

  var play = booked(two_changes(120, :right, 170))
  expect play.at(queen).help is none  // Bob can manage alone, but may still be given a helper.
  expect book(edit play, lanes.gaps(play, "Bob")[0], "Pat")
  expect play.at(queen).help == pat(:right, 150)
}

test "an earlier booking is moved to make room for an urgent one" {
  play = booked(two_changes(140, :left, 120))
  expect play.at(queen).help == pat(:left, 100) and play.at(cook).help == pat(:left, 120)
}

test "an actor crosses first if that's where the helper is" {
  var play = two_changes(120, :right, 150)
  play.at(queen).enter.side = :left
  expect booked(play).at(queen).help == pat(:left, 130)
}

test "asking for a busy helper changes nothing" {
  before = booked(two_changes(120, :left, 120))
  var play = copy before
  expect not book(edit play, lanes.gaps(play, "Bob")[0], "Pat") and play == before
}

test "after an edit a booking moves with its gap, but doesn't push out another lane's" {
  var play = booked(two_changes(120, :left, 140))
  play.roles[0].appearances[0].exit.time = 140
  play.at(cook).enter.time = 160
  rebook(edit play)
  expect play.at(cook).help == pat(:left, 140) and play.at(queen).help == pat(:left, 120)

  play.roles[0].appearances[0] = onstage(0, :left, 110, :left)
  play.at(cook).enter.time = 130
  rebook(edit play)
  expect play.at(cook).help is none and play.at(queen).help == pat(:left, 120)
}

test "a booking goes when its change does" {
  var play = booked(two_changes(120, :left, 140))
  play.roles[0].actor = none
  rebook(edit play)
  expect play.at(cook).help is none and count(play) == 1
}

test "of two bookings at once, as in a file that was edited, one is dropped" {
  var play = two_changes(120, :left, 120)
  play.at(cook).help = pat(:left, 100)
  play.at(queen).help = pat(:left, 100)
  rebook(edit play)
  expect count(play) == 1
}
