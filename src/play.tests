import ./samples { booking, onstage, play_of, role }

fn refusal(roles: [Role]) -> Text? {
  play_of(roles).check() catch e { return e.message }
  none
}

test "names have to be visible and different" {
  expect refusal([role("King", none, []), role("Ann", none, [])]) is none
  expect refusal([role("King", none, []), role("KING", none, [])])
    == "There's already a role called KING."
  expect refusal([role(" ", none, [])]) == "A name can't be blank."
  expect refusal([role("a\x1b[2J", none, [])]) == "A name can't have a control character in it."
}

test "a role is played by one of the actors" {
  expect refusal([role("King", "Zed", [])]) == "King is played by Zed, who isn't an actor."
}

test "a role can't enter while it's onstage" {
  first = onstage(0, :left, 60, :left)
  expect refusal([role("King", none, [first, onstage(60, :left, 90, :left)])]) is none
  expect refusal([role("King", none, [first, onstage(59, :left, 90, :left)])])
    == "King enters again before the exit at 1:00 L."
}

test "an actor can't also be a helper" {
  play = Play { ..play_of([]), helpers: ["ann"] }
  expect play.check() fails Refusal { message: "There's already someone called ann." }
}

test "a role is dressed by one of the helpers" {
  var king = role("King", "Ann", [onstage(30, :left, 60, :left)])
  king.appearances[0].help = booking("Bob", :left, 0)
  expect refusal([king]) == "King is dressed by Bob, who isn't a helper."
}

test "a costume is delivered by one of the helpers, and only a delivery can take no time" {
  var king = role("King", "Ann", [onstage(30, :left, 60, :left)])
  king.appearances[0].delivery = booking("Bob", :left, 0, length: 0)
  expect refusal([king]) == "King's costume is delivered by Bob, who isn't a helper."

  king.appearances[0].delivery = booking("Pat", :left, 0, length: 0)
  expect refusal([king]) is none

  king.appearances[0].help = king.appearances[0].delivery
  expect refusal([king]) == "A change has to end after it starts."
}
