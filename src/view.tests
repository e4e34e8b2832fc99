import ./director { Director, clear, down, escape, left, right, up }
import ./plan { Plan }
import ./play { Actor, Play }
import ./samples { booking, hamlet, onstage, play_of, role, two_changes }

test "? lists the keys, and Esc closes the list" {
  var director = Director.new(Play {})
  expect director.press("?").contains("U redoes")
  expect not director.press(escape).contains("U redoes")
}

test "the example has nine actors for twenty-six roles, with some work left to do" {
  var director = Director.new(hamlet())
  expect director.press("").contains("22/26 cast · 0/9 approved · 6 problems")
  expect director.press("3b").contains("Booked 4 changes and 1 delivery.")
  expect director.press("f").contains("Rosencrantz to Voltemand")
}

// Everyone crosses before Pat dresses them, so a longer crossing moves every change.
fn crossers(names: [Text]) -> Play {
  var play = Play { ..play_of([]), actors: names.map(name => Actor { name }) }
  for index, name in names {
    exit = 100 + 200 * index
    var entrance = onstage(exit + 100, :right, exit + 110, :right)
    entrance.help = booking("Pat", :right, exit + 30)
    play.roles.push(role("First {index}", name, [onstage(0, :left, exit, :left)]))
    play.roles.push(role("Second {index}", name, [entrance]))
  }

  play
}

test "the actors whose changes moved are named while they fit, and the rest are counted" {
  (count, padding, columns, ending) = each(
    (9, 0, 80, "Actor 7, Actor 8."),
    (30, 0, 80, "Actor 21 and 8 more."),
    (30, 0, 160, "Actor 28, Actor 29."),
    (2, 300, 80, "Changes moved for 2 actors."),
  )

  names = List.filled_by(count, index => "Actor {index}{"!".repeat(padding)}")
  screen = Director.new(crossers(names), (columns, 24)).press("t\r{clear}31\r")
  expect screen.words().list().join(" ").contains(ending)
}

test "a move is told even if the rest of the notice fills the screen" {
  var play = crossers(List.filled_by(80, index => "Somebody with a long name {index}"))
  for edit actor in play.actors { actor.is_approved = true }
  for edit part in play.roles[2..] {
    if part.appearances[0].help is not none { part.appearances[0].enter.time -= 50 }
  }

  screen = Director.new(play).press("t\r{clear}31\r")
  expect screen.contains("No longer approved") and screen.contains("name 0's change moved.")
}

// Single keys, and runs of them that get through a form or a move.
const moves: List<Str> = [
  "1",
  "2",
  "3",
  "4",
  up,
  down,
  left,
  right,
  "\t",
  "\r",
  escape,
  " ",
  "a",
  "b",
  "e",
  "f",
  "x",
  "u",
  "U",
  "+",
  "-",
  "[",
  "]",
  "?",
  "nCy\r",
  "hLee\r",
  "1n熊\r9\r3\r9\r\r1:50 R\r2:10 L\r",
  "1a5:30 R\r6:00 R\r",
  "1a1:45 L\r1:50 L\r",
  "t\r{clear}5\r",
  "t\r{clear}1:30\r",
  "s1:45\r0:20\r",
  "s1:41\r-0:10\r",
  "2\r{down}\r",
  "2\r{up}\r",
  "2{down}a",
  "3b",
  "3\r{down}\r",
]

test "whatever is pressed, the screen draws, the plan is settled and undo leads back" (
  choices: [u8; 40],
  is_tiny: Bool,
) {
  set_time_limit(120s)
  start = two_changes(120, :right, 150)
  var director = Director.new(start, if is_tiny { (12, 5) } else { (80, 24) })
  for choice in choices {
    _ = director.press(moves[Int(choice) % moves.size])
    play = director.app.play()
    expect Plan.new(play).play == play
  }

  for _ in 0..3 { _ = director.press(escape) }
  _ = director.press("u".repeat(director.app.past.size))
  expect director.app.play() == start
}
