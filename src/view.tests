import json
import ./director { Director, clear, down, escape, left, right, up }
import ./plan { Plan }
import ./play { Play }
import ./samples { two_changes }

const hamlet: [u8] = embed "../examples/hamlet/play.json"

test "? lists the keys, and Esc closes the list" {
  var director = Director.new(Play {})
  expect director.press("?").contains("U redoes")
  expect not director.press(escape).contains("U redoes")
}

test "the example has nine actors for twenty-six roles, with some work left to do" {
  var director = Director.new(json.decode_saved<Play>(hamlet))
  expect director.press("").contains("22/26 cast · 0/9 approved · 5 problems")
  expect director.press("3b").contains("Booked 4 changes.")
  expect director.press("f").contains("Rosencrantz to Voltemand")
}

// Single keys, and runs of them that get through a form or a move.
const moves: List<Str> = [
  "1",
  "2",
  "3",
  "4",
  up,
  down,
  left,
  right,
  "\t",
  "\r",
  escape,
  " ",
  "a",
  "b",
  "e",
  "f",
  "x",
  "u",
  "U",
  "+",
  "-",
  "[",
  "]",
  "?",
  "nCy\r",
  "hLee\r",
  "1n熊\r9\r3\r9\r\r1:50 R\r2:10 L\r",
  "1a5:30 R\r6:00 R\r",
  "1a1:45 L\r1:50 L\r",
  "t\r{clear}5\r",
  "t\r{clear}1:30\r",
  "2\r{down}\r",
  "2\r{up}\r",
  "2{down}a",
  "3b",
  "3\r{down}\r",
]

test "whatever is pressed, the screen draws, the plan is settled and undo leads back" (
  choices: [u8; 40],
  is_tiny: Bool,
) {
  set_time_limit(120s)
  start = two_changes(120, :right, 150)
  var director = Director.new(start, if is_tiny { (12, 5) } else { (80, 24) })
  for choice in choices {
    _ = director.press(moves[Int(choice) % moves.size])
    play = director.app.play()
    expect Plan.new(play).play == play
  }

  _ = director.press(escape.repeat(3) + "u".repeat(director.app.past.size))
  expect director.app.play() == start
}
