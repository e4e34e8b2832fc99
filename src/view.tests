import json
import ./director { Director, escape }
import ./play { Play }

const hamlet: [u8] = embed "../examples/hamlet/play.json"

test "? lists the keys, and Esc closes the list" {
  var director = Director.new(Play {})
  expect director.press("?").contains("U redoes")
  expect not director.press(escape).contains("U redoes")
}

test "the example has nine actors for twenty-six roles, with some work left to do" {
  var director = Director.new(json.decode_saved<Play>(hamlet))
  expect director.press("").contains("22/26 cast · 0/9 approved · 5 problems")
  expect director.press("3b").contains("Booked 4 changes.")
  expect director.press("f").contains("Rosencrantz to Voltemand")
}
