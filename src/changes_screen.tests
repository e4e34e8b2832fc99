import ./director { Director, down, escape, up }
import ./samples { bob_goes_first, first_scene, two_changes }

fn on_changes(play: Play) -> Director {
  var director = Director.new(play)
  _ = director.press("3")
  director
}

test "a change shows its working, with the crossing" {
  var play = two_changes(160, :left, 200)
  first_scene(edit play, "King").exit.side = :right
  screen = on_changes(play).press("")
  expect screen.contains("0:30 short, needs a helper") and screen.contains("0:40 to spare")
  expect screen.contains("Has     1:00, from 1:40 R to 2:40 L")
  expect screen.contains("Alone   1:30 = 0:20 to take off + 0:40 to put on + 0:30 to cross")
  expect screen.contains("Helped  0:50 = 0:05 to take off + 0:15 to put on + 0:30 to cross")
}

test "a meeting shows when each role is on, and no helper is offered for it" {
  screen = on_changes(two_changes(90, :left, 200)).press("f\r")
  expect screen.contains("Cook is onstage from 1:30 L to 5:00 L.") and not screen.contains("Queen")
  expect screen.contains("A helper can't make a difference here.")
}

test "a helper who's busy can't be chosen for a second change" {
  var director = on_changes(two_changes(120, :left, 120))
  expect director.press("\r").contains("Pat: 1:40 to 2:00, left wing")
  expect director.press("\r{down}\r").contains("Pat is busy")
  expect director.press("{up}\r").contains("Who dresses Bob")

  screen = director.press("{down}\r")
  expect screen.contains("with Pat at 1:40") and screen.contains("with Sam at 1:40")
  expect director.press("\r{escape}").contains("0 problems")
}

test "taking a helper away withdraws the approval that counted on them" {
  var director = on_changes(two_changes(120, :left, 200))
  expect director.press("b2{down}a").contains("Approved Ann's lane.")
  expect director.press("3\r{down}{down}\r").contains("No longer approved: Ann. Dropped 1 booking.")
}

test "booking everything says what's left over" {
  var director = on_changes(Play { ..two_changes(120, :left, 120), helpers: [] })
  expect director.press(each("b", "\r")).contains("There are no helpers yet.")
  expect director.press("hPat\rb").contains("Booked 1 change. No helper is free for 1 more.")
}

test "booking a helper says whose change was moved to make room" {
  (keys, notice) =
    each(("{down}\r\r", "\nAnn's change moved."), ("b", "\nBooked 1 change. Ann's change moved."))

  var director = on_changes(bob_goes_first())
  expect director.press("\r\r").contains("with Pat at 1:40")
  expect director.press("2{down}a3").contains("1/2 approved")

  screen = director.press(keys)
  expect screen.contains(notice) and not screen.contains("Bob's")
  expect starts(director) == [125, 105] and director.app.play().actors[0].is_approved
  expect not director.press("u").contains("moved") and not director.press("U").contains("moved")
}

test "a change that had no booking hasn't moved" {
  var director = on_changes(bob_goes_first())
  screen = director.press("b")
  expect screen.contains("Booked 2 changes.") and not screen.contains("moved")
  expect starts(director) == [125, 105]
}

fn starts(director: Director) -> List<Int> {
  director.app.play().roles.filter_map(role => role.appearances[0].help?.start)
}
