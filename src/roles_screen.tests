import ./director { Director, clear, down, escape, right }
import ./samples { onstage, play_of, role, role_named, two_changes }

test "a role is entered with its entrances and exits" {
  var director = Director.new(play_of([]))
  expect director.press("").contains("Press n to enter the first role.")

  screen = director.press("nQueen\r40\r15\r20\r5\r5:00 L\r6:30 R\ra1:00 R\r2:00 R\r")
  expect director.app.play().roles
    == [role("Queen", none, [onstage(60, :right, 120, :right), onstage(300, :left, 390, :right)])]
  expect screen.contains("0:40, or 0:15 helped") and screen.contains("6:30 R")
}

test "a form that's refused stays open, and Esc leaves the play as it was" {
  play = two_changes(200, :left, 200)
  var director = Director.new(play)
  expect director.press("e{clear}cook\r\r\r\r\r").contains("There's already a role called Cook.")
  expect not director.press(escape).contains("Edit King") and director.app.play() == play
}

test "an entrance can be edited and removed" {
  var director = Director.new(two_changes(200, :left, 200))
  _ = director.press("{down}{right}e{clear}3:00 R\r\r")
  expect role_named(director.app.play(), "Cook").appearances == [onstage(180, :right, 300, :left)]
  expect director.press("x").contains("Removed Cook at 3:00 R")
  expect role_named(director.app.play(), "Cook").appearances.is_empty()
}

test "edits can be undone and redone, back to the start" {
  play = two_changes(200, :left, 200)
  var director = Director.new(play)
  expect director.press("{down}{down}{down}xxxx").contains("Press n")
  expect director.press("uuuuu").contains("nothing to undo") and director.app.play() == play
  _ = director.press("U")
  expect director.app.play().roles == play.roles[..3]
  expect director.press("xU").contains("nothing to redo")
}

test "the director is told when an edit withdraws an approval" {
  var play = two_changes(200, :left, 200)
  play.actors[0].is_approved = true
  expect Director.new(play).press("a2:00 L\r2:01 L\r").contains("No longer approved: Ann.")
}
