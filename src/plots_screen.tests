import ./director { Director, clear, down }
import ./samples { onstage, play_of, role, two_changes }

test "each person's plot is shown, and follows an edit" {
  var director = Director.new(two_changes(120, :left, 200))
  expect director.press("4").contains("PROBLEM")
  expect director.press("3b4{down}{down}").contains("DRESS Ann")
  expect director.press("e{clear}Patsy\r").contains("Backstage plot for Patsy")
  expect director.press("x").contains("Removed Patsy (u undoes). Dropped 1 booking.")
}

test "a company is built up from nobody, and taken down again" {
  var director = Director.new(Play {})
  expect director.press("4").contains("Press n to add an actor.")
  expect director.press("hPat\r").contains("Backstage plot for Pat")
  expect director.press("nAnn\r").contains("Backstage plot for Ann")
  expect director.press("{down}xx").contains("Press n to add an actor.")
}

test "the wardrobe's plot comes last, and can't be renamed or removed" {
  var director = Director.new(two_changes(120, :left, 200))
  expect director.press("4{down.repeat(4)}xe\r").contains("Backstage plot for the wardrobe")
  expect director.app.past.is_empty() and director.app.form is none
  expect director.press("3b4").contains("Backstage plot for the wardrobe")
}

test "a long plot scrolls" {
  scenes = List.filled_by(20, index => onstage(100 * index, :left, 100 * index + 10, :left))
  var director = Director.new(play_of([role("King", "Ann", scenes)]))
  expect not director.press("4").contains("edition")
  expect director.press(" ".repeat(10)).contains("edition")
  expect director.press("b".repeat(10)).contains("Backstage plot for Ann")
}

test "renaming an actor withdraws the approval, even of a lane with no roles" {
  var play = two_changes(200, :left, 200)
  if each(false, true) { play.roles.clear() }
  play.actors[0].is_approved = true

  var director = Director.new(play)
  expect director.press("4e{clear}Anna\r").contains("No longer approved: Ann.")
  expect not director.app.play().actors[0].is_approved
}
