// What the director sees become of a booking that no longer fits, after an edit or a shift, or on
// opening a play.
import ./director { Director, clear, down, notice_on, right }
import ./play { Appearance, Play, Role }
import ./samples {
  booking, first_scene, onstage, pat_crosses, queen_and_maid, role_named, second_scene, with_bob,
}

test "when the crossing grows, a helper goes first to an actor who can't manage alone" {
  (maid_enters, anns, bobs, notice) = each(
    (180, "0:00 to spare", "with Pat at 2:10", "Dropped 1 booking."),
    (190, "with Pat at 2:50", "with Pat at 2:10", "Ann's change moved."),
    (179, "with Pat at 1:40", "needs a helper", "No longer approved: Bob. Dropped 1 booking."),
  )

  play = pat_crosses(maid_enters)
  var director = Director.new(play)
  if each(false, true) {
    director = Director.resume(Play { ..play, crossing: 20 })
  } else {
    _ = director.press("t\r{clear}0:20\r")
  }

  director.app.screen = :changes
  screen = director.press("")
  rows = screen.lines()
  expect rows[3].contains(anns) and rows[4].contains(bobs) and notice_on(screen) == notice

  after = director.app.play()
  expect after.actors.map(actor => actor.is_approved) == [true, maid_enters >= 180]
  expect first_scene(after, "Maid").help?.side != :right
  expect first_scene(after, "Cook").help?.side != :left
}

test "an edit moves a change and its delivery, and the notice tells of that and the approval" {
  var director = Director.new(queen_and_maid((330, :right)))
  expect director.press("3b2{down}a").contains("Approved Ann's lane.")
  expect notice_on(director.press("1{down}{right}e{clear}3:10 L\r{clear}5:05 R\r"))
    == "No longer approved: Ann. Changes and deliveries moved for Ann."

  scene = second_scene(director.app.play(), "Queen")
  expect scene.delivery == booking("Pat", :left, 190) and scene.help == booking("Pat", :right, 305)
}

test "an earlier version's booking is moved to the wing where the costume lies" {
  var saved = queen_and_maid((360, :left))
  saved.actors[0].is_approved = true
  second_scene(edit saved, "Queen").help = booking("Pat", :right, 300)

  var director = Director.resume(saved)
  expect director.press("").contains("\nAnn's change moved.")
  expect second_scene(director.app.play(), "Queen").help == booking("Pat", :left, 320)
  expect director.app.play().actors[0].is_approved
}

test "a change with a crossing keeps its booking, though the actor later comes on in two roles" {
  var saved = queen_and_maid(none, (110, :right))
  for name in ["Nun", "Page"] {
    appearances: List<Appearance> = [onstage(480, :right, 540, :right)]
    saved.roles.push(Role { ..role_named(saved, "Queen"), name, appearances })
  }

  // The Queen isn't put on again, so the other wing would do too.
  first_scene(edit saved, "Maid").help = each(booking("Pat", :left, 60), booking("Pat", :right, 85))

  var director = Director.resume(saved)
  expect director.app.play() == saved and director.app.notice.is_empty()
  expect director.press("t!\r\r").contains("The Test!")
  expect director.app.play() == Play { ..saved, title: "The Test!" }
}

test "a helped change that no longer fits isn't moved at the cost of an approval" {
  var director = Director.new(with_bob(queen_and_maid((480, :right), (280, :left)), 340, :left))
  for row in ["Queen's costume", "Maid to Queen", "King to Cook"] { _ = director.choose_pat(row) }

  is_approved = each(false, true)
  if is_approved { _ = director.approve_ann() }

  // There's no longer time to deliver, or for Pat to get from Ann to Bob.
  screen = director.press("t\r{clear}0:21\r")
  notice = if is_approved {
    "Dropped 2 bookings."
  } else {
    "Dropped 1 booking. Ann's change moved."
  }

  expect notice_on(screen) == notice
  expect director.app.play().actors[0].is_approved == is_approved
}

test "a helped change is moved with no delivery if the edit costs the approval anyway" {
  var director = Director.new(queen_and_maid((480, :right), (280, :left)))
  for row in ["Queen's costume", "Maid to Queen"] { _ = director.choose_pat(row) }
  _ = director.approve_ann()
  expect director.press("1{down}{right}e{clear}5:00 L\r{clear}5:10 R\r")
    .contains("No longer approved: Ann. Dropped 1 booking. Ann's change moved.")
}

// Pat delivers the Queen's costume at 3:00, dresses Bob at 3:20 and dresses Ann at 3:40. Both lanes
// are approved.
fn pat_in_demand(queen_returns: Int) -> Play {
  var play = with_bob(queen_and_maid((queen_returns, :right)), 200, :right)
  first_scene(edit play, "Maid").exit.time = 205
  first_scene(edit play, "Cook").exit.time = 540
  second_scene(edit play, "Queen").delivery = booking("Pat", :left, 180)
  first_scene(edit play, "Cook").help = booking("Pat", :right, 200)
  second_scene(edit play, "Queen").help = booking("Pat", :right, 220)
  for edit actor in play.actors { actor.is_approved = true }
  play
}

test "a delivery that its actor can do without gives way, and takes its change's helper along" {
  (returns, spare) = each((480, "2:35"), (325, "0:00"))
  var director = Director.new(pat_in_demand(returns))
  expect director.shift("3:10", "-0:05")
    == "6 cues and 1 booking moved 0:05 earlier. Dropped 2 bookings."
  expect director.timings().ends_with("Cook 3:35-8:55, change 3:15")
  expect director.approvals() == [true, true]
  expect director.plot("actor-ann.txt")
    .contains("3:20  Cross to stage left (0:20)\n    3:40  Fetch")
  expect director.plot("actor-ann.txt").contains("alone (1:20)\n          {spare} to spare")

  _ = director.press("u")
  expect director.app.play() == pat_in_demand(returns)
}

test "a delivery that its actor can't do without keeps its turn" {
  var director = Director.new(pat_in_demand(324))
  _ = director.shift("3:10", "-0:05")
  expect director.timings().ends_with("Cook 3:35-8:55, change 3:35, delivery 3:00")
  expect director.approvals() == [true, false]
}

// Sam delivers at 3:00, and Pat dresses Ann at 5:00, though she could fetch and change alone.
fn sam_delivers(is_approved: Bool) -> Director {
  var play = Play { ..queen_and_maid((480, :right)), helpers: ["Pat", "Sam"] }
  second_scene(edit play, "Queen").delivery = booking("Sam", :left, 180)
  second_scene(edit play, "Queen").help = booking("Pat", :right, 300)
  play.actors[0].is_approved = is_approved
  Director.new(play)
}

test "a change that fits loses its helper with its delivery, but only in an approved lane" {
  var approved = sam_delivers(true), draft = sam_delivers(false)
  expect approved.shift("5:00", "-1:45")
    == "3 cues and 0 bookings moved 1:45 earlier. Dropped 2 bookings."
  expect approved.approvals() == [true] and approved.plot("actor-ann.txt").contains("1:00 to spare")

  expect draft.shift("5:00", "-1:45")
    == "3 cues and 1 booking moved 1:45 earlier. Dropped 1 booking."
  expect draft.timings().ends_with("Maid 3:00-3:15, change 3:15")
}

test "an approved actor fetches when a longer crossing leaves no time to deliver" {
  var play = Play { ..queen_and_maid((480, :right), (280, :left)), helpers: ["Pat", "Sam"] }
  second_scene(edit play, "Queen").delivery = booking("Sam", :left, 280)
  second_scene(edit play, "Queen").help = booking("Pat", :right, 300)
  play.actors[0].is_approved = true

  var director = Director.new(play)
  expect notice_on(director.press("t\r{clear}0:21\r")) == "Dropped 2 bookings."
  expect director.approvals() == [true]
  expect director.plot("actor-ann.txt").contains("""
        5:00  Cross to stage left (0:21)
        5:21  Fetch Queen's costume from the left wing
        5:21  Cross to stage right (0:21)
        5:42  Change Maid to Queen, right wing, alone (1:20)
              0:58 to spare
    """)

  expect director.plot("wardrobe.txt")
    .contains("5:00  Ann fetches Queen's costume: left wing at 5:21, right wing at 5:42\n")
  expect director.select("Maid to Queen")
    .contains("Alone   2:02 = 0:40 to take off + 0:40 to put on + 0:42 to fetch")
}

test "a change keeps its helper if the director takes its delivery away" {
  var director = sam_delivers(true)
  screen = director.press(each("3{down}\r{down}\r", "4{down}{down}x"))
  expect screen.contains("No longer approved: Ann. Dropped 1 booking.")
  expect director.timings().ends_with("Maid 3:00-5:00, change 5:00")
}
