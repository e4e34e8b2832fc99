// Follows the Queen's costume from wing to wing, by the keys that the director would press.
import json
import ./director { Director, clear, down, notice_on, right }
import ./play { Help, Play, Side }
import ./samples {
  booking, first_scene, hamlet, onstage, play_of, queen_and_maid, role, second_scene, with_bob,
}
import ./times { Seconds }

fn Director.delivery(self) -> Help? { second_scene(@app.play(), "Queen").delivery }

test "an actor crosses first if the costume lies in the other wing" {
  var director = Director.new(queen_and_maid((400, :left)))
  expect director.approve_ann().contains("Approved Ann's lane.")
  expect not director.press("3").contains("costume")
  expect director.plot("wardrobe.txt").starts_with("""
    The Test
    Backstage plot for the wardrobe
    APPROVED

    Preset in the left wing
              Maid's costume, for Ann

    Preset in the right wing
              None

    Deliveries and fetches
              None

    Saving the plots
    """)
  expect director.plot("actor-ann.txt")
    .contains("Start as Queen\nMaid's costume is preset in the left wing\n")
  expect director.plot("actor-ann.txt").contains("""
        5:00  EXIT right
        5:00  Cross to stage left (0:20)
        5:20  Change Maid to Queen, left wing, alone (1:20)
              0:00 to spare
    """)
}

fn maid_after_bob(play: Play) -> Director {
  var director = Director.new(with_bob(play, 60, :right))
  _ = director.choose_pat("King to Cook")
  director
}

test "a helped change can be in either wing if the old costume is done with" {
  var director = maid_after_bob(queen_and_maid(none, (100, :right)))
  _ = director.choose_pat("Queen to Maid")
  expect first_scene(director.app.play(), "Maid").help == booking("Pat", :right, 80)
  expect director.plot("actor-ann.txt").contains("Maid's costume is preset in the right wing")
}

test "a costume that's put on again is taken off where the actor goes off" {
  var director = maid_after_bob(queen_and_maid((420, :right), (100, :right)))
  _ = director.select("Queen to Maid")
  expect director.press("\r").contains("Pat is busy")
}

test "an actor who has the time fetches a costume from the wrong wing" {
  var director = Director.new(queen_and_maid((420, :right)))
  expect director.approve_ann().contains("Approved Ann's lane.")
  expect director.plot("actor-ann.txt").contains("""
        5:00  EXIT right
        5:00  Cross to stage left (0:20)
        5:20  Fetch Queen's costume from the left wing
        5:20  Cross to stage right (0:20)
        5:40  Change Maid to Queen, right wing, alone (1:20)
              0:00 to spare
    """)

  expect director.plot("wardrobe.txt")
    .contains("5:00  Ann fetches Queen's costume: left wing at 5:20, right wing at 5:40\n")

  screen = director.select("Queen's costume")
  expect screen.contains("fetched at 5:00") and screen.contains("0:00 to spare")
  expect screen.contains("Has     2:00 to deliver, from 3:00 L to 5:00 R")
  expect screen.contains("Needs   0:20 to cross")
  expect screen.contains("Fetch   2:00 = 0:40 to cross twice + 1:20 to change alone, of 2:00")
  expect director.select("Maid to Queen")
    .contains("Alone   2:00 = 0:40 to take off + 0:40 to put on + 0:40 to fetch")
}

test "a lane that lacks a delivery says which costume, and why" {
  (maid_enters, row, problem) = each(
    (280, "?    4:40  Queen's costume: needs a helper", "Queen's costume needs a helper"),
    (281, "!    4:41  Queen's costume: 0:01 short to", "Queen's costume, 0:01 short to deliver"),
  )

  var director = Director.new(queen_and_maid((419, :right), (maid_enters, :left)))
  screen = director.approve_ann()
  expect screen.contains("Can't approve Ann: {problem}.")
  expect screen.contains(row) and screen.contains("1 problem")
  for name in ["actor-ann.txt", "wardrobe.txt"] {
    expect director.plot(name).contains("PROBLEM: {problem}\n")
  }

  problems = director.press("3f")
  expect problems.contains("Queen's costume") and not problems.contains("Maid to Queen")
  expect problems.contains("1 problem")
}

test "a helped change can't do with a fetch" {
  var director = Director.new(queen_and_maid((420, :right)))
  _ = director.approve_ann()
  screen = director.choose_pat("Maid to Queen")
  expect screen.contains("No longer approved: Ann.") and screen.contains("needs a helper")
}

test "a lane says so if a carried role would strand a costume, far from its own gaps" {
  // Ann leaves the Page's costume where the Maid's lies, until the Bear comes between them.
  var play = play_of([
    role("Maid", "Ann", [onstage(0, :right, 10, :right), onstage(600, :right, 610, :right)]),
    role("Page", "Ann", [onstage(100, :left, 110, :left), onstage(900, :right, 910, :right)]),
    role("Cook", "Ann", [onstage(750, :right, 840, :right)]),
    role("Bear", none, [onstage(300, :left, 310, :right)]),
  ])

  var director = Director.new(play)
  expect director.press("2").contains("0 problems")
  expect director.press("\r").lines().any(row => row.starts_with("Ann") and row.contains("needs"))
  expect director.press(down).contains("Page's costume: needs a helper")
}

test "a helper or nobody can be chosen for a costume that the actor could fetch" {
  var director = Director.new(queen_and_maid((420, :right)))
  _ = director.approve_ann()
  _ = director.select("Queen's costume")
  offer = director.press("\r")
  expect offer.contains("Who delivers Queen's costume by 5:00?")
  expect offer.contains("Pat: 3:00 to 3:20, left wing to right")

  screen = director.press("\r")
  expect screen.contains("with Pat at 3:00") and screen.contains("0:40 to spare")
  expect screen.contains("1/1 approved") and director.delivery() == booking("Pat", :left, 180)
  expect director.plot("actor-ann.txt").contains("""
        5:00  EXIT right
              Pat delivers Queen's costume: left wing at 3:00, right wing at 3:20
        5:00  Change Maid to Queen, right wing, alone (1:20)
              0:40 to spare
    """)

  expect director.press("\r{down}\r").contains("Dropped 1 booking.")
  expect director.delivery() is none and director.app.play().actors[0].is_approved
}

test "a delivery makes way for a change, and the notice says so" {
  var director = Director.new(with_bob(queen_and_maid((419, :right)), 180, :left))
  expect director.choose_pat("Queen's costume").contains("with Pat at 3:00")
  expect director.approve_ann().contains("Approved Ann's lane.")
  expect director.choose_pat("King to Cook").contains("\nAnn's delivery moved.")

  play = director.app.play()
  expect first_scene(play, "Cook").help == booking("Pat", :left, 180)
  expect director.delivery() == booking("Pat", :left, 200) and play.actors[0].is_approved
  expect director.plot("helper-pat.txt").contains("""
        3:00  DRESS Bob, left wing: King to Cook
        3:20  Done. Bob enters left at 3:20
              This lane isn't approved yet.

        3:20  DELIVER Queen's costume, left wing to right wing
        3:40  Done. Ann exits right at 5:00
    """)
}

test "nobody can be booked if there's no time to deliver" {
  var director = Director.new(queen_and_maid((390, :right), (281, :left)))
  expect director.choose_pat("Queen's costume").contains("A helper can't make a difference here.")
  expect director.delivery() is none
}

test "an edit keeps, moves or drops a delivery" {
  (keys, after, notice) = each(
    ("t\r{clear}0:30\r", booking("Pat", :left, 180, length: 30), "1/1 approved"),
    ("t\r{clear}0:00\r", booking("Pat", :left, 180, length: 0), "1/1 approved"),
    ("1{right}{down}e\r{clear}9:00 R\r", booking("Pat", :left, 180), "No longer approved: Ann."),
    ("1{down}{right}e{clear}3:10 L\r\r", booking("Pat", :left, 190), "Ann's delivery moved."),
    ("4{down}e{clear}Kit\r", booking("Kit", :left, 180), "1/1 approved"),
  )

  var director = Director.new(queen_and_maid((419, :right)))
  _ = director.choose_pat("Queen's costume")
  _ = director.approve_ann()
  expect director.press(keys).contains(notice) and director.delivery() == after
  expect director.press("t\r{clear}2:01\r").contains("Dropped 1 booking.")
  expect director.delivery() is none
}

test "a helped change needs its delivery even if crossing takes no time" {
  var director = Director.new(Play { ..queen_and_maid((330, :right)), crossing: 0 })
  _ = director.choose_pat("Maid to Queen")
  expect director.approve_ann().contains("Queen's costume needs a helper.")
  _ = director.choose_pat("Queen's costume")
  expect director.approve_ann().contains("Approved Ann's lane.")
}

test "b books nothing for a costume that the actor can fetch" {
  var director = Director.new(queen_and_maid((420, :right)))
  expect director.press("3b").contains("Booked 0 changes and 0 deliveries.")
}

test "b books a needed delivery, which goes with its helper and comes back with undo" {
  var director = Director.new(queen_and_maid((419, :right)))
  expect director.approve_ann().contains("Can't approve Ann: Queen's costume needs a helper.")

  screen = director.press("3b")
  expect screen.contains("Booked 0 changes and 1 delivery.") and screen.contains("0:39 to spare ")
  expect director.delivery() == booking("Pat", :left, 180)
  expect director.approve_ann().contains("Approved Ann's lane.")
  expect director.plot("actor-ann.txt").contains("5:00  Change Maid to Queen, right wing, alone")
  expect director.plot("helper-pat.txt").contains("3:00  DELIVER Queen's costume, left wing")
  for name in ["actor-ann.txt", "wardrobe.txt"] {
    expect director.plot(name)
      .contains("Pat delivers Queen's costume: left wing at 3:00, right wing at 3:20")
  }

  approved = copy director.app.play()
  expect director.press("4{down}x").contains("No longer approved: Ann. Dropped 1 booking.")
  _ = director.press("u")
  expect director.app.play() == approved
}

// As it was saved before costumes were followed.
const earlier_play = `
  {
    "crossing": 20, "actors": [{"name": "Ann", "is_approved": true}], "helpers": ["Pat"],
    "roles": [
      {"name": "Queen", "actor": "Ann",
       "costume": {"on": {"alone": 40, "helped": 10}, "off": {"alone": 40, "helped": 10}},
       "appearances": [
         {"enter": {"time": 0, "side": "left"}, "exit": {"time": 60, "side": "left"}},
         {"enter": {"time": 330, "side": "right"}, "exit": {"time": 600, "side": "left"},
          "help": {"helper": "Pat", "side": "right", "start": 300, "end": 320}}]},
      {"name": "Maid", "actor": "Ann",
       "costume": {"on": {"alone": 40, "helped": 10}, "off": {"alone": 40, "helped": 10}},
       "appearances": [
         {"enter": {"time": 180, "side": "left"}, "exit": {"time": 300, "side": "right"}}]}]
  }
  `

test "an earlier version's play keeps its booking, and is approved again once it has a delivery" {
  saved = json.decode_saved<Play>(earlier_play)
  var director = Director.resume(saved)
  expect notice_on(director.press("")) == "No longer approved: Ann."
  expect director.app.play().roles == saved.roles

  expect director.press("3b").contains("Booked 0 changes and 1 delivery.")
  expect director.delivery() == booking("Pat", :left, 180)
  expect director.approve_ann().contains("Approved Ann's lane.")
  expect director.plot("actor-ann.txt").contains("with Pat (0:20)\n          0:10 to spare")

  var fresh = Director.new(queen_and_maid((330, :right)))
  expect fresh.press("3b").contains("Booked 1 change and 1 delivery.")
  expect fresh.app.play().roles == director.app.play().roles
}

test "b books the changes first, and a delivery only if the helper can get to it" {
  (maid_enters, bobs_side, notice, delivery) = each<(Seconds, Side, Str, Help?)>(
    (280, :right, "Booked 1 change and 0 deliveries. No helper is free for 1 more.", none),
    (280, :left, "Booked 1 change and 1 delivery.", booking("Pat", :left, 280)),
    (281, :left, "Booked 1 change and 0 deliveries.", none),
  )

  play = with_bob(queen_and_maid((390, :right), (maid_enters, :left)), 260, bobs_side)
  var director = Director.new(play)
  expect notice_on(director.press("3b")) == notice and director.delivery() == delivery
  expect first_scene(director.app.play(), "Cook").help?.start == 260
}

test "the example needs one delivery and three fetches" {
  var director = Director.new(hamlet())
  expect director.press("3b").contains("Booked 4 changes and 1 delivery.")
  expect director.app.sheets.value.size == 12

  wardrobe = director.plot("wardrobe.txt")
  expect wardrobe.contains("\nDRAFT") and wardrobe.contains("""
    Deliveries and fetches
       30:00  Walt fetches Claudius's costume: left wing at 30:25, right wing at 30:50
       40:00  Cleo fetches Rosencrantz's costume: left wing at 40:25, right wing at 40:50
     1:03:30  Cleo fetches Rosencrantz's costume: right wing at 1:03:55, left wing at 1:04:20
     1:03:45  Pat delivers Guildenstern's costume: right wing at 1:03:45, left wing at 1:04:10

    Not cast
              Fortinbras
              Captain
              Sexton
              Osric
    """)

  for (actor, change) in [
    ("walt", "30:50  Change Ghost to Claudius, right wing, alone (2:00)\n          3:10 to spare"),
    ("cleo", "40:50  Change Voltemand to Rosencrantz, right wing, alone (1:10)\n          1:00 to"),
    ("cleo", "Player Queen to Rosencrantz, left wing, alone (1:35)\n          0:05 to spare"),
  ] {
    expect director.plot("actor-{actor}.txt").contains(change)
  }
}
