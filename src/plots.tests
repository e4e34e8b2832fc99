import ./bookings
import ./samples { first_scene, onstage, play_of, role, two_changes }

// Returns a sheet without its last two lines, which have the warning and the edition.
fn body(sheet: Sheet) -> Str { sheet.text.cut_text("\n\n{warning}\n{signature}").0 }

// Pat dresses Ann on the left. Bob crosses to be dressed there next.
fn busy_plan() -> Plan {
  var play = two_changes(120, :right, 155)
  first_scene(edit play, "Queen").enter.side = :left
  play.roles.push(role("Bear", "Ann", [
    onstage(400, :right, 410, :right),
    onstage(450, :left, 460, :left),
  ]))
  play.roles.push(role("Ghost", "Bob", [onstage(350, :right, 360, :right)]))
  play.roles.push(role("Page", "Bob", [onstage(380, :right, 390, :right)]))
  play.actors[0].is_approved = true
  bookings.book_all(edit play)
  Plan.new(play)
}

test "an actor's plot has every entrance, exit, change and crossing" {
  expect body(sheets(busy_plan())[0]) == """
    The Test
    Backstage plot for Ann
    APPROVED

    Start as King
    Cook's costume is preset in the left wing
    Bear's costume is preset in the left wing

        0:00  ENTER left as King
        1:40  EXIT left
        1:40  Change King to Cook, left wing, with Pat (0:20)
              0:00 to spare

        2:00  ENTER left as Cook
        5:00  EXIT left
        5:00  Change Cook to Bear, left wing, alone (1:00)
        6:00  Cross to stage right (0:30)
              0:10 to spare

        6:40  ENTER right as Bear
        6:50  EXIT right
        6:50  Cross to stage left (0:30)
              0:10 to spare

        7:30  ENTER left as Bear
        7:40  EXIT left
    """
}

test "an actor crosses before or after a change, to meet the helper" {
  text = sheets(busy_plan())[1].text
  expect text.contains("""
        1:40  Cross to stage left (0:30)
        2:10  Change Maid to Queen, left wing, with Pat (0:20)
              0:05 to spare
    """)
  expect text.contains("""
        5:00  Change Queen to Ghost, left wing, with Pat (0:20)
        5:20  Cross to stage right (0:30)
              0:00 to spare
    """)
}

test "a helper's plot has the same times, and the helper's own crossings" {
  expect body(sheets(busy_plan())[2]) == """
    The Test
    Backstage plot for Pat
    DRAFT: not approved

        1:40  DRESS Ann, left wing: King to Cook
        2:00  Done. Ann enters left at 2:00

        2:10  DRESS Bob, left wing: Maid to Queen
        2:30  Done. Bob enters left at 2:35
              This lane isn't approved yet.

        5:00  DRESS Bob, left wing: Queen to Ghost
        5:20  Done. Bob enters right at 5:50
              This lane isn't approved yet.
        5:20  Cross to stage right (0:30)

        6:00  DRESS Bob, right wing: Ghost to Page
        6:20  Done. Bob enters right at 6:20
              This lane isn't approved yet.
    """
}

table problem_at(enter: Int) -> Str {
  90   => "King and Cook, onstage together for 0:10"
  110  => "King to Cook, 0:10 short even with help"
  else => "King to Cook, 0:30 short, needs a helper"
}

test "a lane that doesn't work is a draft that names its problem" {
  enter = each(90, 110, 130)
  var play = two_changes(enter, :left, 200)
  play.actors[0].is_approved = true
  text = sheets(Plan.new(play))[0].text
  expect text.contains("DRAFT") and not text.contains("APPROVED")
  expect text.contains("PROBLEM: {problem_at(enter)}\n")
}

test "a costume that's only worn in a meeting has no preset" {
  text = sheets(Plan.new(two_changes(90, :left, 200)))[0].text
  expect text.contains(
    "Start as King\nCook's costume has no preset, as there's no change into it\n"
  )
}

test "everyone gets a file of their own, whatever they're called" {
  names: List<Text> = ["Ann B.", "ann-b", "Ann B 2", "../Zoë", "?", "!"]
  play = Play { actors: names.map(name => Actor { name }), helpers: ["Ann/B"] }
  expect sheets(Plan.new(play)).map(sheet => sheet.file_name).join(" ")
    == "actor-ann-b.txt actor-ann-b-2.txt actor-ann-b-2-2.txt actor-zoë.txt actor-.txt actor--2.txt helper-ann-b.txt wardrobe.txt"
}

test "a plot's file keeps the vowel signs of a name" {
  names: List<Text> = ["राम", "रीमा", "สมศักดิ์"]
  expect sheets(Plan.new(Play { actors: names.map(name => Actor { name }) }))
      .map(sheet => sheet.file_name)
    == names.map(name => "actor-{name}.txt") + ["wardrobe.txt"]
}

// Returns the first character from this code on whose Unicode category starts with `kind`.
fn next_char(code: u16, kind: Str) -> Char {
  var at = u32(code)
  loop {
    if Char.of(at) is some(char) and unicode.category(char).label.starts_with(kind) { return char }
    at += 1
  }
}

test "a name in any script can be read from its file's, without its decoration" (
  letters: [(u16, u16?); 4],
  digit: u16,
) {
  var word = ""
  for (letter, mark) in letters {
    word.push_char(next_char(letter, "L"))
    if mark is some(code) { word.push_char(next_char(code, "M")) }
  }

  number = next_char(digit, "Nd")
  sheet = sheets(Plan.new(Play { helpers: ["{word} ❤️ /{number}"] }))[0]
  expect unicode.name_key(sheet.file_name) == unicode.name_key("helper-{word}-{number}.txt")
}

test "a set of plots shares one edition, which changes when any of them does" {
  editions = (sheets(busy_plan()) + sheets(Plan.new(play_of([])))).map(
    sheet => Text(sheet.text.cut_last(',').0.last_bytes(8))
  )
  expect editions.chunks_by(edition => edition).map(run => run.size) == [5, 5]
}
