// Follows the Queen's costume from wing to wing, by the keys that the director would press.
import ./director { Director, down }
import ./play { Help, Place, Play }
import ./samples { queen_and_maid, with_bob }

const maid = Place { role: 1, number: 0 }

fn Director.plot(self, file_name: Str) -> Text {
  sheets = @app.sheets.value
  sheets.first_where(sheet => sheet.file_name == file_name)?.text else panic("no {file_name}")
}

// Selects the row of the Changes screen that has this text, and returns the screen.
fn Director.select(edit self, text: Str) -> Text {
  rows = @press("3").lines()[3..].map(line => Text(line))
  @app.gap = rows.find_where(row => row.contains(text)) else panic("no row has {text}")
  @press("")
}

// Chooses the first helper for that row.
fn Director.choose_pat(edit self, text: Str) -> Text {
  _ = @select(text)
  @press("\r\r")
}

fn Director.approve_ann(edit self) -> Text {
  @app.lane = 0
  @press("2{down}a")
}

test "an actor crosses first if the costume lies in the other wing" {
  var director = Director.new(queen_and_maid((400, :left)))
  expect director.approve_ann().contains("Approved Ann's lane.")
  expect director.plot("actor-ann.txt").contains("""
        5:00  EXIT right
        5:00  Cross to stage left (0:20)
        5:20  Change Maid to Queen, left wing, alone (1:20)
              0:00 to spare
    """)
}

fn maid_after_bob(play: Play) -> Director {
  var director = Director.new(with_bob(play, 60, :right))
  _ = director.choose_pat("King to Cook")
  director
}

test "a helped change can be in either wing if the old costume is done with" {
  var director = maid_after_bob(queen_and_maid(none, (100, :right)))
  _ = director.choose_pat("Queen to Maid")
  expect director.app.play().at(maid).help
    == Help { helper: "Pat", side: :right, start: 80, end: 100 }
}

test "a costume that's put on again is taken off where the actor goes off" {
  var director = maid_after_bob(queen_and_maid((420, :right), (100, :right)))
  _ = director.select("Queen to Maid")
  expect director.press("\r").contains("Pat is busy")
}
