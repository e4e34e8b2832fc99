import ./bookings
import ./samples { first_scene, onstage, role, second_scene, two_changes }

// Pat is booked for both changes.
fn sample() -> Play {
  var play = two_changes(120, :left, 140)
  bookings.book_all(edit play)
  play
}

// Types over each field, and returns the sample as the form leaves it.
fn filled(subject: Subject, texts: [Str]) -> Play {
  var form = Form.new(sample(), subject)
  for index, text in texts { form.fields[index].text = text }
  :revision(play, _) = form.request(sample()) else panic("it isn't a shift's form")
  play.check()
  play
}

test "a form that's left as it opened changes nothing" {
  cook = Place { role: 1, number: 0 }
  item: Item = each(Item.role(1), Item.appearance(cook), Item.actor(1), Item.helper(0))
  expect filled(:item(item), []) == sample() and filled(:details, []) == sample()
}

test "a new role has its costume times, and a blank means that help is no quicker" {
  expect filled(:new_role, [" Bear ", "40", "0:15", "20", "5"]).roles[4] == role("Bear", none, [])
  expect filled(:new_role, ["Bear", "1:30", "", "0", " "]).roles[4].costume
    == Costume { on: Effort { alone: 90, helped: 90 }, off: Effort { alone: 0, helped: 0 } }
}

test "appearances can be typed in any order" {
  expect first_scene(filled(:new_appearance(1), ["0:10r", " 0:20 Left"]), "Cook")
    == onstage(10, :right, 20, :left)
  expect second_scene(filled(:new_appearance(1), ["1:00:00 SL", "61:00 R"]), "Cook")
    == onstage(3600, :left, 3660, :right)
}

fn refusal(subject: Subject, texts: [Str]) -> Text {
  _ = filled(subject, texts) catch e { return e.message }
  "accepted"
}

test "a mistake is refused, with the name of its field" {
  expect refusal(:new_appearance(1), [each("12 L", "12:30", "12:30 up", "L"), "20:00 L"])
    == "Enters: type a time and a side, such as 12:30 L."
  expect refusal(:new_appearance(1), ["9:00 L", "9:00 L"])
    == "Exits: it has to come after the entrance."
  expect refusal(:new_appearance(1), ["1:00 L", "2:01 L"])
    == "Cook enters again before the exit at 2:01 L."
  expect refusal(:new_role, ["Bear", "", "", "5", ""])
    == "Put on, alone: type a time, such as 45 or 1:30."
  expect refusal(:new_role, ["Bear", "5", "6", "5", ""])
    == "Put on, helped: it can't take longer than it does alone."
  expect refusal(:new_role, ["Bear", "5", "", "5", "0"])
    == "Take off, helped: it takes at least a second."
  expect refusal(:item(:actor(0)), ["Bob"]) == "There's already someone called Bob."
}

test "roles and bookings follow a person's new name" {
  expect filled(:item(:actor(0)), ["Anna"]).roles.map(part => part.actor else "").join(" ")
    == "Anna Anna Bob Bob"
  expect first_scene(filled(:item(:helper(0)), ["Patsy"]), "Queen").help?.helper == "Patsy"
}

test "removing an actor uncasts their roles, and removing a helper frees their changes" {
  var play = sample()
  edits.remove(edit play, :actor(0))
  expect play.roles.map(part => part.actor else "-").join(" ") == "- - Bob Bob"
  expect bookings.count(play) == 1

  edits.remove(edit play, :helper(0))
  expect bookings.count(play) == 0 and play.helpers == ["Sam"]
}
