// Shifts the later cues, by the keys that the director would press.
import random
import ./director { Director, down, escape }
import ./drawn
import ./lanes
import ./plan { Plan }
import ./play { Help, Play }
import ./samples { booking, first_scene, onstage, play_of, queen_and_maid, role, second_scene }
import ./times { format }

// Pat is booked to deliver at 3:00 and to dress Ann at 5:00, and her lane is approved.
fn rehearsed() -> Play {
  var director = Director.new(queen_and_maid((330, :right)))
  expect director.press("3b2{down}a").contains("Approved Ann's lane.")
  director.app.play()
}

test "s opens its form on every screen, and is listed under ?" {
  var director = Director.new(rehearsed())
  screen = director.press("{each(1..=4)}s")
  expect screen.contains("Shift the later cues") and screen.contains("-1:30 for earlier")
  _ = director.press("4:00\r1:30{escape}")
  expect director.press("?").contains("s shifts every cue")
  expect director.app.play() == rehearsed()
}

test "a scene that runs long moves the later cues, and one u puts them back" {
  var director = Director.new(rehearsed())
  expect director.shift("4:00", each("1:30", "+1:30", " 01:30 "))
    == "3 cues and 1 booking moved 1:30 later."
  expect director.timings()
    == "Queen 0:00-1:00, Queen 7:00-11:30, Maid 3:00-6:30, change 6:30, delivery 3:00"
  expect director.approvals() == [true]

  shifted = copy director.app.play()
  _ = director.press("u")
  expect director.app.play() == rehearsed()
  _ = director.press("U")
  expect director.app.play() == shifted
}

test "a cue or a booking at just that time moves too" {
  (from, amount, notice, ending) = each(
    ("3:00", "+0:45", "4 cues and 2 bookings", "Maid 3:45-5:45, change 5:45, delivery 3:45"),
    ("3:01", "0:45", "3 cues and 1 booking", "Maid 3:00-5:45, change 5:45, delivery 3:00"),
  )

  var director = Director.new(rehearsed())
  expect director.shift(from, amount) == "{notice} moved 0:45 later."
  expect director.timings() == "Queen 0:00-1:00, Queen 6:15-10:45, {ending}"
}

test "a scene that runs short brings the later cues forward" {
  var director = Director.new(rehearsed())
  expect director.shift("5:00", "-1:00") == "3 cues and 1 booking moved 1:00 earlier."
  expect director.timings()
    == "Queen 0:00-1:00, Queen 4:30-9:00, Maid 3:00-4:00, change 4:00, delivery 3:00"
  expect director.approvals() == [true]
}

test "a shift that's refused keeps its form open, says why and changes nothing" {
  (from, amount, reason) = each<(Str, Str, Str)>(
    ("5:00", "-2:00", "Maid's exit at 5:00 would land on its entrance at 3:00."),
    ("0:00", "-0:01", "Queen's entrance at 0:00 would come before 0:00."),
    ("10:00", "99:50:00", "Queen's exit at 10:00 would come at 100 hours or later."),
    (each("4", "", "-4:00", "4:00 L"), "1:30", "From: type a time, such as 12:00."),
    ("4:00", each("90", "-90", "", "+-1:30", "++1:30", "100:00:00"), "By: type an amount"),
  )

  var director = Director.new(rehearsed())
  expect director.press("s{from}\r{amount}\r").contains(reason)
  expect director.app.form is not none and director.app.play() == rehearsed()
  _ = director.press(escape)
  expect director.press("u").contains("There's nothing to undo.")
}

test "the last cue can go to the last second" {
  var director = Director.new(rehearsed())
  expect director.shift("10:00", "99:49:59") == "1 cue and 0 bookings moved 99:49:59 later."
  expect director.timings().contains("Queen 5:30-99:59:59")
  expect director.press("{each(1..=4)}").contains("1/1 approved")
}

test "if nothing moves it says so, and there's nothing to undo" {
  (from, amount) = each(("10:01", "1:00"), ("10:01", "-11:00"), ("4:00", "0:00"), ("0:00", "-0:00"))
  var director = Director.new(rehearsed())
  expect director.shift(from, amount) == "Nothing moved." and director.app.form is none
  expect director.press("u").contains("There's nothing to undo.")

  _ = director.press("t!\r\r")
  expect director.shift(from, amount) == "Nothing moved."
  expect director.press("u").contains("Undone.") and director.app.play() == rehearsed()
  expect director.shift(from, amount) == "Nothing moved."
  expect director.press("U").contains("The Test!")
}

fn with_herald() -> Director {
  var play = rehearsed()
  play.roles.push(role("Herald", none, [onstage(120, :left, 150, :left)]))
  Director.new(play)
}

test "a role that isn't cast moves too, and can be in the way" {
  var later = with_herald(), earlier = with_herald()
  expect later.shift("2:15", "1:00") == "5 cues and 2 bookings moved 1:00 later."
  expect later.timings().contains("Herald 2:00-3:30")

  expect earlier.shift("3:00", "-0:30") == "4 cues and 2 bookings moved 0:30 earlier."
  expect earlier.timings().contains("Maid 2:30-4:30, Herald 2:00-2:30")

  screen = with_herald().press("s3:00\r-0:31\r")
  expect screen.contains("Maid's entrance at 3:00 would go past Herald's exit at")
  expect screen.contains("2:30.")
}

test "a shift that leaves a lane too little time costs its booking and its approval" {
  var director = Director.new(rehearsed(), (100, 24))
  expect director.shift("5:30", "-0:11")
    == "2 cues and 0 bookings moved 0:11 earlier. No longer approved: Ann. Dropped 1 booking."

  _ = director.press("u")
  expect director.app.play() == rehearsed()
}

test "a booking that can't go along all the way is named and not counted" {
  (amount, notice) = each(
    ("-0:10", "3 cues and 2 bookings moved 0:10 earlier."),
    ("-0:11", "3 cues and 1 booking moved 0:11 earlier. Ann's delivery moved."),
  )

  var play = rehearsed()
  second_scene(edit play, "Queen").delivery = booking("Pat", :left, 190)
  var director = Director.new(play)
  expect director.shift("3:05", amount) == notice
  expect director.timings().ends_with("delivery 3:00") and director.approvals() == [true]
}

test "a booking that would start before 0:00 gets a new time, and is in nobody's way" {
  var play = play_of([
    role("King", "Ann", [onstage(0, :left, 20, :left)]),
    role("Cook", "Ann", [onstage(120, :left, 300, :left)]),
    role("Maid", "Bob", [onstage(0, :left, 10, :left)]),
    role("Queen", "Bob", [onstage(150, :left, 300, :left)]),
  ])

  // After the shift, Ann can't do without Pat and Bob can.
  first_scene(edit play, "Cook").help = booking("Pat", :left, 40)
  first_scene(edit play, "Queen").help = booking("Pat", :left, 10)
  var director = Director.new(play)
  expect director.shift("0:40", "-0:41")
    == "4 cues and 0 bookings moved 0:41 earlier. Ann's change moved."
  expect director.timings().ends_with("change 0:30, change 0:10")
}

test "a booking that has to end up where it was is neither counted nor named" {
  var director = Director.new(queen_and_maid((370, :left)))
  _ = director.press("3b")
  expect director.shift("5:10", "-0:05") == "2 cues and 0 bookings moved 0:05 earlier."
  expect second_scene(director.app.play(), "Queen").help == booking("Pat", :left, 320)
}

test "a later shift takes every later booking along, and costs nothing" (seed: u64, amount: u8) {
  var rng = random.new(seed)
  for plan in drawn.plans(seed, 5) {
    (before, from) = (plan.play, rng.below(60))
    var director = Director.new(before, (160, 24))
    notice = director.shift(format(from), format(amount))
    after = director.app.play()
    expect notice == "Nothing moved." or notice.ends_with(" later.")
    expect after.actors == before.actors and after.booked() == before.booked()
    for id in before.booked() {
      was = before.booking(id) else panic("it's booked")
      delay = if was.start >= from { Int(amount) } else { 0 }
      expect after.booking(id) == Help { ..was, start: was.start + delay, end: was.end + delay }
    }
  }
}

fn check_earlier_shifts(seed: u64) {
  var rng = random.new(seed)
  for plan in drawn.plans(seed, 10) {
    (before, from, amount) = (plan.play, rng.below(60), rng.between(1, 6))
    var director = Director.new(before, (200, 24))
    notice = director.shift(format(from), "-{format(amount)}")
    after = copy director.app.play()
    if director.app.form is not none or notice == "Nothing moved." {
      expect after == before and director.app.past.is_empty()
      continue
    }

    var carried = 0, dropped = 0, moved = List<Text>()
    for id in before.booked() {
      was = before.booking(id) else panic("it's booked")
      now = after.booking(id) else {
        dropped += 1
        continue
      }

      is_carried = now.start == was.start - amount
      if is_carried { carried += 1 }
      just_went_along =
        is_carried and was.start >= from and now.side == was.side and now.end == was.end - amount
      if now != was and not just_went_along {
        moved.push(before.roles[id.place.role].actor else "")
      }
    }

    (counts, some(rest)) = notice.cut_text(" earlier.") else panic("it said {notice}")
    expect counts.contains(" and {carried} booking")
    expect if dropped == 0 {
      not rest.contains("Dropped")
    } else {
      rest.contains("Dropped {dropped} ")
    }

    sentences = rest.split_text(".")
    withdrawn = sentences.first_where(sentence => sentence.contains("No longer approved")) else ""
    named = sentences.first_where(sentence => sentence.contains(" moved")) else ""
    for index, actor in before.actors {
      works = lanes.works(after, actor.name)
      expect after.actors[index].is_approved == (actor.is_approved and works)
      expect withdrawn.contains(actor.name) == (actor.is_approved and not works)
      expect named.contains(actor.name) == moved.has(actor.name)
    }

    expect Plan.new(after).play == after
    _ = director.press("u")
    expect director.app.play() == before
  }
}

test "an earlier shift says all that it moved and cost, and one u undoes it" (seed: u64) {
  set_time_limit(120s)
  check_earlier_shifts(seed)
}

test "a booking that goes along but gets longer is both counted and named" {
  // In this seed's plays a shift makes two exits tie, and a change is then from the other role.
  check_earlier_shifts(16389)
}
