import ./bookings
import ./samples { Few, Part, booking, generated_play, onstage, queen_and_maid, role, second_scene }

// Pat delivers at 3:00, and dresses Ann at 5:00. A Herald who isn't cast is on from 2:00 to 2:30.
fn sample() -> Play {
  var play = queen_and_maid((330, :right))
  bookings.book_all(edit play)
  play.roles.push(role("Herald", none, [onstage(120, :left, 150, :left)]))
  play
}

fn cue_times(play: Play) -> List<Int> {
  play.roles
    .flat_map(part => part.appearances)
    .flat_map(scene => [Int(scene.enter.time), Int(scene.exit.time)])
}

fn refusal(from: Seconds, amount: Offset) -> Text {
  _ = Shift { from, amount }.applied_to(sample()) catch e { return e.message }
  "accepted"
}

test "the cues from that time on move, in every role, and the bookings go along" {
  play = Shift { from: 135, amount: 60 }.applied_to(sample())
  expect cue_times(play) == [0, 60, 390, 660, 240, 360, 120, 210]

  queen = second_scene(play, "Queen")
  expect queen.delivery == booking("Pat", :left, 240)
  expect queen.help == booking("Pat", :right, 360)
}

test "a booking goes by its start, and stays whole" {
  (from, start) = each((180, 225), (181, 180))
  play = Shift { from, amount: 45 }.applied_to(sample())
  expect second_scene(play, "Queen").delivery == booking("Pat", :left, start)
}

test "a refusal names the cue that's in the way" {
  expect refusal(0, -1) == "Queen's entrance at 0:00 would come before 0:00."
  expect refusal(600, 359_400) == "Queen's exit at 10:00 would come at 100 hours or later."
  expect refusal(300, -120) == "Maid's exit at 5:00 would land on its entrance at 3:00."
  expect refusal(180, each(-31, -200))
    == "Maid's entrance at 3:00 would go past Herald's exit at 2:30."
  expect [refusal(180, -30), refusal(600, 359_399), refusal(300, -119)].all(
    outcome => outcome == "accepted"
  )
}

test "a shift is refused just when it would disorder the cues, or take one out of the play" (
  parts: List<Part>,
  from: u8,
  amount: Few,
  is_earlier: Bool,
) {
  play = generated_play(parts, 0)
  shift = Shift { from: Int(from) % 140, amount: if is_earlier { -amount } else { amount } }
  before = cue_times(play)
  after = before.map(time => if time < shift.from { time } else { time + shift.amount })

  var is_allowed = after.all(time => time >= 0) and after.chunks(2).all(pair => pair[0] < pair[1])
  for i in 0..before.size {
    for j in 0..before.size {
      if before[i] < before[j] and after[i] > after[j] { is_allowed = false }
    }
  }

  if is_allowed {
    shifted = shift.applied_to(play)
    shifted.check()
    expect cue_times(shifted) == after
  } else {
    expect shift.applied_to(play) fails Refusal { .. }
  }
}
