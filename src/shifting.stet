// Shifting the later cues, and saying what moved.
part of app

// If the shift is refused, this fails and nothing changes.
fn App.shift(edit self, shift: Shift) {
  cues = shift.count_cues(@play())
  if cues == 0 or shift.amount == 0 { return @say("Nothing moved.") }

  before = copy @plan
  @advance(@plan.value.shifted(shift))

  carried = shift.count_bookings(before.play, @play())
  @say("{wording.shifted(cues, carried, shift.amount)} {@notice}")
  @moved = bookings.moved(before.play, @play())
    .filter(id => not shift.took_along(before.play, @play(), id))
}
