// Shifting the later cues, and saying what moved.
part of app

// Returns what to tell the director. If the shift is refused, this fails and nothing changes.
fn App.shift(edit self, shift: Shift) -> Notice {
  claim succeeds == rules.can_shift((old self).plan.play, shift.from, shift.amount)
  claim if fails { identical(self, old self) }
  claim if succeeds {
    rules.is_shifted((old self).plan.play, @plan.play, shift.from, shift.amount)
  }

  claim if succeeds { rules.adds_no_booking((old self).plan.play, @plan.play) }

  // An approval is kept exactly when the lane works.
  claim if succeeds {
    every index, actor in @plan.play.actors {
      actor.is_approved
        == ((old self).plan.play.actors[index].is_approved and rules.works(@plan.play, actor.name))
    }
  }

  // It's one step to undo, or else it changes nothing.
  claim if succeeds {
    identical(@past, (old self).past + [(old self).plan]) or identical(self, old self)
  }

  cues = shift.count_cues(@play())
  if cues == 0 or shift.amount == 0 {
    proof rules.shift_of_nothing(@plan.play, shift.from, shift.amount)
    return Notice { sentences: ["Nothing moved."] }
  }

  before = copy @plan
  @advance(@plan.value.shifted(shift))

  carried = shift.count_bookings(before.play, @play())
  moved = bookings.moved(before.play, @play())
    .filter(id => not shift.took_along(before.play, @play(), id))
  notices.of_step(before.play, @play(), moved).led_by(notices.shifted(cues, carried, shift.amount))
}
