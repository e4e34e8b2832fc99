// What becomes of the bookings after an edit.
part of bookings

// Brings the bookings into line after an edit. Those that still fit go first, so an edit in one
// lane never takes a helper from another. Next come those that an actor can't do without, and the
// rest get the room that's left. An approved actor whose delivery is dropped changes alone, if that
// leaves them time to fetch the costume.
pub fn rebook(edit play: Play) {
  claim rules.only_bookings_differ(old play, play)
  claim rules.helpers_are_apart(play)
  claim rules.bookings_are_in_gaps(play)
  claim rules.adds_no_booking(old play, play)
  claim rules.keeps_what_fits(old play, play)

  (before, listed) = (copy play, chores.in_play(play))
  release_all(edit play)

  var misfits = List<Chore>()
  for index, chore in listed {
    // The bookings come back one at a time, each as it was and for a chore that it suits.
    invariant are_booked_in(play, listed)
    invariant has_some_of(before, play) and rules.helpers_are_apart(play)
    invariant every done in listed[..index] {
      if rules.still_fits(before, done.id()) and done.gap.exit.time <= done.gap.enter.time {
        rules.booking(play, done.id()) is not none
      }
    }

    invariant every each in misfits { is_misfit(before, listed, each) }

    help = before.booking(chore.id()) else continue

    // A booking that still fits passes all of the tests below.
    proof fitting_booking_is_accepted(before, play, chore, help)
    if not chore.can_use_help(play) { continue }
    if chore.is_suited_by(play, help) and is_clear(before, chore.id(), help) {
      play.set_booking(chore.id(), help)
    } else {
      misfits.push(chore)
    }
  }

  prove every id: ChoreId {
    if rules.still_fits(before, id) { rules.booking(play, id) is not none }
  } by {
    fitting_booking_is_listed(before, listed, id)
  }

  refit_or_fetch(edit play, before, listed, misfits)
  proof booked_in_real_gaps(before, play, listed)
}

// Finds room for the misfits. A helper who's then taken off a change, so that its actor can fetch
// the costume, has more room, so the rest are placed afresh.
fn refit_or_fetch(edit play: Play, before: Play, listed: [Chore], take misfits: List<Chore>) {
  proved require every chore in listed { chore.is_in(before) }
  proved require can_refit(before, play, listed, misfits)
  claim is_rebooking(before, play, listed)

  loop {
    var refitted = copy play
    refit_all(edit refitted, before, listed, misfits)
    lost = lost_deliveries(refitted, before, listed)
    if lost.is_empty() {
      play = refitted
      return
    }

    for delivery in lost {
      proof unneeded_delivery_can_go(before, delivery)
      leave_to_fetch(edit play, before, listed, edit misfits, delivery.gap.to)
    }
  }
}

// Takes the helper off the change before this entrance, and gives up on its delivery.
fn leave_to_fetch(
  edit play: Play,
  before: Play,
  listed: [Chore],
  edit misfits: List<Chore>,
  place: Place,
) {
  proved require can_refit(before, play, listed, misfits)
  proved require rules.has_spare_delivery(before, place)
  proved require rules.booking(play, ChoreId { place, kind: :delivery }) is none
  claim can_refit(before, play, listed, misfits) and unbooks_nothing(play, old play)

  play.at(place).help = none
  misfits.retain(chore => chore.gap.to != place)
}

fn refit_all(edit play: Play, before: Play, listed: [Chore], misfits: [Chore]) {
  proved require can_refit(before, play, listed, misfits)
  claim is_rebooking(before, play, listed) and unbooks_nothing(old play, play)

  needed = misfits.filter(chore => not chore.could_be_done_alone(play))
  optional = misfits.filter(chore => chore.could_be_done_alone(play))
  refit(edit play, before, listed, needed)

  // A change that would cost an approval is put back only once its delivery has been.
  waiting = optional.filter(chore => would_cost_approval(play, chore))
  refit(edit play, before, listed, optional.filter(chore => not would_cost_approval(play, chore)))
  refit(edit play, before, listed, waiting.filter(chore => not would_cost_approval(play, chore)))
}

// Returns the dropped deliveries whose changes have to lose their helpers too. It leaves out one
// that has room once the helpers have been taken off the changes of the others.
fn lost_deliveries(play: Play, before: Play, listed: [Chore]) -> List<Chore> {
  claim every chore in result {
    listed.has(chore) and strands_its_change(play, before, chore)
  }

  var dropped = listed.filter(chore => strands_its_change(play, before, chore))
  dropped.sort_by(chore => (chore.can_use_help(play), chore.closes))

  var lost = List<Chore>(), trial = copy play
  for chore in dropped {
    help = before.booking(chore.id()) else panic("a dropped delivery had a booking")

    // The first has just been tried, and no room has been made since.
    if lost.is_empty()
        or not (chore.can_use_help(trial) and book_among(edit trial, listed, chore, help.helper)) {
      trial.set_booking(chores.change(chore.gap).id(), none)
      lost.push(chore)
    }
  }

  lost
}

// Whether this is a dropped delivery in an approved lane, whose actor could fetch the costume if
// the change had no helper.
fn strands_its_change(play: Play, before: Play, chore: Chore) -> Bool {
  chore.kind is :delivery
    and before.booking(chore.id()) is not none
    and play.booking(chore.id()) is none
    and play.at(chore.gap.to).help is not none
    and chore.could_be_done_alone(before)
    and chore.gap.actor(before).is_approved
}

// A helper for a change stops the actor from fetching its costume.
fn would_cost_approval(play: Play, chore: Chore) -> Bool {
  chore.kind is :change
    and fetches.made_in(play, chore.gap) is not none
    and chore.gap.actor(play).is_approved
}

// Gives these chores the helpers that they had before. Each keeps its time and wing if it can. The
// others are then moved, or else dropped.
fn refit(edit play: Play, before: Play, listed: [Chore], misfits: [Chore]) {
  proved require can_refit(before, play, listed, misfits)
  claim is_rebooking(before, play, listed) and unbooks_nothing(old play, play)

  var displaced = List<(Chore, Text)>()
  for chore in misfits {
    invariant is_rebooking(before, play, listed) and unbooks_nothing(old play, play)
    invariant every (each, helper) in displaced {
      misfits.has(each) and rules.helper_at(before, each.id()) == helper
    }

    help = before.booking(chore.id()) else panic("a misfit had a booking")
    if not reserve(edit play, chore, help) { displaced.push((chore, help.helper)) }
  }

  for (chore, helper) in displaced {
    // This moves only the bookings of a helper who had one that didn't fit, and unbooks nobody.
    invariant is_rebooking(before, play, listed) and unbooks_nothing(old play, play)

    _ = book_among(edit play, listed, chore, helper)
  }
}

fn release_all(edit play: Play) {
  claim rules.only_bookings_differ(old play, play)
  claim every role in play.roles {
    role.appearances.all(appearance => appearance.help is none and appearance.delivery is none)
  }

  for edit role in play.roles { role.release_helpers() }
}
