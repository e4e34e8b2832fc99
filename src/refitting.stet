// What becomes of the bookings after an edit or a shift, or when a play is opened.
//
// Those that still fit are kept, so an edit in one lane never takes a helper from another. The rest
// are misfits, and get the room that's left. One rule outranks both: an actor who `has_to_fetch` a
// costume gets no helper for that change.
part of bookings

pub fn refit(edit play: Play) {
  claim rules.only_bookings_differ(old play, play)
  claim rules.helpers_are_apart(play)
  claim rules.bookings_suit_their_jobs(play)
  claim rules.adds_no_booking(old play, play)
  claim rules.keeps_what_fits(old play, play)

  (before, listed) = (copy play, chores.in_play(play))
  misfits = keep_what_fits(edit play, before, listed)
  place_misfits(edit play, before, listed, misfits)
  proof booked_for_real_jobs(before, play, listed)
}

// Whether an approved lane now counts on its actor fetching this gap's costume: nobody delivers it,
// and there's time. A helper for the change would rule that out, and so cost the approval.
fn has_to_fetch(play: Play, gap: Gap) -> Bool {
  gap.stray_since is not none
    and play.at(gap.to).delivery is none
    and fetches.has_time(play, gap)
    and gap.actor(play).is_approved
}

// Leaves just the bookings that still fit. Returns the chores of the others, apart from those that
// have gone or that no helper could now do.
fn keep_what_fits(edit play: Play, before: Play, listed: [Chore]) -> List<Chore> {
  proved require play == before and chores.leaves_none_out(before, listed)
  proved require every chore in listed { chore.is_in(before) }
  claim can_refit(before, play, listed, result)

  release_all(edit play)

  var misfits = List<Chore>()
  for index, chore in listed {
    // The bookings come back one at a time, each as it was and for a chore that it suits.
    invariant are_booked_in(play, listed)
    invariant has_some_of(before, play) and rules.helpers_are_apart(play)
    invariant every done in listed[..index] {
      if rules.still_fits(before, done.id()) and done.gap.exit.time <= done.gap.enter.time {
        rules.booking(play, done.id()) is not none
      }
    }

    invariant every each in misfits { is_misfit(before, listed, each) }

    help = before.booking(chore.id()) else continue

    // A booking that still fits passes all of the tests below.
    proof fitting_booking_is_accepted(before, play, chore, help)
    if not chore.can_use_help(play) { continue }
    if chore.is_suited_by(play, help) and is_clear(before, chore.id(), help) {
      play.set_booking(chore.id(), help)
    } else {
      misfits.push(chore)
    }
  }

  prove every id: ChoreId {
    if rules.still_fits(before, id) { rules.booking(play, id) is not none }
  } by {
    fitting_booking_is_listed(before, listed, id)
  }

  misfits
}

fn release_all(edit play: Play) {
  claim rules.only_bookings_differ(old play, play)
  claim every role in play.roles {
    role.appearances.all(appearance => appearance.help is none and appearance.delivery is none)
  }

  for edit role in play.roles { role.release_helpers() }
}

// Places the misfits, on trial. If that drops a delivery and its actor has to fetch, the helper who
// was kept for the change comes off it. That makes room, so the trial starts over.
fn place_misfits(edit play: Play, before: Play, listed: [Chore], take misfits: List<Chore>) {
  proved require every chore in listed { chore.is_in(before) }
  proved require can_refit(before, play, listed, misfits)
  claim is_refitting(before, play, listed)
  claim terminates

  var at_stake = listed.filter(chore => is_at_stake(play, before, chore))
  prove every each in at_stake { can_give_up(before, play, each) } by {
    unneeded_delivery_can_go(before, each)
  }

  loop {
    // Each trial but the last gives up at least one of these for good.
    decreases at_stake.size
    invariant can_refit(before, play, listed, misfits)
    invariant every each in at_stake { can_give_up(before, play, each) }

    var trial = copy play
    place_by_need(edit trial, before, listed, misfits)
    dropped = at_stake.filter(delivery => has_to_fetch(trial, delivery.gap))
    if dropped.is_empty() {
      play = trial
      return
    }

    lost = choose_to_give_up(trial, before, listed, dropped)
    for delivery in lost {
      invariant can_refit(before, play, listed, misfits)
      invariant every each in lost { can_give_up(before, play, each) }

      play.at(delivery.gap.to).help = none
      misfits.retain(chore => chore.gap.to != delivery.gap.to)
    }

    prove at_stake.has(lost[0])
    at_stake.retain(delivery => not lost.has(delivery))
  }
}

// Whether this is a delivery that no longer fits, and that would take its change's helper with it.
fn is_at_stake(play: Play, before: Play, chore: Chore) -> Bool {
  chore.kind is :delivery
    and before.booking(chore.id()) is not none
    and play.at(chore.gap.to).help is not none
    and has_to_fetch(play, chore.gap)
}

// Returns the dropped deliveries that still have no room once the helpers are off the changes of
// those before them. The others will get another trial.
fn choose_to_give_up(
  take trial: Play,
  before: Play,
  listed: [Chore],
  dropped: [Chore],
) -> List<Chore> {
  claim every delivery in result { dropped.has(delivery) }
  claim result.is_empty() == dropped.is_empty()

  // Each should come after those that might make room for it. First are those with no time to
  // deliver in, which are lost whatever else is. Then come those that are due soonest, since a
  // change follows its delivery, and so the time that it frees is of use to one that's due later.
  in_order = dropped.sorted_by(delivery => (delivery.can_use_help(trial), delivery.closes))

  var lost = List<Chore>()
  for delivery in in_order {
    help = before.booking(delivery.id()) else panic("a dropped delivery had a booking")

    // The first has just been tried, and no room has been made since.
    has_room = not lost.is_empty()
      and delivery.can_use_help(trial)
      and book_among(edit trial, listed, delivery, help.helper)
    if not has_room {
      trial.at(delivery.gap.to).help = none
      lost.push(delivery)
    }
  }

  lost
}

// What an actor couldn't do alone goes first. A change whose actor has to fetch goes last, and only
// if its delivery has found room by then.
fn place_by_need(edit play: Play, before: Play, listed: [Chore], misfits: [Chore]) {
  proved require can_refit(before, play, listed, misfits)
  claim is_refitting(before, play, listed) and unbooks_nothing(old play, play)

  needed = misfits.filter(chore => not chore.could_be_done_alone(play))
  others = misfits.filter(chore => chore.could_be_done_alone(play))
  optional = others.filter(chore => not waits_for_delivery(play, chore))
  waiting = others.filter(chore => waits_for_delivery(play, chore))

  keep_move_or_drop(edit play, before, listed, needed)
  keep_move_or_drop(edit play, before, listed, optional)
  supplied = waiting.filter(chore => not waits_for_delivery(play, chore))
  keep_move_or_drop(edit play, before, listed, supplied)
}

fn waits_for_delivery(play: Play, chore: Chore) -> Bool {
  chore.kind is :change and has_to_fetch(play, chore.gap)
}

// Gives these chores the helpers that they had before. Each keeps its time and wing if it can. The
// others are then moved, or else dropped.
fn keep_move_or_drop(edit play: Play, before: Play, listed: [Chore], misfits: [Chore]) {
  proved require can_refit(before, play, listed, misfits)
  claim is_refitting(before, play, listed) and unbooks_nothing(old play, play)

  var displaced = List<(Chore, Text)>()
  for chore in misfits {
    invariant is_refitting(before, play, listed) and unbooks_nothing(old play, play)
    invariant every (each, helper) in displaced {
      misfits.has(each) and rules.helper_at(before, each.id()) == helper
    }

    help = before.booking(chore.id()) else panic("a misfit had a booking")
    if not reserve(edit play, chore, help) { displaced.push((chore, help.helper)) }
  }

  for (chore, helper) in displaced {
    // This moves only the bookings of a helper who had one that didn't fit, and unbooks nobody.
    invariant is_refitting(before, play, listed) and unbooks_nothing(old play, play)

    _ = book_among(edit play, listed, chore, helper)
  }
}
