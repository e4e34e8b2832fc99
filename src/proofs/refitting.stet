// What holds while the bookings are refitted, and why a booking that suits a listed chore is one
// that the rules allow, and the other way around.
part of bookings

// The chore had a booking that no longer fits.
spec fn is_misfit(before: Play, listed: [Chore], chore: Chore) -> Bool {
  listed.has(chore)
    and rules.booking(before, chore.id()) is not none
    and not rules.still_fits(before, chore.id())
}

// What holds from the time that the bookings which still fit are back.
spec fn is_refitting(before: Play, now: Play, listed: [Chore]) -> Bool {
  rules.only_bookings_differ(before, now)
    and rules.helpers_are_apart(now)
    and are_booked_in(now, listed)
    and rules.adds_no_booking(before, now)
    and rules.keeps_what_fits(before, now)
}

// None of these misfits is a delivery whose change has already lost its helper for want of it.
spec fn can_refit(before: Play, now: Play, listed: [Chore], misfits: [Chore]) -> Bool {
  is_refitting(before, now, listed) and every chore in misfits {
    change = ChoreId { place: chore.gap.to, kind: :change }
    is_misfit(before, listed, chore)
      and (rules.booking(now, change) is not none or not rules.still_fits(before, change))
  }
}

// The delivery is unbooked, and the rules let its change's helper go with it.
spec fn can_give_up(before: Play, now: Play, delivery: Chore) -> Bool {
  rules.is_approved_with_optional_delivery(before, delivery.gap.to)
    and rules.booking(now, ChoreId { place: delivery.gap.to, kind: :delivery }) is none
}

spec fn unbooks_nothing(earlier: Play, now: Play) -> Bool {
  every id: ChoreId {
    rules.booking(earlier, id) is none or rules.booking(now, id) is not none
  }
}

// `now` has some of the bookings of `before`, and no others.
spec fn has_some_of(before: Play, now: Play) -> Bool {
  every id: ChoreId {
    rules.booking(now, id) is none or rules.booking(now, id) == rules.booking(before, id)
  }
}

proof fn fitting_booking_is_accepted(before: Play, now: Play, chore: Chore, help: Help) {
  require chore.is_in(before), rules.booking(before, chore.id()) == help
  require now.crossing == before.crossing, has_some_of(before, now)
  claim if rules.still_fits(before, chore.id()) and chore.gap.exit.time <= chore.gap.enter.time {
    chore.can_use_help(now)
      and chore.is_suited_by(now, help)
      and rules.is_clear(before, chore.id(), help)
  }
}

proof fn fitting_booking_is_listed(play: Play, listed: [Chore], id: ChoreId) {
  require chores.leaves_none_out(play, listed), every chore in listed { chore.is_in(play) }
  require rules.still_fits(play, id)
  claim any chore in listed {
    chore.id() == id and chore.gap.exit.time <= chore.gap.enter.time
  }

  prove any chore in listed {
    chore.gap.to == id.place
      and chore.gap.exit.time <= chore.gap.enter.time
      and chores.has_all_of(listed, chore.gap)
  }
}

proof fn booked_for_real_jobs(before: Play, after: Play, listed: [Chore]) {
  require rules.only_bookings_differ(before, after), are_booked_in(after, listed)
  require every chore in listed { chore.is_in(before) }
  claim rules.bookings_suit_their_jobs(after)

  rules.same_room(before, after)
}

proof fn unneeded_delivery_can_go(play: Play, chore: Chore) {
  require chore.is_in(play), chore.kind is :delivery, chore.could_be_done_alone(play)
  claim rules.can_do_without_delivery(play, chore.gap.to)
}
