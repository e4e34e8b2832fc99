// Why a booking that suits a listed chore is one that the rules allow, and the other way around.
part of bookings

proof fn fitting_booking_is_accepted(before: Play, now: Play, chore: Chore, help: Help) {
  require chore.is_in(before), rules.booking(before, chore.id()) == help
  require now.crossing == before.crossing, has_some_of(before, now)
  claim if rules.still_fits(before, chore.id()) and chore.gap.exit.time <= chore.gap.enter.time {
    chore.can_use_help(now)
      and chore.is_suited_by(now, help)
      and rules.is_clear(before, chore.id(), help)
  }
}

proof fn fitting_booking_is_listed(play: Play, listed: [Chore], id: ChoreId) {
  require chores.leaves_none_out(play, listed), every chore in listed { chore.is_in(play) }
  require rules.still_fits(play, id)
  claim any chore in listed {
    chore.id() == id and chore.gap.exit.time <= chore.gap.enter.time
  }

  prove any chore in listed {
    chore.gap.to == id.place
      and chore.gap.exit.time <= chore.gap.enter.time
      and chores.has_all_of(listed, chore.gap)
  }
}

proof fn booked_in_real_gaps(before: Play, after: Play, listed: [Chore]) {
  require rules.only_bookings_differ(before, after), are_booked_in(after, listed)
  require every chore in listed { chore.is_in(before) }
  claim rules.bookings_are_in_gaps(after)

  rules.same_room(before, after)
}

proof fn unneeded_delivery_can_go(play: Play, chore: Chore) {
  require chore.is_in(play), chore.kind is :delivery, not chore.is_needed(play)
  claim rules.can_do_without_delivery(play, chore.gap.to)
}
