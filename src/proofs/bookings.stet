// Why a booking that suits a listed chore is one that the rules allow, and the other way around.
part of bookings

proof fn fitting_booking_is_accepted(before: Play, now: Play, chore: Chore, help: Help) {
  require chore.is_in(before), rules.booking(before, chore.id()) == help
  require now.crossing == before.crossing, has_some_of(before, now)
  claim if rules.still_fits(before, chore.id()) and chore.gap.exit.time <= chore.gap.enter.time {
    chore.can_use_help(now)
      and chore.is_suited_by(now, help)
      and rules.is_clear(before, chore.id(), help)
  }

  spec gap = chore.gap
  if rules.still_fits(before, chore.id()) and gap.exit.time <= gap.enter.time {
    prove rules.is_a_gap(before, gap.from, gap.to)
    prove rules.is_timely(before, gap.from, chore.id(), help)
    prove gap.moves_costumes()
    if chore.kind is :delivery or gap.exit.side != gap.enter.side {
      prove gap.agrees_with(before)
        and rules.follows_the_costumes(before, gap.from, chore.id(), help)
    }
  }
}

proof fn fitting_booking_is_listed(play: Play, listed: [Chore], id: ChoreId) {
  require chores.leaves_none_out(play, listed), every chore in listed { chore.is_in(play) }
  require rules.still_fits(play, id)
  claim any chore in listed {
    chore.id() == id and chore.gap.exit.time <= chore.gap.enter.time
  }

  prove rules.enters_alone(play, id.place) and any a: Place { rules.is_a_gap(play, a, id.place) }
  prove any chore in listed {
    chore.gap.to == id.place
      and chore.gap.exit.time <= chore.gap.enter.time
      and chores.has_all_of(listed, chore.gap)
  }

  prove every chore in listed {
    if chore.gap.to == id.place
        and chore.gap.exit.time <= chore.gap.enter.time
        and id.kind is :delivery {
      chore.gap.stray_since is not none
    }
  } by {
    prove chore.is_in(play) and rules.is_a_gap(play, chore.gap.from, id.place)
    if rules.booking(play, id) is some(help) {
      prove rules.is_timely(play, chore.gap.from, id, help)
        and rules.follows_the_costumes(play, chore.gap.from, id, help)
      prove chore.gap.agrees_with(play)
    }
  }
}

proof fn suited_is_in_a_gap(before: Play, after: Play, chore: Chore, help: Help) {
  require chore.is_in(before), after.crossing == before.crossing, chore.is_suited_by(after, help)
  claim rules.is_in_a_gap(before, chore.id(), help)

  spec gap = chore.gap
  prove gap.moves_costumes() and rules.is_a_gap(before, gap.from, gap.to)
  prove rules.is_timely(before, gap.from, chore.id(), help)
  if rules.is_traceable(before, gap.to) {
    prove gap.agrees_with(before)
    prove rules.follows_the_costumes(before, gap.from, chore.id(), help)
  }
}

proof fn booked_in_real_gaps(before: Play, after: Play, listed: [Chore]) {
  require rules.only_bookings_differ(before, after), are_booked_in(after, listed)
  require every chore in listed { chore.is_in(before) }
  claim rules.bookings_are_in_gaps(after)

  rules.same_room(before, after)
  prove every chore in listed, help: Help {
    if chore.is_suited_by(after, help) { rules.is_in_a_gap(before, chore.id(), help) }
  } by {
    suited_is_in_a_gap(before, after, chore, help)
  }
}
