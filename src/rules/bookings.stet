// What a booking has to be, and what making one may do to the others.
part of rules

// Each booking is for a change or a delivery that an actor really has, at a time and in a wing that
// suit it.
pub spec fn bookings_suit_their_jobs(play: Play) -> Bool {
  every id: ChoreId {
    if booking(play, id) is some(help) { suits_its_job(play, id, help) }
  }
}

// Each booking names one of the play's helpers.
pub spec fn helpers_are_in_the_company(play: Play) -> Bool {
  every id: ChoreId {
    if booking(play, id) is some(help) { play.helpers.has(help.helper) }
  }
}

// Choosing a helper for the `wanted` job may give it to that helper, and move their other bookings.
// No other job gains or loses a helper, and no other helper's booking moves.
pub spec fn only_moves_aside(before: Play, after: Play, wanted: ChoreId, helper: Str) -> Bool {
  every id: ChoreId {
    booking(after, id) == booking(before, id)
      or (helper_at(after, id) == helper and (id == wanted or helper_at(before, id) == helper))
  }
}

// The same, for one booking. In a lane with a tie, this doesn't say that it follows the costumes.
pub spec fn suits_its_job(play: Play, id: ChoreId, help: Help) -> Bool {
  opaque
  any a: Place {
    is_real_gap(play, a, id.place)
      and is_timely(play, a, id, help)
      and (follows_the_costumes(play, a, id, help) or not is_traceable(play, id.place))
  }
}

// The booking is as long as its job takes, and the actor doesn't have to wait for it.
pub spec fn is_timely(play: Play, a: Place, id: ChoreId, help: Help) -> Bool {
  if id.kind is :change {
    suits_the_change(play, a, id.place, help)
  } else {
    is_a_trip(play, a, id.place, help)
  }
}

// A helper makes the change from `a` to `b` quicker, and this booking is just as long as it takes.
// It's where the actor goes off or comes on, and they can get to it and from it in time.
pub spec fn suits_the_change(play: Play, a: Place, b: Place, help: Help) -> Bool {
  if not (exists(play, a) and exists(play, b)) { return false }

  (exit, enter) = (scene(play, a).exit, scene(play, b).enter)
  (off, on) = (play.roles[a.role].costume.off, play.roles[b.role].costume.on)
  a.role != b.role
    and off.helped + on.helped < off.alone + on.alone
    and help.end - help.start == off.helped + on.helped
    and (help.side == exit.side or help.side == enter.side)
    and exit.time + walk(play, exit.side, help.side) <= help.start
    and help.end + walk(play, help.side, enter.side) <= enter.time
}

// A change is booked in a wing where it may be made, and a delivery is of a costume that's waiting
// in the wrong one.
pub spec fn follows_the_costumes(play: Play, a: Place, id: ChoreId, help: Help) -> Bool {
  opaque
  if id.kind is :change {
    help.side == wing(play, a, id.place) or allows_either_wing(play, a, id.place)
  } else {
    any since: Int { is_astray(play, a, id.place, since) and since <= help.start }
  }
}
