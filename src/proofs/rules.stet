// What follows from the rules about costumes.
part of rules

// A change whose costume was left by just one other has its wing from that one, or from the exit.
pub proof fn wing_follows(play: Play, a: Place, b: Place, c: Place, d: Place) {
  require exists(play, a), lies_since(play, c, d, b)
  require every e: Place, f: Place {
    if lies_since(play, e, f, b) { e == c and f == d }
  }

  claim wing(play, a, b)
    == if crosses(play, a, b) { wing(play, c, d) } else { scene(play, a).exit.side }
}

// The two plays have the same changes, and the same costumes lying between them.
spec fn have_same_changes(p: Play, q: Play) -> Bool {
  (every a: Place, b: Place {
    is_change(p, a, b) == is_change(q, a, b) and crosses(p, a, b) == crosses(q, a, b)
  })
    and (every a: Place {
      entrance(p, a) == entrance(q, a) and exists(p, a) == exists(q, a)
    })
    and (every a: Place {
      if exists(p, a) and exists(q, a) { scene(p, a).exit == scene(q, a).exit }
    })
    and every c: Place, d: Place, b: Place { lies_since(p, c, d, b) == lies_since(q, c, d, b) }
}

proof fn same_changes(p: Play, q: Play) {
  require same_roles(p.roles, q.roles)
  claim have_same_changes(p, q)
}

proof fn same_wing(p: Play, q: Play, a: Place, b: Place) {
  require have_same_changes(p, q)
  decreases entrance(p, b)
  claim wing(p, a, b) == wing(q, a, b)

  prove every c: Place, d: Place {
    if entrance(p, d) < entrance(p, b) { wing(p, c, d) == wing(q, c, d) }
  } by {
    same_wing(p, q, c, d)
  }
}

proof fn same_strays(p: Play, q: Play) {
  require have_same_changes(p, q)
  claim every a: Place, b: Place, since: Int {
    is_astray(p, a, b, since) == is_astray(q, a, b, since)
  }

  claim every a: Place, id: ChoreId, help: Help {
    follows_the_costumes(p, a, id, help) == follows_the_costumes(q, a, id, help)
  }

  prove every a: Place, b: Place { wing(p, a, b) == wing(q, a, b) } by { same_wing(p, q, a, b) }
  prove every a: Place, b: Place { allows_either_wing(p, a, b) == allows_either_wing(q, a, b) }
}

// The two plays have the same readings of where their costumes may lie.
spec fn have_same_readings(p: Play, q: Play) -> Bool {
  (every c: Place, d: Place, b: Place { may_lie_since(p, c, d, b) == may_lie_since(q, c, d, b) })
    and every b: Place { must_be_off(p, b) == must_be_off(q, b) }
}

proof fn same_readings(p: Play, q: Play) {
  require p.roles == q.roles, have_same_changes(p, q)
  claim have_same_readings(p, q)

  prove every role: Size, time: Int { must_move(p, role, time) == must_move(q, role, time) }
}

proof fn same_sure_wing(p: Play, q: Play, a: Place, b: Place, side: Side) {
  require have_same_changes(p, q), have_same_readings(p, q)
  decreases entrance(p, b)
  claim must_be_in(p, a, b, side) == must_be_in(q, a, b, side)

  prove every c: Place, d: Place {
    if entrance(p, d) < entrance(p, b) { must_be_in(p, c, d, side) == must_be_in(q, c, d, side) }
  } by {
    same_sure_wing(p, q, c, d, side)
  }
}

proof fn same_doubts(p: Play, q: Play) {
  require p.roles == q.roles
  claim every a: Place, b: Place, side: Side {
    is_beyond_doubt(p, a, b, side) == is_beyond_doubt(q, a, b, side)
  }

  same_readings(p, q)
  prove every a: Place, b: Place, side: Side {
    must_be_in(p, a, b, side) == must_be_in(q, a, b, side)
  } by {
    same_sure_wing(p, q, a, b, side)
  }

  prove every a: Place, b: Place { is_put_on_again(p, a, b) == is_put_on_again(q, a, b) }
}

proof fn same_ties(p: Play, q: Play) {
  require same_roles(p.roles, q.roles)
  claim every b: Place { is_traceable(p, b) == is_traceable(q, b) }
}

proof fn same_gaps(p: Play, q: Play) {
  require same_entries(p, q)
  claim every a: Place, b: Place { is_real_gap(p, a, b) == is_real_gap(q, a, b) }
}

proof fn same_timing(p: Play, q: Play) {
  require same_entries(p, q)
  claim every a: Place, id: ChoreId, help: Help {
    is_timely(p, a, id, help) == is_timely(q, a, id, help)
  }
}

// Whether a booking lies in a gap doesn't depend on the other bookings, or on the approvals.
pub proof fn same_room(p: Play, q: Play) {
  require same_entries(p, q)
  claim every id: ChoreId, help: Help { suits_its_job(p, id, help) == suits_its_job(q, id, help) }

  same_strays(p, q)
  same_ties(p, q)
  same_gaps(p, q)
  same_timing(p, q)
}

pub proof fn approvals_change_no_fit(p: Play, q: Play) {
  require same_entries(p, q), p.roles == q.roles
  claim every id: ChoreId { still_fits(p, id) == still_fits(q, id) }
  claim every b: Place {
    can_do_without_delivery(p, b) == can_do_without_delivery(q, b)
  }

  same_strays(p, q)
  same_ties(p, q)
  same_gaps(p, q)
  same_timing(p, q)
  same_doubts(p, q)
  prove every id: ChoreId, help: Help { is_clear(p, id, help) == is_clear(q, id, help) }
  prove every b: Place { enters_alone(p, b) == enters_alone(q, b) }
}

pub proof fn approvals_change_no_lane(p: Play, q: Play, actor: Str) {
  require same_entries(p, q), p.roles == q.roles
  claim works(p, actor) == works(q, actor)

  same_changes(p, q)
  same_strays(p, q)
  prove never_meets(p, actor) == never_meets(q, actor)
  prove gaps_are_covered(p, actor) == gaps_are_covered(q, actor)
  prove every a: Place, b: Place, since: Int {
    is_delivered(p, a, b, since) == is_delivered(q, a, b, since)
      and can_fetch(p, a, b) == can_fetch(q, a, b)
  }
}

// With no ties, there's just one change to each entrance, and its bookings are for that one.
proof fn booked_for_its_change(play: Play, actor: Str, a: Place, id: ChoreId, help: Help) {
  require has_no_ties(play, actor), plays(play, actor, id.place), is_change(play, a, id.place)
  require suits_its_job(play, id, help)
  claim is_timely(play, a, id, help) and follows_the_costumes(play, a, id, help)
}

proof fn lies_in_one_place(
  play: Play,
  actor: Str,
  b: Place,
  c: Place,
  d: Place,
  e: Place,
  f: Place,
) {
  require has_no_ties(play, actor), plays(play, actor, b)
  require lies_since(play, c, d, b), lies_since(play, e, f, b)
  claim e == c and f == d and plays(play, actor, d)
}

proof fn costume_is_at_hand(play: Play, actor: Str, a: Place, b: Place, c: Place, d: Place) {
  require has_no_ties(play, actor),
    costumes_are_brought(play, actor),
    bookings_suit_their_jobs(play)
  require plays(play, actor, b), is_change(play, a, b), lies_since(play, c, d, b)
  claim is_at_hand(play, a, b, made_in(play, c, d), entrance(play, d))

  lies_in_one_place(play, actor, b, c, d, c, d)
  prove every e: Place, f: Place {
    if lies_since(play, e, f, b) { e == c and f == d }
  }

  wing_follows(play, a, b, c, d)

  // Neither change had the choice of wing.
  prove not allows_either_wing(play, c, d) and not allows_either_wing(play, a, b)
  if booking(play, ChoreId { place: d, kind: :change }) is some(help) {
    booked_for_its_change(play, actor, c, ChoreId { place: d, kind: :change }, help)
  }

  if booking(play, ChoreId { place: b, kind: :change }) is some(help) {
    booked_for_its_change(play, actor, a, ChoreId { place: b, kind: :change }, help)
  }

  if booking(play, ChoreId { place: b, kind: :delivery }) is none
      and wing(play, c, d) != wing(play, a, b) {
    prove is_astray(play, a, b, entrance(play, d))
  }
}

pub proof fn working_lane_has_its_costumes(play: Play, actor: Str) {
  require works(play, actor), bookings_suit_their_jobs(play)
  claim costumes_are_at_hand(play, actor)

  prove every a: Place, b: Place, c: Place, d: Place {
    if plays(play, actor, b) and is_change(play, a, b) and lies_since(play, c, d, b) {
      is_at_hand(play, a, b, made_in(play, c, d), entrance(play, d))
    }
  } by {
    costume_is_at_hand(play, actor, a, b, c, d)
  }
}

pub proof fn shift_of_nothing(play: Play, from: Int, amount: Int) {
  require amount == 0 or every place: Place {
    if exists(play, place) { scene(play, place).exit.time < from }
  }

  claim is_shifted(play, play, from, amount) and can_shift(play, from, amount)

  prove every role in 0..play.roles.size, number in 0..play.roles[role].appearances.size {
    exists(play, Place { role, number })
      and (amount == 0 or scene(play, Place { role, number }).exit.time < from)
  }
}

// The actor has no tie among the appearances that begin by this time.
pub spec fn has_no_ties_until(play: Play, actor: Str, time: Int) -> Bool {
  every a: Place, b: Place {
    if plays(play, actor, a) and plays(play, actor, b) and a != b {
      max(entrance(play, a), entrance(play, b)) > time
        or (scene(play, a).enter.time != scene(play, b).enter.time
          and scene(play, a).exit.time != scene(play, b).exit.time)
    }
  }
}

proof fn one_reading(play: Play, actor: Str, a: Place, b: Place) {
  require has_no_ties_until(play, actor, entrance(play, b)), is_offstage_between(play, actor, a, b)
  claim every e: Place, f: Place {
    if is_offstage_between(play, actor, e, f) and entrance(play, f) == entrance(play, b) {
      e == a and f == b
    }
  }

  claim if a.role != b.role {
    must_move(play, a.role, entrance(play, b)) and must_move(play, b.role, entrance(play, b))
  }
}

proof fn lies_as_it_may(play: Play, actor: Str, c: Place, d: Place, b: Place) {
  require has_no_ties_until(play, actor, entrance(play, b)), plays(play, actor, b)
  require may_lie_since(play, c, d, b)
  claim lies_since(play, c, d, b) and plays(play, actor, d)

  prove every e: Place, f: Place {
    if is_change(play, e, f) and entrance(play, d) < entrance(play, f) < entrance(play, b) {
      e.role != b.role and f.role != b.role
    }
  } by {
    if is_offstage_between(play, actor, e, f) { one_reading(play, actor, e, f) }
  }
}

proof fn lies_as_it_must(play: Play, actor: Str, c: Place, d: Place, b: Place) {
  require has_no_ties_until(play, actor, entrance(play, b)), plays(play, actor, b)
  require lies_since(play, c, d, b)
  claim must_be_off(play, b)
  claim every e: Place, f: Place {
    if lies_since(play, e, f, b) { e == c and f == d }
  }

  one_reading(play, actor, c, d)
}

// No other proof needs this. It shows that "beyond doubt" isn't so strict as to leave out a change
// for a tie that comes after it.
pub proof fn later_tie_leaves_no_doubt(play: Play, actor: Str, a: Place, b: Place) {
  require has_no_ties_until(play, actor, entrance(play, b))
  require plays(play, actor, b), is_change(play, a, b)
  decreases entrance(play, b)
  claim must_be_in(play, a, b, wing(play, a, b)) and is_beyond_doubt(play, a, b, wing(play, a, b))

  prove every c: Place, d: Place {
    if lies_since(play, c, d, b) { must_be_off(play, b) }
  } by {
    lies_as_it_must(play, actor, c, d, b)
  }

  prove every c: Place, d: Place {
    if may_lie_since(play, c, d, b) and crosses(play, a, b) {
      must_be_in(play, c, d, wing(play, a, b))
    }
  } by {
    lies_as_it_may(play, actor, c, d, b)
    later_tie_leaves_no_doubt(play, actor, c, d)
  }
}
