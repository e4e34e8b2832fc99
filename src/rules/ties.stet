// In a lane with a tie, the actor comes on, or goes off, in two roles at the same second. Such a
// lane can't be approved, so these only limit what's promised of its bookings.
//
// A gap that begins or ends with a tie can be read as from any role that goes off then, to any that
// comes on. Each such choice is a reading.
part of rules

// No two of the actor's appearances begin at the same second, or end at the same second. That's so
// in any lane without a meeting. Otherwise there's no saying which costume a change is from or to.
pub spec fn has_no_ties(play: Play, actor: Str) -> Bool {
  opaque
  every a: Place, b: Place {
    if plays(play, actor, a) and plays(play, actor, b) and a != b {
      scene(play, a).enter.time != scene(play, b).enter.time
        and scene(play, a).exit.time != scene(play, b).exit.time
    }
  }
}

// The same, for whoever plays `b`.
pub spec fn is_traceable(play: Play, b: Place) -> Bool {
  exists(play, b) and play.roles[b.role].actor is some(actor) and has_no_ties(play, actor)
}

// No other appearance of the same actor begins at the same second.
pub spec fn enters_alone(play: Play, b: Place) -> Bool {
  exists(play, b) and every other: Place {
    if exists(play, other)
        and other != b
        and play.roles[other.role].actor == play.roles[b.role].actor {
      scene(play, other).enter.time != scene(play, b).enter.time
    }
  }
}

// On every reading, a helped change may be in this wing. It's the change's own, or else there's
// the choice of either.
pub spec fn is_beyond_doubt(play: Play, a: Place, b: Place, side: Side) -> Bool {
  opaque
  must_be_in(play, a, b, side)
    or (crosses(play, a, b) and not is_put_on_again(play, a, b) and every c: Place, d: Place {
      if may_lie_since(play, c, d, b) { must_be_in(play, c, d, side) }
    })
}

// On every reading, this is the wing of the change from `a` to `b`.
pub spec fn must_be_in(play: Play, a: Place, b: Place, side: Side) -> Bool {
  opaque

  decreases entrance(play, b)

  goes_off_there = exists(play, a) and scene(play, a).exit.side == side
  if not crosses(play, a, b) { return goes_off_there }

  (goes_off_there or must_be_off(play, b)) and every c: Place, d: Place {
    if entrance(play, d) < entrance(play, b) and may_lie_since(play, c, d, b) {
      must_be_in(play, c, d, side)
    }
  }
}

// On every reading, the costume for `b` has been taken off, and not put on since.
pub spec fn must_be_off(play: Play, b: Place) -> Bool {
  opaque
  any time: Int {
    must_move(play, b.role, time) and time < entrance(play, b) and every e: Place, f: Place {
      if is_change(play, e, f) and time <= entrance(play, f) < entrance(play, b) {
        f.role != b.role
      }
    }
  }
}

// On some reading, the costume for `b` has lain since the change from `c` to `d`.
pub spec fn may_lie_since(play: Play, c: Place, d: Place, b: Place) -> Bool {
  opaque
  is_change(play, c, d)
    and c.role == b.role
    and entrance(play, d) < entrance(play, b)
    and every time: Int {
      if entrance(play, d) < time < entrance(play, b) { not must_move(play, b.role, time) }
    }
}

// On every reading, the gap that ends at this time moves this role's costume.
pub spec fn must_move(play: Play, role: Size, time: Int) -> Bool {
  opaque
  role < play.roles.size
    and play.roles[role].actor is some(actor)
    and (any a: Place, b: Place {
      is_offstage_between(play, actor, a, b) and entrance(play, b) == time
    })
    and every a: Place, b: Place {
      if is_offstage_between(play, actor, a, b) and entrance(play, b) == time {
        a.role != b.role and (a.role == role or b.role == role)
      }
    }
}
