// Where each costume lies, and how it gets to the next change into it. The first two rules hold in
// every approved lane.
part of rules

// Each of the actor's costumes that lies in the wrong wing is delivered or fetched in time.
pub spec fn costumes_are_brought(play: Play, actor: Str) -> Bool {
  opaque
  every a: Place, b: Place, since: Int {
    if plays(play, actor, b) and is_change(play, a, b) and is_astray(play, a, b, since) {
      is_delivered(play, a, b, since) or can_fetch(play, a, b)
    }
  }
}

// Wherever a costume was really taken off, it's in the wing of the next change into it before that
// begins. A helper who carries it finds it there, once the actor is back onstage.
pub spec fn costumes_are_at_hand(play: Play, actor: Str) -> Bool {
  opaque
  every a: Place, b: Place, c: Place, d: Place {
    if plays(play, actor, b) and is_change(play, a, b) and lies_since(play, c, d, b) {
      is_at_hand(play, a, b, made_in(play, c, d), entrance(play, d))
    }
  }
}

// The costume that has been `lying` in that wing is delivered to the change from `a` to `b`. With
// no delivery, the change is made where it lies, or else the actor fetches it.
pub spec fn is_at_hand(play: Play, a: Place, b: Place, lying: Side, since: Int) -> Bool {
  if not (exists(play, a) and exists(play, b)) { return false }

  if scene(play, b).delivery is some(trip) {
    trip.side == lying
      and lying != made_in(play, a, b)
      and since <= trip.start
      and trip.start + play.crossing <= scene(play, a).exit.time
  } else {
    lying == made_in(play, a, b) or (not crosses(play, a, b) and can_fetch(play, a, b))
  }
}

// A delivery is booked for the change from `a` to `b`, and starts no sooner than `since`.
pub spec fn is_delivered(play: Play, a: Place, b: Place, since: Int) -> Bool {
  exists(play, b)
    and scene(play, b).delivery is some(help)
    and is_a_trip(play, a, b, help)
    and since <= help.start
}

// This booking takes one crossing, from the far wing, and is over when the actor goes off to
// change.
pub spec fn is_a_trip(play: Play, a: Place, b: Place, help: Help) -> Bool {
  exists(play, a)
    and exists(play, b)
    and a.role != b.role
    and not crosses(play, a, b)
    and help.side != scene(play, a).exit.side
    and help.end - help.start == play.crossing
    and help.end <= scene(play, a).exit.time
}

// The actor changes alone, and has time to cross and come back first.
pub spec fn can_fetch(play: Play, a: Place, b: Place) -> Bool {
  has_time_to_fetch(play, a, b) and scene(play, b).help is none
}

// There's time to cross, come back and change alone.
pub spec fn has_time_to_fetch(play: Play, a: Place, b: Place) -> Bool {
  if not (exists(play, a) and exists(play, b)) { return false }

  (off, on) = (play.roles[a.role].costume.off, play.roles[b.role].costume.on)
  scene(play, a).exit.time + 2 * play.crossing + off.alone + on.alone <= scene(play, b).enter.time
}

// The costume for the change from `a` to `b` has lain in the wrong wing since this entrance.
pub spec fn is_astray(play: Play, a: Place, b: Place, since: Int) -> Bool {
  any c: Place, d: Place {
    lies_since(play, c, d, b)
      and wing(play, c, d) != wing(play, a, b)
      and entrance(play, d) == since
  }
}

// Where a change is really made, which is its helper's wing if it has one.
pub spec fn made_in(play: Play, a: Place, b: Place) -> Side {
  if exists(play, b) and scene(play, b).help is some(help) { help.side } else { wing(play, a, b) }
}

// The wing of a change: where the new costume lies if the actor has to cross anyway, and otherwise
// where they go off.
pub spec fn wing(play: Play, a: Place, b: Place) -> Side {
  opaque

  decreases entrance(play, b)

  if not (crosses(play, a, b) and was_taken_off(play, b)) {
    return if exists(play, a) { scene(play, a).exit.side } else { :left }
  }

  lies_left = any c: Place, d: Place {
    entrance(play, d) < entrance(play, b)
      and lies_since(play, c, d, b)
      and wing(play, c, d) == :left
  }

  if lies_left { :left } else { :right }
}

// A helped change may be in either wing if that strands no costume.
pub spec fn allows_either_wing(play: Play, a: Place, b: Place) -> Bool {
  crosses(play, a, b) and not was_taken_off(play, b) and not is_put_on_again(play, a, b)
}

// The costume for `b` was taken off in the change from `c` to `d`, and has lain there since.
pub spec fn lies_since(play: Play, c: Place, d: Place, b: Place) -> Bool {
  opaque
  is_change(play, c, d)
    and c.role == b.role
    and entrance(play, d) < entrance(play, b)
    and every e: Place, f: Place {
      if is_change(play, e, f) and entrance(play, d) < entrance(play, f) < entrance(play, b) {
        e.role != b.role and f.role != b.role
      }
    }
}

// The costume for `b` lies where an earlier change left it.
pub spec fn was_taken_off(play: Play, b: Place) -> Bool {
  any c: Place, d: Place { lies_since(play, c, d, b) }
}

// The costume that's taken off between `a` and `b` is put on in a later change.
pub spec fn is_put_on_again(play: Play, a: Place, b: Place) -> Bool {
  any e: Place, f: Place {
    is_change(play, e, f) and f.role == a.role and entrance(play, b) < entrance(play, f)
  }
}
