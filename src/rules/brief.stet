// The three rules of SPEC.md, and what it takes for a lane to be approved.
part of rules

// Two roles that are onstage together can never be approved for one actor. Of any two of the
// actor's appearances, one is over by the time that the other begins.
pub spec fn never_meets(play: Play, actor: Str) -> Bool {
  every a: Place, b: Place {
    if plays(play, actor, a) and plays(play, actor, b) and a != b {
      scene(play, a).exit.time <= scene(play, b).enter.time
        or scene(play, b).exit.time <= scene(play, a).enter.time
    }
  }
}

// Each gap must cover both the change and any walk to the other side.
pub spec fn gaps_are_covered(play: Play, actor: Str) -> Bool {
  every a: Place, b: Place {
    if is_next(play, actor, a, b) { has_time(play, a, b) }
  }
}

// A helper is never counted on for two jobs at once. Between any two, there's time to walk from
// one to the other.
pub spec fn helpers_are_apart(play: Play) -> Bool {
  every a: ChoreId, b: ChoreId {
    if a != b and booking(play, a) is some(first) and booking(play, b) is some(second) {
      first.helper != second.helper or are_apart(play, a.kind, first, b.kind, second)
    }
  }
}

// A lane can be approved exactly when it works: it keeps the first two of those rules, and has its
// costumes in time.
pub spec fn works(play: Play, actor: Str) -> Bool {
  never_meets(play, actor) and gaps_are_covered(play, actor) and costumes_are_brought(play, actor)
}

// The actor's next entrance after `a` is `b`.
pub spec fn is_next(play: Play, actor: Str, a: Place, b: Place) -> Bool {
  plays(play, actor, a)
    and plays(play, actor, b)
    and scene(play, a).enter.time < scene(play, b).enter.time
    and every other: Place {
      if plays(play, actor, other) {
        not scene(play, a).enter.time < scene(play, other).enter.time < scene(play, b).enter.time
      }
    }
}

// There's time to walk from `a` to `b` and to change, either alone or with the helper who's booked.
pub spec fn has_time(play: Play, a: Place, b: Place) -> Bool {
  require exists(play, a), exists(play, b)

  (exit, enter) = (scene(play, a).exit, scene(play, b).enter)
  (off, on) = (play.roles[a.role].costume.off, play.roles[b.role].costume.on)
  alone = if a.role == b.role { 0 } else { off.alone + on.alone }
  helped = if a.role == b.role { 0 } else { off.helped + on.helped }
  exit.time + alone + walk(play, exit.side, enter.side) <= enter.time
    or (scene(play, b).help is some(help)
      and exit.time + walk(play, exit.side, help.side) <= help.start
      and help.start + helped <= help.end
      and help.end + walk(play, help.side, enter.side) <= enter.time)
}

// One helper could do both of these, in one order or the other.
pub spec fn are_apart(play: Play, a_kind: Kind, a: Help, b_kind: Kind, b: Help) -> Bool {
  comes_before(play, a_kind, a, b) or comes_before(play, b_kind, b, a)
}

// The helper finishes `first`, and has time to get to `second`. A delivery ends on the other side.
pub spec fn comes_before(play: Play, kind: Kind, first: Help, second: Help) -> Bool {
  has_to_cross = (first.side == second.side) == (kind is :delivery)
  first.end + (if has_to_cross { play.crossing } else { 0 }) <= second.start
}
