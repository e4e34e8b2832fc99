// The rules that a Plan is proved to keep. They're worded from the director's entries alone, and
// share no code with the lanes or the bookings.
import ./play { Actor, Appearance, ChoreId, Help, Kind, Place, Play, Role, Side }

pub spec fn exists(play: Play, place: Place) -> Bool {
  place.role < play.roles.size and place.number < play.roles[place.role].appearances.size
}

pub spec fn scene(play: Play, place: Place) -> Appearance {
  require exists(play, place)

  play.roles[place.role].appearances[place.number]
}

pub spec fn plays(play: Play, actor: Str, place: Place) -> Bool {
  exists(play, place) and play.roles[place.role].actor == actor
}

pub spec fn walk(play: Play, from: Side, to: Side) -> Int {
  if from == to { 0 } else { play.crossing }
}

// Of any two of the actor's appearances, one is over by the time that the other begins.
pub spec fn never_meets(play: Play, actor: Str) -> Bool {
  every a: Place, b: Place {
    if plays(play, actor, a) and plays(play, actor, b) and a != b {
      scene(play, a).exit.time <= scene(play, b).enter.time
        or scene(play, b).exit.time <= scene(play, a).enter.time
    }
  }
}

// The actor's next entrance after `a` is `b`.
pub spec fn is_next(play: Play, actor: Str, a: Place, b: Place) -> Bool {
  plays(play, actor, a)
    and plays(play, actor, b)
    and scene(play, a).enter.time < scene(play, b).enter.time
    and every other: Place {
      if plays(play, actor, other) {
        not scene(play, a).enter.time < scene(play, other).enter.time < scene(play, b).enter.time
      }
    }
}

// There's time to walk from `a` to `b` and to change, either alone or with the helper who's booked.
pub spec fn has_time(play: Play, a: Place, b: Place) -> Bool {
  require exists(play, a), exists(play, b)

  (exit, enter) = (scene(play, a).exit, scene(play, b).enter)
  (off, on) = (play.roles[a.role].costume.off, play.roles[b.role].costume.on)
  alone = if a.role == b.role { 0 } else { off.alone + on.alone }
  helped = if a.role == b.role { 0 } else { off.helped + on.helped }
  exit.time + alone + walk(play, exit.side, enter.side) <= enter.time
    or (scene(play, b).help is some(help)
      and exit.time + walk(play, exit.side, help.side) <= help.start
      and help.start + helped <= help.end
      and help.end + walk(play, help.side, enter.side) <= enter.time)
}

pub spec fn gaps_are_covered(play: Play, actor: Str) -> Bool {
  every a: Place, b: Place {
    if is_next(play, actor, a, b) { has_time(play, a, b) }
  }
}

// The helper finishes `first`, and has time to get to `second`. A delivery ends on the other side.
pub spec fn comes_before(play: Play, kind: Kind, first: Help, second: Help) -> Bool {
  has_to_cross = (first.side == second.side) == (kind is :delivery)
  first.end + (if has_to_cross { play.crossing } else { 0 }) <= second.start
}

pub spec fn are_apart(play: Play, a_kind: Kind, a: Help, b_kind: Kind, b: Help) -> Bool {
  comes_before(play, a_kind, a, b) or comes_before(play, b_kind, b, a)
}

// Between any two of a helper's jobs, there's time to walk from one to the other.
pub spec fn helpers_are_apart(play: Play) -> Bool {
  every a: ChoreId, b: ChoreId {
    if a != b and booking(play, a) is some(first) and booking(play, b) is some(second) {
      first.helper != second.helper or are_apart(play, a.kind, first, b.kind, second)
    }
  }
}

// The booking for the change or the delivery before an entrance, if there is one.
pub spec fn booking(play: Play, id: ChoreId) -> Help? {
  if not exists(play, id.place) { return none }
  if id.kind is :change { scene(play, id.place).help } else { scene(play, id.place).delivery }
}

// The actor goes off from `a`, and isn't onstage again until `b`.
pub spec fn is_gap(play: Play, actor: Str, a: Place, b: Place) -> Bool {
  plays(play, actor, a)
    and plays(play, actor, b)
    and scene(play, a).exit.time <= scene(play, b).enter.time
    and every other: Place {
      if plays(play, actor, other) {
        scene(play, other).exit.time <= scene(play, a).exit.time
          or scene(play, b).enter.time <= scene(play, other).enter.time
      }
    }
}

// The same, for whoever in the company plays `b`.
pub spec fn is_a_gap(play: Play, a: Place, b: Place) -> Bool {
  any actor in play.actors { is_gap(play, actor.name, a, b) }
}

// A helper makes the change from `a` to `b` quicker, and this booking is just as long as it takes.
// It's where the actor goes off or comes on, and they can get to it and from it in time.
pub spec fn suits(play: Play, a: Place, b: Place, help: Help) -> Bool {
  if not (exists(play, a) and exists(play, b)) { return false }

  (exit, enter) = (scene(play, a).exit, scene(play, b).enter)
  (off, on) = (play.roles[a.role].costume.off, play.roles[b.role].costume.on)
  a.role != b.role
    and off.helped + on.helped < off.alone + on.alone
    and help.end - help.start == off.helped + on.helped
    and (help.side == exit.side or help.side == enter.side)
    and exit.time + walk(play, exit.side, help.side) <= help.start
    and help.end + walk(play, help.side, enter.side) <= enter.time
}

pub spec fn is_in_a_gap(play: Play, id: ChoreId, help: Help) -> Bool {
  any a: Place {
    is_a_gap(play, a, id.place) and suits(play, a, id.place, help)
  }
}

pub spec fn bookings_are_in_gaps(play: Play) -> Bool {
  every id: ChoreId {
    if id.kind is :change and booking(play, id) is some(help) { is_in_a_gap(play, id, help) }
  }
}

pub spec fn helper_at(play: Play, id: ChoreId) -> Text? { booking(play, id)?.helper }

pub spec fn helpers_are_in_the_company(play: Play) -> Bool {
  every id: ChoreId {
    if booking(play, id) is some(help) { play.helpers.has(help.helper) }
  }
}

// Each change or delivery that has a helper afterward had the same one before.
pub spec fn adds_no_booking(before: Play, after: Play) -> Bool {
  every id: ChoreId {
    booking(after, id) is none or helper_at(after, id) == helper_at(before, id)
  }
}

// No other appearance of the same actor begins at the same second.
pub spec fn enters_alone(play: Play, b: Place) -> Bool {
  exists(play, b) and every other: Place {
    if exists(play, other)
        and other != b
        and play.roles[other.role].actor == play.roles[b.role].actor {
      scene(play, other).enter.time != scene(play, b).enter.time
    }
  }
}

// No other booking keeps this one's helper from being there.
pub spec fn is_clear(play: Play, id: ChoreId, help: Help) -> Bool {
  every other: ChoreId {
    if other != id and booking(play, other) is some(rival) {
      rival.helper != help.helper or are_apart(play, other.kind, rival, id.kind, help)
    }
  }
}

// There's nothing wrong with this booking. If two roles go off together just before its entrance,
// it has to suit a change from either.
pub spec fn still_fits(play: Play, id: ChoreId) -> Bool {
  booking(play, id) is some(help)
    and id.kind is :change
    and is_clear(play, id, help)
    and enters_alone(play, id.place)
    and (any a: Place { is_a_gap(play, a, id.place) })
    and every a: Place {
      if is_a_gap(play, a, id.place) { suits(play, a, id.place, help) }
    }
}

pub spec fn all_still_fit(play: Play, helper: Str) -> Bool {
  every id: ChoreId {
    if helper_at(play, id) == helper { still_fits(play, id) }
  }
}

// A booking that still fits keeps its helper. If all of that helper's do, it keeps its time too.
pub spec fn keeps_what_fits(before: Play, after: Play) -> Bool {
  every id: ChoreId {
    if still_fits(before, id) and booking(before, id) is some(help) {
      helper_at(after, id) == help.helper
        and (booking(after, id) == help or not all_still_fit(before, help.helper))
    }
  }
}

// The two are the same in everything but their bookings.
pub spec fn same_role(a: Role, b: Role) -> Bool {
  Role { ..a, appearances: b.appearances } == b
    and a.appearances.size == b.appearances.size
    and every number in 0..a.appearances.size {
      Appearance { ..a.appearances[number], help: none, delivery: none }
        == Appearance { ..b.appearances[number], help: none, delivery: none }
    }
}

pub spec fn same_roles(a: [Role], b: [Role]) -> Bool {
  a.size == b.size and every index in 0..a.size { same_role(a[index], b[index]) }
}

pub spec fn only_bookings_differ(a: Play, b: Play) -> Bool {
  Play { ..a, roles: b.roles } == b and same_roles(a.roles, b.roles)
}

// The two are the same in everything but their bookings and approvals.
pub spec fn same_entries(a: Play, b: Play) -> Bool {
  Play { ..a, actors: b.actors, roles: b.roles } == b
    and same_roles(a.roles, b.roles)
    and a.actors.size == b.actors.size
    and every index in 0..a.actors.size {
      Actor { ..a.actors[index], is_approved: b.actors[index].is_approved } == b.actors[index]
    }
}

// The actor was in the company before, and has the same roles, with the same times and costumes.
pub spec fn same_lane(before: Play, after: Play, actor: Str) -> Bool {
  before.actors.any(each => each.name == actor)
    and same_roles(
      before.roles.filter(role => role.actor == actor),
      after.roles.filter(role => role.actor == actor),
    )
}
