// The rules that a Plan is proved to keep. They're worded from the director's entries alone, and
// share no code with the lanes or the bookings.
part proofs/rules

import ./play { Actor, Appearance, ChoreId, Cue, Help, Kind, Place, Play, Role, Side }

pub spec fn exists(play: Play, place: Place) -> Bool {
  place.role < play.roles.size and place.number < play.roles[place.role].appearances.size
}

pub spec fn scene(play: Play, place: Place) -> Appearance {
  require exists(play, place)

  play.roles[place.role].appearances[place.number]
}

pub spec fn plays(play: Play, actor: Str, place: Place) -> Bool {
  exists(play, place) and play.roles[place.role].actor == actor
}

pub spec fn walk(play: Play, from: Side, to: Side) -> Int {
  if from == to { 0 } else { play.crossing }
}

// Of any two of the actor's appearances, one is over by the time that the other begins.
pub spec fn never_meets(play: Play, actor: Str) -> Bool {
  every a: Place, b: Place {
    if plays(play, actor, a) and plays(play, actor, b) and a != b {
      scene(play, a).exit.time <= scene(play, b).enter.time
        or scene(play, b).exit.time <= scene(play, a).enter.time
    }
  }
}

// The actor's next entrance after `a` is `b`.
pub spec fn is_next(play: Play, actor: Str, a: Place, b: Place) -> Bool {
  plays(play, actor, a)
    and plays(play, actor, b)
    and scene(play, a).enter.time < scene(play, b).enter.time
    and every other: Place {
      if plays(play, actor, other) {
        not scene(play, a).enter.time < scene(play, other).enter.time < scene(play, b).enter.time
      }
    }
}

// There's time to walk from `a` to `b` and to change, either alone or with the helper who's booked.
pub spec fn has_time(play: Play, a: Place, b: Place) -> Bool {
  require exists(play, a), exists(play, b)

  (exit, enter) = (scene(play, a).exit, scene(play, b).enter)
  (off, on) = (play.roles[a.role].costume.off, play.roles[b.role].costume.on)
  alone = if a.role == b.role { 0 } else { off.alone + on.alone }
  helped = if a.role == b.role { 0 } else { off.helped + on.helped }
  exit.time + alone + walk(play, exit.side, enter.side) <= enter.time
    or (scene(play, b).help is some(help)
      and exit.time + walk(play, exit.side, help.side) <= help.start
      and help.start + helped <= help.end
      and help.end + walk(play, help.side, enter.side) <= enter.time)
}

pub spec fn gaps_are_covered(play: Play, actor: Str) -> Bool {
  every a: Place, b: Place {
    if is_next(play, actor, a, b) { has_time(play, a, b) }
  }
}

// The helper finishes `first`, and has time to get to `second`. A delivery ends on the other side.
pub spec fn comes_before(play: Play, kind: Kind, first: Help, second: Help) -> Bool {
  has_to_cross = (first.side == second.side) == (kind is :delivery)
  first.end + (if has_to_cross { play.crossing } else { 0 }) <= second.start
}

pub spec fn are_apart(play: Play, a_kind: Kind, a: Help, b_kind: Kind, b: Help) -> Bool {
  comes_before(play, a_kind, a, b) or comes_before(play, b_kind, b, a)
}

// Between any two of a helper's jobs, there's time to walk from one to the other.
pub spec fn helpers_are_apart(play: Play) -> Bool {
  every a: ChoreId, b: ChoreId {
    if a != b and booking(play, a) is some(first) and booking(play, b) is some(second) {
      first.helper != second.helper or are_apart(play, a.kind, first, b.kind, second)
    }
  }
}

// The booking for the change or the delivery before an entrance, if there is one.
pub spec fn booking(play: Play, id: ChoreId) -> Help? {
  if not exists(play, id.place) { return none }
  if id.kind is :change { scene(play, id.place).help } else { scene(play, id.place).delivery }
}

// The actor goes off from `a`, and isn't onstage again until `b`.
pub spec fn is_offstage_between(play: Play, actor: Str, a: Place, b: Place) -> Bool {
  plays(play, actor, a)
    and plays(play, actor, b)
    and scene(play, a).exit.time <= scene(play, b).enter.time
    and every other: Place {
      if plays(play, actor, other) {
        scene(play, other).exit.time <= scene(play, a).exit.time
          or scene(play, b).enter.time <= scene(play, other).enter.time
      }
    }
}

// The same, for whoever in the company plays `b`.
pub spec fn is_real_gap(play: Play, a: Place, b: Place) -> Bool {
  any actor in play.actors { is_offstage_between(play, actor.name, a, b) }
}

// A helper makes the change from `a` to `b` quicker, and this booking is just as long as it takes.
// It's where the actor goes off or comes on, and they can get to it and from it in time.
pub spec fn suits_the_change(play: Play, a: Place, b: Place, help: Help) -> Bool {
  if not (exists(play, a) and exists(play, b)) { return false }

  (exit, enter) = (scene(play, a).exit, scene(play, b).enter)
  (off, on) = (play.roles[a.role].costume.off, play.roles[b.role].costume.on)
  a.role != b.role
    and off.helped + on.helped < off.alone + on.alone
    and help.end - help.start == off.helped + on.helped
    and (help.side == exit.side or help.side == enter.side)
    and exit.time + walk(play, exit.side, help.side) <= help.start
    and help.end + walk(play, help.side, enter.side) <= enter.time
}

// In the gap from `a` to `b`, the actor takes one costume off and puts another on.
pub spec fn is_change(play: Play, a: Place, b: Place) -> Bool {
  opaque
  exists(play, b)
    and play.roles[b.role].actor is some(actor)
    and is_offstage_between(play, actor, a, b)
    and a.role != b.role
}

pub spec fn entrance(play: Play, place: Place) -> Int {
  if exists(play, place) { scene(play, place).enter.time } else { 0 }
}

// The costume for `b` was taken off in the change from `c` to `d`, and has lain there since.
pub spec fn lies_since(play: Play, c: Place, d: Place, b: Place) -> Bool {
  opaque
  is_change(play, c, d)
    and c.role == b.role
    and entrance(play, d) < entrance(play, b)
    and every e: Place, f: Place {
      if is_change(play, e, f) and entrance(play, d) < entrance(play, f) < entrance(play, b) {
        e.role != b.role and f.role != b.role
      }
    }
}

pub spec fn was_taken_off(play: Play, b: Place) -> Bool {
  any c: Place, d: Place { lies_since(play, c, d, b) }
}

// The costume that's taken off between `a` and `b` is put on in a later change.
pub spec fn is_put_on_again(play: Play, a: Place, b: Place) -> Bool {
  any e: Place, f: Place {
    is_change(play, e, f) and f.role == a.role and entrance(play, b) < entrance(play, f)
  }
}

pub spec fn crosses(play: Play, a: Place, b: Place) -> Bool {
  exists(play, a) and exists(play, b) and scene(play, a).exit.side != scene(play, b).enter.side
}

// The wing of a change: where the new costume lies if the actor has to cross anyway, and otherwise
// where they go off.
pub spec fn wing(play: Play, a: Place, b: Place) -> Side {
  opaque

  decreases entrance(play, b)

  if not (crosses(play, a, b) and was_taken_off(play, b)) {
    return if exists(play, a) { scene(play, a).exit.side } else { :left }
  }

  lies_left = any c: Place, d: Place {
    entrance(play, d) < entrance(play, b)
      and lies_since(play, c, d, b)
      and wing(play, c, d) == :left
  }

  if lies_left { :left } else { :right }
}

// A helped change may be in either wing if that strands no costume.
pub spec fn allows_either_wing(play: Play, a: Place, b: Place) -> Bool {
  crosses(play, a, b) and not was_taken_off(play, b) and not is_put_on_again(play, a, b)
}

// The costume for the change from `a` to `b` has lain in the wrong wing since this entrance.
pub spec fn is_astray(play: Play, a: Place, b: Place, since: Int) -> Bool {
  any c: Place, d: Place {
    lies_since(play, c, d, b)
      and wing(play, c, d) != wing(play, a, b)
      and entrance(play, d) == since
  }
}

// No two of the actor's appearances begin at the same second, or end at the same second. That's so
// in any lane without a meeting. Otherwise there's no saying which costume a change is from or to.
pub spec fn has_no_ties(play: Play, actor: Str) -> Bool {
  opaque
  every a: Place, b: Place {
    if plays(play, actor, a) and plays(play, actor, b) and a != b {
      scene(play, a).enter.time != scene(play, b).enter.time
        and scene(play, a).exit.time != scene(play, b).exit.time
    }
  }
}

// The same, for whoever plays `b`.
pub spec fn is_traceable(play: Play, b: Place) -> Bool {
  exists(play, b) and play.roles[b.role].actor is some(actor) and has_no_ties(play, actor)
}

// A gap that begins or ends with a tie can be read as from any role that goes off then, to any that
// comes on. However it's read, the gap that ends at this time moves this role's costume.
pub spec fn must_move(play: Play, role: Size, time: Int) -> Bool {
  opaque
  role < play.roles.size
    and play.roles[role].actor is some(actor)
    and (any a: Place, b: Place {
      is_offstage_between(play, actor, a, b) and entrance(play, b) == time
    })
    and every a: Place, b: Place {
      if is_offstage_between(play, actor, a, b) and entrance(play, b) == time {
        a.role != b.role and (a.role == role or b.role == role)
      }
    }
}

// On some reading, the costume for `b` has lain since the change from `c` to `d`.
pub spec fn may_lie_since(play: Play, c: Place, d: Place, b: Place) -> Bool {
  opaque
  is_change(play, c, d)
    and c.role == b.role
    and entrance(play, d) < entrance(play, b)
    and every time: Int {
      if entrance(play, d) < time < entrance(play, b) { not must_move(play, b.role, time) }
    }
}

// On every reading, the costume for `b` has been taken off, and not put on since.
pub spec fn must_be_off(play: Play, b: Place) -> Bool {
  opaque
  any time: Int {
    must_move(play, b.role, time) and time < entrance(play, b) and every e: Place, f: Place {
      if is_change(play, e, f) and time <= entrance(play, f) < entrance(play, b) {
        f.role != b.role
      }
    }
  }
}

// On every reading, this is the wing of the change from `a` to `b`.
pub spec fn must_be_in(play: Play, a: Place, b: Place, side: Side) -> Bool {
  opaque

  decreases entrance(play, b)

  goes_off_there = exists(play, a) and scene(play, a).exit.side == side
  if not crosses(play, a, b) { return goes_off_there }

  (goes_off_there or must_be_off(play, b)) and every c: Place, d: Place {
    if entrance(play, d) < entrance(play, b) and may_lie_since(play, c, d, b) {
      must_be_in(play, c, d, side)
    }
  }
}

// On every reading, a helped change may be in this wing. It's the change's own, or else there's
// the choice of either.
pub spec fn is_beyond_doubt(play: Play, a: Place, b: Place, side: Side) -> Bool {
  opaque
  must_be_in(play, a, b, side)
    or (crosses(play, a, b) and not is_put_on_again(play, a, b) and every c: Place, d: Place {
      if may_lie_since(play, c, d, b) { must_be_in(play, c, d, side) }
    })
}

// This booking takes one crossing, from the far wing, and is over when the actor goes off to
// change.
pub spec fn is_a_trip(play: Play, a: Place, b: Place, help: Help) -> Bool {
  exists(play, a)
    and exists(play, b)
    and a.role != b.role
    and not crosses(play, a, b)
    and help.side != scene(play, a).exit.side
    and help.end - help.start == play.crossing
    and help.end <= scene(play, a).exit.time
}

// The booking is as long as its job takes, and the actor doesn't have to wait for it.
pub spec fn is_timely(play: Play, a: Place, id: ChoreId, help: Help) -> Bool {
  if id.kind is :change {
    suits_the_change(play, a, id.place, help)
  } else {
    is_a_trip(play, a, id.place, help)
  }
}

// A change is booked in a wing where it may be made, and a delivery is of a costume that's waiting
// in the wrong one.
pub spec fn follows_the_costumes(play: Play, a: Place, id: ChoreId, help: Help) -> Bool {
  opaque
  if id.kind is :change {
    help.side == wing(play, a, id.place) or allows_either_wing(play, a, id.place)
  } else {
    any since: Int { is_astray(play, a, id.place, since) and since <= help.start }
  }
}

// There's time to cross, come back and change alone.
pub spec fn has_time_to_fetch(play: Play, a: Place, b: Place) -> Bool {
  if not (exists(play, a) and exists(play, b)) { return false }

  (off, on) = (play.roles[a.role].costume.off, play.roles[b.role].costume.on)
  scene(play, a).exit.time + 2 * play.crossing + off.alone + on.alone <= scene(play, b).enter.time
}

// The actor changes alone, and has time to cross and come back first.
pub spec fn can_fetch(play: Play, a: Place, b: Place) -> Bool {
  has_time_to_fetch(play, a, b) and scene(play, b).help is none
}

pub spec fn is_delivered(play: Play, a: Place, b: Place, since: Int) -> Bool {
  exists(play, b)
    and scene(play, b).delivery is some(help)
    and is_a_trip(play, a, b, help)
    and since <= help.start
}

// Each of the actor's costumes that lies in the wrong wing is delivered or fetched in time.
pub spec fn costumes_are_brought(play: Play, actor: Str) -> Bool {
  opaque
  every a: Place, b: Place, since: Int {
    if plays(play, actor, b) and is_change(play, a, b) and is_astray(play, a, b, since) {
      is_delivered(play, a, b, since) or can_fetch(play, a, b)
    }
  }
}

// Where a change is really made, which is its helper's wing if it has one.
pub spec fn made_in(play: Play, a: Place, b: Place) -> Side {
  if exists(play, b) and scene(play, b).help is some(help) { help.side } else { wing(play, a, b) }
}

// Wherever a costume was really taken off, it's in the wing of the next change into it before that
// begins. A helper who carries it finds it there, once the actor is back onstage.
pub spec fn costumes_are_at_hand(play: Play, actor: Str) -> Bool {
  opaque
  every a: Place, b: Place, c: Place, d: Place {
    if plays(play, actor, b) and is_change(play, a, b) and lies_since(play, c, d, b) {
      is_at_hand(play, a, b, made_in(play, c, d), entrance(play, d))
    }
  }
}

pub spec fn is_at_hand(play: Play, a: Place, b: Place, lying: Side, since: Int) -> Bool {
  if not (exists(play, a) and exists(play, b)) { return false }

  if scene(play, b).delivery is some(trip) {
    trip.side == lying
      and lying != made_in(play, a, b)
      and since <= trip.start
      and trip.start + play.crossing <= scene(play, a).exit.time
  } else {
    lying == made_in(play, a, b) or (not crosses(play, a, b) and can_fetch(play, a, b))
  }
}

// All that an approved lane has to keep to.
pub spec fn works(play: Play, actor: Str) -> Bool {
  never_meets(play, actor) and gaps_are_covered(play, actor) and costumes_are_brought(play, actor)
}

pub spec fn suits_its_job(play: Play, id: ChoreId, help: Help) -> Bool {
  opaque
  any a: Place {
    is_real_gap(play, a, id.place)
      and is_timely(play, a, id, help)
      and (follows_the_costumes(play, a, id, help) or not is_traceable(play, id.place))
  }
}

pub spec fn bookings_suit_their_jobs(play: Play) -> Bool {
  every id: ChoreId {
    if booking(play, id) is some(help) { suits_its_job(play, id, help) }
  }
}

pub spec fn helper_at(play: Play, id: ChoreId) -> Text? { booking(play, id)?.helper }

pub spec fn helpers_are_in_the_company(play: Play) -> Bool {
  every id: ChoreId {
    if booking(play, id) is some(help) { play.helpers.has(help.helper) }
  }
}

// Each change or delivery that has a helper afterward had the same one before.
pub spec fn adds_no_booking(before: Play, after: Play) -> Bool {
  every id: ChoreId {
    booking(after, id) is none or helper_at(after, id) == helper_at(before, id)
  }
}

// Apart from `wanted`, which may go to this helper, no chore gains or loses a helper, and no other
// helper's is moved.
pub spec fn only_moves_aside(before: Play, after: Play, wanted: ChoreId, helper: Str) -> Bool {
  every id: ChoreId {
    booking(after, id) == booking(before, id)
      or (helper_at(after, id) == helper and (id == wanted or helper_at(before, id) == helper))
  }
}

// No other appearance of the same actor begins at the same second.
pub spec fn enters_alone(play: Play, b: Place) -> Bool {
  exists(play, b) and every other: Place {
    if exists(play, other)
        and other != b
        and play.roles[other.role].actor == play.roles[b.role].actor {
      scene(play, other).enter.time != scene(play, b).enter.time
    }
  }
}

// No other booking keeps this one's helper from being there.
pub spec fn is_clear(play: Play, id: ChoreId, help: Help) -> Bool {
  every other: ChoreId {
    if other != id and booking(play, other) is some(rival) {
      rival.helper != help.helper or are_apart(play, other.kind, rival, id.kind, help)
    }
  }
}

// There's nothing wrong with this booking. If two roles go off together just before its entrance,
// it has to suit a change from either. In a lane with a tie, only a change whose wing is beyond
// doubt counts.
pub spec fn still_fits(play: Play, id: ChoreId) -> Bool {
  opaque
  booking(play, id) is some(help)
    and is_clear(play, id, help)
    and enters_alone(play, id.place)
    and (any a: Place { is_real_gap(play, a, id.place) })
    and every a: Place {
      if is_real_gap(play, a, id.place) {
        is_timely(play, a, id, help)
          and ((id.kind is :change and not crosses(play, a, id.place))
            or (id.kind is :change and is_beyond_doubt(play, a, id.place, help.side))
            or (is_traceable(play, id.place) and follows_the_costumes(play, a, id, help)))
      }
    }
}

pub spec fn all_still_fit(play: Play, helper: Str) -> Bool {
  every id: ChoreId {
    if helper_at(play, id) == helper { still_fits(play, id) }
  }
}

// The costume for `b` lies in the wrong wing, but with no helper at all the actor could fetch it.
pub spec fn can_do_without_delivery(play: Play, b: Place) -> Bool {
  opaque
  any a: Place {
    is_real_gap(play, a, b)
      and has_time_to_fetch(play, a, b)
      and ((any since: Int { is_astray(play, a, b, since) }) or not is_traceable(play, b))
  }
}

// The lane is approved, and a delivery is booked for `b` that its actor can do without.
pub spec fn is_approved_with_optional_delivery(play: Play, b: Place) -> Bool {
  booking(play, ChoreId { place: b, kind: :delivery }) is not none
    and can_do_without_delivery(play, b)
    and any actor in play.actors { actor.is_approved and plays(play, actor.name, b) }
}

// This change has been dropped along with such a delivery.
pub spec fn is_left_to_fetch(before: Play, after: Play, id: ChoreId) -> Bool {
  id.kind is :change
    and is_approved_with_optional_delivery(before, id.place)
    and booking(after, id) is none
    and booking(after, ChoreId { place: id.place, kind: :delivery }) is none
}

// A booking that still fits keeps its helper. If all of that helper's do, it keeps its time too.
// The one exception is for a change, so the delivery that it goes with is one that no longer fits.
pub spec fn keeps_what_fits(before: Play, after: Play) -> Bool {
  every id: ChoreId {
    if still_fits(before, id)
        and booking(before, id) is some(help)
        and not is_left_to_fetch(before, after, id) {
      helper_at(after, id) == help.helper
        and (booking(after, id) == help or not all_still_fit(before, help.helper))
    }
  }
}

// A lane that was edited is no longer approved, so there that rule has no exception.
pub spec fn edited_lanes_keep_what_fits(before: Play, draft: Play, after: Play) -> Bool {
  every actor in draft.actors, id: ChoreId {
    if still_fits(draft, id) and plays(draft, actor.name, id.place) {
      same_lane(before, draft, actor.name) or helper_at(after, id) == helper_at(draft, id)
    }
  }
}

// The two are the same in everything but their bookings.
pub spec fn same_role(a: Role, b: Role) -> Bool {
  Role { ..a, appearances: b.appearances } == b
    and a.appearances.size == b.appearances.size
    and every number in 0..a.appearances.size {
      Appearance { ..a.appearances[number], help: none, delivery: none }
        == Appearance { ..b.appearances[number], help: none, delivery: none }
    }
}

pub spec fn same_roles(a: [Role], b: [Role]) -> Bool {
  a.size == b.size and every index in 0..a.size { same_role(a[index], b[index]) }
}

pub spec fn only_bookings_differ(a: Play, b: Play) -> Bool {
  Play { ..a, roles: b.roles } == b and same_roles(a.roles, b.roles)
}

// The two are the same in everything but their bookings and approvals.
pub spec fn same_entries(a: Play, b: Play) -> Bool {
  Play { ..a, actors: b.actors, roles: b.roles } == b
    and same_roles(a.roles, b.roles)
    and a.actors.size == b.actors.size
    and every index in 0..a.actors.size {
      Actor { ..a.actors[index], is_approved: b.actors[index].is_approved } == b.actors[index]
    }
}

// The actor was in the company before, and has the same roles, with the same times and costumes.
pub spec fn same_lane(before: Play, after: Play, actor: Str) -> Bool {
  before.actors.any(each => each.name == actor)
    and same_roles(
      before.roles.filter(role => role.actor == actor),
      after.roles.filter(role => role.actor == actor),
    )
}

// One of the play's entrances or exits is at this time.
pub spec fn is_cue(play: Play, time: Int) -> Bool {
  any place: Place {
    exists(play, place)
      and (scene(play, place).enter.time == time or scene(play, place).exit.time == time)
  }
}

// Where a shift takes what was at this time.
pub spec fn lands(time: Int, from: Int, amount: Int) -> Int {
  if time >= from { time + amount } else { time }
}

// No cue leaves the play's 100 hours or passes another, and no exit lands on its entrance.
pub spec fn can_shift(play: Play, from: Int, amount: Int) -> Bool {
  (every time: Int {
    if is_cue(play, time) { 0 <= lands(time, from, amount) < 100 * 60 * 60 }
  })
    and (every earlier: Int, later: Int {
      if is_cue(play, earlier) and is_cue(play, later) and earlier < later {
        lands(earlier, from, amount) <= lands(later, from, amount)
      }
    })
    and every place: Place {
      if exists(play, place) {
        lands(scene(play, place).enter.time, from, amount)
          != lands(scene(play, place).exit.time, from, amount)
      }
    }
}

pub spec fn is_shifted_cue(a: Cue, b: Cue, from: Int, amount: Int) -> Bool {
  b.time == lands(a.time, from, amount) and b.side == a.side
}

pub spec fn is_shifted_role(a: Role, b: Role, from: Int, amount: Int) -> Bool {
  Role { ..a, appearances: b.appearances } == b
    and a.appearances.size == b.appearances.size
    and every number in 0..a.appearances.size {
      is_shifted_cue(a.appearances[number].enter, b.appearances[number].enter, from, amount)
        and is_shifted_cue(a.appearances[number].exit, b.appearances[number].exit, from, amount)
    }
}

// Every cue from that time on has moved by the amount. Nothing else differs but bookings and
// approvals.
pub spec fn is_shifted(a: Play, b: Play, from: Int, amount: Int) -> Bool {
  Play { ..a, actors: b.actors, roles: b.roles } == b
    and a.roles.size == b.roles.size
    and (every index in 0..a.roles.size {
      is_shifted_role(a.roles[index], b.roles[index], from, amount)
    })
    and a.actors.size == b.actors.size
    and every index in 0..a.actors.size {
      Actor { ..a.actors[index], is_approved: b.actors[index].is_approved } == b.actors[index]
    }
}

// Each booking has gone along or stayed, as its start has it, unless that would be before 0:00.
pub spec fn carries_bookings(a: Play, b: Play, from: Int, amount: Int) -> Bool {
  every id: ChoreId {
    if booking(a, id) is some(was) and lands(was.start, from, amount) >= 0 {
      booking(b, id) is some(now)
        and now.start == lands(was.start, from, amount)
        and now.end - now.start == was.end - was.start
        and now.side == was.side
        and now.helper == was.helper
    }
  }
}
