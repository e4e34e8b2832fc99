// The rules that a Plan is proved to keep. They're worded from the director's entries alone, and
// share no code with the lanes or the bookings. Each file has its rules first, and then their
// terms.
//
// - rules/brief.stet: no actor meets themselves, each gap is long enough, and no helper is in two
//   places.
// - rules/costumes.stet: each costume is where it's needed, or is delivered or fetched.
// - rules/bookings.stet: each booking suits its job, and choosing a helper costs no other.
// - rules/refitting.stet: a booking that still fits is kept.
// - rules/entries.stet: what the director entered is left alone.
// - rules/shifts.stet: which shifts are allowed, and what they move.
// - rules/ties.stet: what's still promised if an actor has two cues at the same second.
//
// This file has the terms that they all use.
part rules/brief, rules/costumes, rules/bookings, rules/refitting, rules/entries, rules/shifts
part rules/ties, proofs/rules

import ./play { Actor, Appearance, ChoreId, Cue, Help, Kind, Place, Play, Role, Side }

// The play has this appearance.
pub spec fn exists(play: Play, place: Place) -> Bool {
  place.role < play.roles.size and place.number < play.roles[place.role].appearances.size
}

pub spec fn scene(play: Play, place: Place) -> Appearance {
  require exists(play, place)

  play.roles[place.role].appearances[place.number]
}

// The appearance is in this actor's lane.
pub spec fn plays(play: Play, actor: Str, place: Place) -> Bool {
  exists(play, place) and play.roles[place.role].actor == actor
}

// When the appearance begins.
pub spec fn entrance(play: Play, place: Place) -> Int {
  if exists(play, place) { scene(play, place).enter.time } else { 0 }
}

// How long it takes to get from one side to the other, or to the same one.
pub spec fn walk(play: Play, from: Side, to: Side) -> Int {
  if from == to { 0 } else { play.crossing }
}

// Whoever goes off from `a` and comes on at `b` has to change sides.
pub spec fn crosses(play: Play, a: Place, b: Place) -> Bool {
  exists(play, a) and exists(play, b) and scene(play, a).exit.side != scene(play, b).enter.side
}

// The actor goes off from `a`, and isn't onstage again until `b`.
pub spec fn is_offstage_between(play: Play, actor: Str, a: Place, b: Place) -> Bool {
  plays(play, actor, a)
    and plays(play, actor, b)
    and scene(play, a).exit.time <= scene(play, b).enter.time
    and every other: Place {
      if plays(play, actor, other) {
        scene(play, other).exit.time <= scene(play, a).exit.time
          or scene(play, b).enter.time <= scene(play, other).enter.time
      }
    }
}

// The same, for whichever of the actors plays `b`.
pub spec fn is_real_gap(play: Play, a: Place, b: Place) -> Bool {
  any actor in play.actors { is_offstage_between(play, actor.name, a, b) }
}

// In the gap from `a` to `b`, the actor takes one costume off and puts another on.
pub spec fn is_change(play: Play, a: Place, b: Place) -> Bool {
  opaque
  exists(play, b)
    and play.roles[b.role].actor is some(actor)
    and is_offstage_between(play, actor, a, b)
    and a.role != b.role
}

// The booking for the change or the delivery before an entrance, if there is one.
pub spec fn booking(play: Play, id: ChoreId) -> Help? {
  if not exists(play, id.place) { return none }
  if id.kind is :change { scene(play, id.place).help } else { scene(play, id.place).delivery }
}

// Who is booked for that job, if anybody is.
pub spec fn helper_at(play: Play, id: ChoreId) -> Text? { booking(play, id)?.helper }
