// When a shift is allowed, and what it moves.
part of rules

// A shift is allowed if no cue leaves the play's 100 hours or passes another, and no exit lands on
// its entrance.
pub spec fn can_shift(play: Play, from: Int, amount: Int) -> Bool {
  (every time: Int {
    if is_cue(play, time) { 0 <= lands(time, from, amount) < 100 * 60 * 60 }
  })
    and (every earlier: Int, later: Int {
      if is_cue(play, earlier) and is_cue(play, later) and earlier < later {
        lands(earlier, from, amount) <= lands(later, from, amount)
      }
    })
    and every place: Place {
      if exists(play, place) {
        lands(scene(play, place).enter.time, from, amount)
          != lands(scene(play, place).exit.time, from, amount)
      }
    }
}

// Every cue from that time on has moved by the amount. Nothing else differs but bookings and
// approvals.
pub spec fn is_shifted(a: Play, b: Play, from: Int, amount: Int) -> Bool {
  Play { ..a, actors: b.actors, roles: b.roles } == b
    and a.roles.size == b.roles.size
    and (every index in 0..a.roles.size {
      is_shifted_role(a.roles[index], b.roles[index], from, amount)
    })
    and a.actors.size == b.actors.size
    and every index in 0..a.actors.size {
      Actor { ..a.actors[index], is_approved: b.actors[index].is_approved } == b.actors[index]
    }
}

// Each booking has gone along or stayed, as its start has it, unless that would be before 0:00.
pub spec fn carries_bookings(a: Play, b: Play, from: Int, amount: Int) -> Bool {
  every id: ChoreId {
    if booking(a, id) is some(was) and lands(was.start, from, amount) >= 0 {
      booking(b, id) is some(now)
        and now.start == lands(was.start, from, amount)
        and now.end - now.start == was.end - was.start
        and now.side == was.side
        and now.helper == was.helper
    }
  }
}

// Where a shift takes what was at this time.
pub spec fn lands(time: Int, from: Int, amount: Int) -> Int {
  if time >= from { time + amount } else { time }
}

// One of the play's entrances or exits is at this time.
pub spec fn is_cue(play: Play, time: Int) -> Bool {
  any place: Place {
    exists(play, place)
      and (scene(play, place).enter.time == time or scene(play, place).exit.time == time)
  }
}

// The role's cues have been shifted, and nothing else differs but its bookings.
pub spec fn is_shifted_role(a: Role, b: Role, from: Int, amount: Int) -> Bool {
  Role { ..a, appearances: b.appearances } == b
    and a.appearances.size == b.appearances.size
    and every number in 0..a.appearances.size {
      is_shifted_cue(a.appearances[number].enter, b.appearances[number].enter, from, amount)
        and is_shifted_cue(a.appearances[number].exit, b.appearances[number].exit, from, amount)
    }
}

// The cue is where the shift takes it, on the same side.
pub spec fn is_shifted_cue(a: Cue, b: Cue, from: Int, amount: Int) -> Bool {
  b.time == lands(a.time, from, amount) and b.side == a.side
}
