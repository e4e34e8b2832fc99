// An actor's way through the play, and the sums for each gap between an exit and the next entrance.
part proofs/lanes

import ./chores
import ./play { Actor, Cue, Help, Place, Play, Side }
import ./rules
import ./times { Seconds }

// What an actor has to do between two appearances.
pub data Gap {
  from: Place,
  to: Place,
  exit: Cue,
  enter: Cue,
  walk: Seconds,
  // How long the costume change takes. Both are 0 if the actor comes back in the same role.
  alone: Size,
  helped: Size,
  // Where the change is made. A helped one may be in either wing if no costume depends on it.
  wing: Side,
  allows_either_wing: Bool = false,
  // If the new costume lies in the other wing, this is the actor's first entrance after leaving it.
  stray_since: Seconds? = none,
}

// These are in order from the best to the worst.
pub table Verdict | is_problem: Bool {
  fits            | false
  helped          | false
  needs_helper    | true
  too_short       | true
  meets           | true
}

// Returns the appearances of the roles that this actor plays, in order of entrance.
pub fn lane(play: Play, actor: Str) -> List<Place> {
  claim every place: Place { result.has(place) == rules.plays(play, actor, place) }
  claim every i in 0..result.size, j in i + 1..result.size {
    result[i] != result[j]
      and rules.scene(play, result[i]).enter.time <= rules.scene(play, result[j]).enter.time
  }

  var places = play.places().filter(place => play.roles[place.role].actor == actor)
  places.sort_by(place => play.at(place).enter.time)
  places
}

// The change is where the actor goes off, until `follow_costumes` has seen the whole lane.
fn Gap.new(play: Play, from: Place, to: Place) -> Gap {
  (exit, enter) = (play.at(from).exit, play.at(to).enter)
  (off, on) = (play.roles[from.role].costume.off, play.roles[to.role].costume.on)
  is_change = from.role != to.role
  Gap {
    from,
    to,
    exit,
    enter,
    walk: play.walk(exit.side, enter.side),
    alone: if is_change { off.alone + on.alone } else { 0 },
    helped: if is_change { off.helped + on.helped } else { 0 },
    wing: exit.side,
  }
}

// The gap's times and sums are those of its two appearances.
pub spec fn Gap.describes(self, play: Play) -> Bool {
  if not (rules.exists(play, @from) and rules.exists(play, @to)) { return false }

  (off, on) = (play.roles[@from.role].costume.off, play.roles[@to.role].costume.on)
  @exit == rules.scene(play, @from).exit
    and @enter == rules.scene(play, @to).enter
    and @walk == rules.walk(play, @exit.side, @enter.side)
    and @alone == (if @from.role == @to.role { 0 } else { off.alone + on.alone })
    and @helped == (if @from.role == @to.role { 0 } else { off.helped + on.helped })
}

// It's either a meeting or one of the play's gaps.
pub spec fn Gap.is_in(self, play: Play) -> Bool {
  @describes(play)
    and (@enter.time < @exit.time or rules.is_real_gap(play, @from, @to))
    and @is_tracked(play)
}

// What the gap says of its costumes is what the rules say, wherever those can be traced.
pub spec fn Gap.is_tracked(self, play: Play) -> Bool {
  @is_plausible()
    and (@agrees_with(play) or not @moves_costumes() or not rules.is_traceable(play, @to))
    and (@allows_sure_wings(play) or not @moves_costumes())
}

// Even in a lane with a tie, it allows each wing that's beyond doubt.
pub spec fn Gap.allows_sure_wings(self, play: Play) -> Bool {
  opaque
  every side: Side {
    if rules.is_beyond_doubt(play, @from, @to, side) { side == @wing or @allows_either_wing }
  }
}

// Only an actor who crosses has two wings to change in, and only one who doesn't can lack a
// costume.
pub spec fn Gap.is_plausible(self) -> Bool {
  if @exit.side == @enter.side {
    @wing == @exit.side and not @allows_either_wing and (@stray_since is none or @moves_costumes())
  } else {
    @stray_since is none
  }
}

pub spec fn Gap.agrees_with(self, play: Play) -> Bool {
  opaque
  @wing == rules.wing(play, @from, @to)
    and @allows_either_wing == rules.allows_either_wing(play, @from, @to)
    and (if @stray_since is some(since) { rules.is_astray(play, @from, @to, since) } else { true })
    and every since: Int {
      if rules.is_astray(play, @from, @to, since) { @stray_since is some(time) and time == since }
    }
}

pub fn Gap.actor(self, play: Play) -> Actor {
  play.actors.first_where(actor => play.roles[@to.role].actor == actor.name)
    else panic("a gap is in an actor's lane")
}

pub fn Gap.is_change(self) -> Bool { @from.role != @to.role }

// Whether one costume is taken off and another put on, which doesn't happen in a meeting.
pub fn Gap.moves_costumes(self) -> Bool { @is_change() and @length() >= 0 }

pub fn Gap.involves(self, role: Size) -> Bool { @from.role == role or @to.role == role }

// This is negative if the entrance comes before the exit.
pub fn Gap.length(self) -> Int { @enter.time - @exit.time }

// A negative gap begins and ends with the time that the two roles share.
pub fn Gap.begins(self) -> Seconds { min(@exit.time, @enter.time) }

pub fn Gap.ends(self, play: Play) -> Seconds {
  if @length() < 0 { min(@exit.time, play.at(@to).exit.time) } else { @enter.time }
}

pub fn Gap.spare_alone(self) -> Int { @length() - @walk - @alone }

pub fn Gap.spare_helped(self) -> Int { @length() - @walk - @helped }

// Whether a helper would make the change quicker, and quick enough.
pub fn Gap.can_use_help(self) -> Bool { @helped < @alone and @spare_helped() >= 0 }

// Whether the actor can get to this booking, be changed in it, and get from it to the entrance.
pub fn Gap.is_served_by(self, play: Play, help: Help) -> Bool {
  @exit.time + play.walk(@exit.side, help.side) <= help.start
    and help.start + @helped <= help.end
    and help.end + play.walk(help.side, @enter.side) <= @enter.time
}

// Whether this is a booking that the program could have made: one that saves time, is no longer
// than the change, and is in a wing where the change may be made.
pub fn Gap.is_suited_by(self, play: Play, help: Help) -> Bool {
  @can_use_help()
    and @is_served_by(play, help)
    and help.end - help.start == @helped
    and (help.side == @wing or @allows_either_wing)
}

pub fn Gap.verdict(self, play: Play) -> Verdict {
  if @length() < 0 { return :meets }
  if play.at(@to).help is some(help) and @is_served_by(play, help) { return :helped }
  if @spare_alone() >= 0 { return :fits }
  if @spare_helped() >= 0 { :needs_helper } else { :too_short }
}

// One of these ends with the entrance at `to`, and isn't a meeting.
pub spec fn leads_to(gaps: [Gap], to: Place) -> Bool {
  any gap in gaps { gap.to == to and gap.exit.time <= gap.enter.time }
}

// One of these ends at this time, and isn't a meeting.
spec fn has_gap_until(gaps: [Gap], time: Int) -> Bool {
  any gap in gaps { gap.enter.time == time and gap.exit.time <= gap.enter.time }
}

// Returns what comes before each of the actor's entrances but the first. That's the gap since the
// last exit, or else a negative gap for every role that's still onstage.
pub fn gaps(play: Play, actor: Str) -> List<Gap> {
  claim lists_the_lane(play, actor, result)
  claim every gap in result { gap.is_tracked(play) }

  bare = bare_gaps(play, actor)
  followed = follow_costumes(bare)
  proof following_tracks(play, actor, bare, followed)
  followed
}

// These are the actor's meetings and gaps, with no gap left out.
pub spec fn lists_the_lane(play: Play, actor: Str, gaps: [Gap]) -> Bool {
  (every gap in gaps {
    gap.describes(play)
      and rules.plays(play, actor, gap.to)
      and (gap.enter.time < gap.exit.time
        or rules.is_offstage_between(play, actor, gap.from, gap.to))
  })
    and every a: Place, b: Place {
      if rules.is_offstage_between(play, actor, a, b) and rules.enters_alone(play, b) {
        leads_to(gaps, b)
      }
    }
}

// The same, with every change where the actor goes off.
fn bare_gaps(play: Play, actor: Str) -> List<Gap> {
  claim every gap in result {
    gap.describes(play)
      and gap.is_bare()
      and rules.plays(play, actor, gap.to)
      and (gap.enter.time < gap.exit.time
        or rules.is_offstage_between(play, actor, gap.from, gap.to))
  }

  claim are_in_turn(result)
  claim every a: Place, b: Place {
    if rules.is_offstage_between(play, actor, a, b) {
      has_gap_until(result, rules.entrance(play, b))
    }
  }

  claim every a: Place, b: Place {
    if rules.is_offstage_between(play, actor, a, b) and rules.enters_alone(play, b) {
      leads_to(result, b)
    }
  }

  var found = List<Gap>(), onstage = List<Place>()
  places = lane(play, actor)
  for index, place in places {
    invariant are_in_turn(found)
    invariant every gap in found {
      index > 0 and gap.enter.time <= rules.scene(play, places[index - 1]).enter.time
    }

    invariant every gap in found {
      gap.describes(play)
        and gap.is_bare()
        and rules.plays(play, actor, gap.to)
        and (gap.enter.time < gap.exit.time
          or rules.is_offstage_between(play, actor, gap.from, gap.to))
    }

    invariant every each in onstage { places[..index].has(each) }
    invariant every i in 0..index {
      onstage.has(places[i])
        or rules.scene(play, places[i]).exit.time <= rules.scene(play, places[index - 1]).enter.time
    }

    invariant every i in 0..index, a: Place {
      if rules.is_offstage_between(play, actor, a, places[i])
          and rules.enters_alone(play, places[i]) {
        leads_to(found, places[i])
      }
    }

    invariant every i in 0..index, a: Place {
      if rules.is_offstage_between(play, actor, a, places[i]) {
        has_gap_until(found, rules.entrance(play, places[i]))
      }
    }

    invariant index == 0 or onstage.has(places[index - 1])

    last_off = onstage.max_by(earlier => play.at(earlier).exit.time).map(earlier => copy earlier)
    onstage.retain(earlier => play.at(earlier).exit.time > play.at(place).enter.time)
    prove every a: Place {
      if rules.is_offstage_between(play, actor, a, place)
          and (index == 0
            or rules.entrance(play, places[index - 1]) < rules.entrance(play, place)) {
        onstage.is_empty() and last_off is not none
      }
    } by {
      prove places.has(a)
      prove index > 0
      prove every each in onstage {
        rules.scene(play, each).enter.time < rules.scene(play, place).enter.time
      }
    }

    for earlier in onstage { found.push(Gap.new(play, earlier, place)) }
    if onstage.is_empty() and last_off is some(from) { found.push(Gap.new(play, from, place)) }
    onstage.push(place)
  }

  found
}

// Settles the wing of each change in one lane, and which costumes have to be brought. No booking
// affects this, since a helper has the choice of wing only for a costume that's never wanted again.
fn follow_costumes(bare: [Gap]) -> List<Gap> {
  proved require every gap in bare { gap.is_bare() }
  claim result.size == bare.size and every i in 0..bare.size { is_followed(bare, result, i) }

  var followed = List<Gap>()
  for index, each in bare {
    var gap = each
    crosses = gap.exit.side != gap.enter.side
    if gap.moves_costumes() {
      if left_by(bare, index) is some(earlier) {
        if crosses {
          gap.wing = followed[earlier].wing
        } else if followed[earlier].wing != gap.wing {
          gap.stray_since = bare[earlier].enter.time
        }
      } else if crosses {
        gap.allows_either_wing = not is_put_on_again(bare, index)
      }
    }

    followed.push(gap)
  }

  followed
}

// Finds the change that took off the costume which this one puts on, if it has lain there since.
fn left_by(gaps: [Gap], index: Size) -> Size? {
  require index < gaps.size
  claim if result is some(earlier) { is_left_by(gaps, index, earlier) }
  claim every earlier in 0..index {
    if is_left_by(gaps, index, earlier) { result == earlier }
  }

  role = gaps[index].to.role
  last = try gaps[..index].find_last_where(gap => gap.moves_costumes() and gap.involves(role))
  if gaps[last].from.role == role { last } else { none }
}

// Whether a later change puts on the costume that this one takes off.
fn is_put_on_again(gaps: [Gap], index: Size) -> Bool {
  require index < gaps.size
  claim result == is_wanted_later(gaps, index)

  gaps[index + 1..].any(gap => gap.moves_costumes() and gap.to.role == gaps[index].from.role)
}

// Returns the gaps of every lane, in the order that they begin.
pub fn all_gaps(play: Play) -> List<Gap> {
  claim every gap in result { gap.is_in(play) }
  claim every i in 0..result.size, j in i + 1..result.size {
    result[i].begins() <= result[j].begins()
  }

  claim every a: Place, b: Place {
    if rules.is_real_gap(play, a, b) and rules.enters_alone(play, b) { leads_to(result, b) }
  }

  play.actors.flat_map(actor => gaps(play, actor.name)).sorted_by(gap => gap.begins())
}

// Whether the actor can get from each appearance to the next, and has each costume in time, with
// the helpers that are booked.
pub fn works(play: Play, actor: Str) -> Bool {
  claim result == rules.works(play, actor)

  has_time(play, actor) and has_costumes(play, actor)
}

fn has_time(play: Play, actor: Str) -> Bool {
  claim result == (rules.never_meets(play, actor) and rules.gaps_are_covered(play, actor))

  places = lane(play, actor)
  for index in 1..places.size {
    if Gap.new(play, places[index - 1], places[index]).verdict(play).is_problem { return false }
  }

  true
}

fn has_costumes(play: Play, actor: Str) -> Bool {
  claim if rules.never_meets(play, actor) { result == rules.costumes_are_brought(play, actor) }

  listed = gaps(play, actor)
  proof brought_gap_by_gap(play, actor, listed)
  for gap in listed {
    if chores.delivery(gap) is some(chore) and chore.verdict(play).is_problem { return false }
  }

  true
}
