// Slow, plain answers for tests to compare with. They count seconds one at a time, and call none of
// the program's code. Where they need a lane's gaps they're given them, as those are tested apart.
import ./lanes { Gap, Verdict }
import ./play { Appearance, Kind, Place, Play, Side }

pub fn appearance(play: Play, place: Place) -> Appearance {
  play.roles[place.role].appearances[place.number]
}

pub fn walk(play: Play, from: Side, to: Side) -> Int {
  if from == to { 0 } else { play.crossing }
}

// Where a helper is after a job that starts on this side.
pub table ends_in(kind: Kind, side: Side) -> Side {
  :change   | :left  => :left
  :change   | :right => :right
  :delivery | :left  => :right
  :delivery | :right => :left
}

pub fn places(play: Play, actor: Str) -> List<Place> {
  var found = List<Place>()
  for role, part in play.roles {
    if part.actor != actor { continue }
    for number in 0..part.appearances.size { found.push(Place { role, number }) }
  }

  found
}

pub fn is_on(play: Play, place: Place, second: Int) -> Bool {
  appearance(play, place).enter.time <= second < appearance(play, place).exit.time
}

pub fn seconds_together(play: Play, a: Place, b: Place) -> Int {
  var count = 0
  for second in 0..appearance(play, a).exit.time {
    if is_on(play, a, second) and is_on(play, b, second) { count += 1 }
  }

  count
}

// Whether the actor goes off from `from`, and isn't seen again until `to`.
pub fn is_gap(play: Play, actor: Str, from: Place, to: Place) -> Bool {
  (exit, enter) = (appearance(play, from).exit.time, appearance(play, to).enter.time)
  lane = places(play, actor)
  for second in exit..max(exit, enter) {
    if lane.any(place => is_on(play, place, second)) { return false }
  }

  // A role that stays on right through an instant gap leaves no gap.
  exit <= enter
    and not lane.any(place => is_on(play, place, enter - 1) and is_on(play, place, enter))
}

pub fn change_length(play: Play, from: Place, to: Place, is_helped: Bool) -> Int {
  if from.role == to.role { return 0 }
  (off, on) = (play.roles[from.role].costume.off, play.roles[to.role].costume.on)
  if is_helped { off.helped + on.helped } else { off.alone + on.alone }
}

// Returns how late the actor would be for `to`, after changing and walking without a pause.
pub fn lateness(play: Play, from: Place, to: Place, is_helped: Bool) -> Int {
  (exit, enter) = (appearance(play, from).exit, appearance(play, to).enter)
  ready = exit.time + change_length(play, from, to, is_helped) + walk(play, exit.side, enter.side)
  ready - enter.time
}

// `from` and `to` are in the lane of a plan, and either meet or have a gap between them.
pub fn verdict(play: Play, from: Place, to: Place) -> Verdict {
  if seconds_together(play, from, to) > 0 { return :meets }
  if lateness(play, from, to, true) > 0 { return :too_short }
  if appearance(play, to).help is not none { return :helped }
  if lateness(play, from, to, false) > 0 { :needs_helper } else { :fits }
}

// What's known of a change from following the costumes. `wings` are those that it may be made in,
// with the one for a change made alone first. `lying` is where the new costume was taken off, and
// the actor's first entrance after that.
pub data Change { wings: List<Side>, lying: (Side, Int)? }

// Goes through one lane's gaps, leaving each costume where it's really taken off. Returns the
// changes by their entrances.
pub fn changes(play: Play, gaps: [Gap]) -> Map<Place, Change> {
  real = gaps.filter(gap => gap.from.role != gap.to.role and gap.exit.time <= gap.enter.time)
  var floor = Map<Size, (Side, Int)>(), found = Map<Place, Change>()
  for gap in real {
    (off, on) = (appearance(play, gap.from).exit, appearance(play, gap.to).enter)
    lying = floor.swap_remove(gap.to.role)
    is_worn_again = real.any(later => later.to.role == gap.from.role and later.enter.time > on.time)
    wings: List<Side> = match lying {
      _ if off.side == on.side => [off.side]
      some((side, _)) => [side]
      none if is_worn_again => [off.side]
      none => [off.side, on.side]
    }

    floor[gap.from.role] = (appearance(play, gap.to).help?.side else wings[0], on.time)
    found[gap.to] = Change { wings, lying }
  }

  found
}

// Returns how long there is to deliver the gap's new costume, or none if it's in the right wing.
pub fn time_to_deliver(change: Change, gap: Gap) -> Int? {
  (side, since) = try change.lying
  if change.wings.has(side) { none } else { gap.exit.time - since }
}

// The verdict on bringing the gap's new costume in a plan, or none if it's in the right wing.
pub fn delivery_verdict(play: Play, gaps: [Gap], gap: Gap) -> Verdict? {
  time = try time_to_deliver(try changes(play, gaps).get(gap.to), gap)
  if appearance(play, gap.to).delivery is not none { return :helped }

  has_time_to_fetch = lateness(play, gap.from, gap.to, false) + 2 * play.crossing <= 0
  if has_time_to_fetch and appearance(play, gap.to).help is none { return :fits }
  if time >= play.crossing { :needs_helper } else { :too_short }
}
