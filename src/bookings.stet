// Booking helpers for costume changes.
import ./lanes { Gap }
import ./play { Help, Place, Play, Side }
import ./rota { Job, Slot, Window }
import ./rules

pub fn count(play: Play) -> Size {
  play.places().count(place => play.at(place).help is not none)
}

// Returns the entrances whose booking has kept its helper, but has another start or wing. The two
// plays have the same roles and entrances.
pub fn moved(before: Play, after: Play) -> List<Place> {
  before.places().filter(place => {
    before.at(place).help is some(was)
      and after.at(place).help is some(now)
      and now.helper == was.helper
      and (now.start != was.start or now.side != was.side)
  })
}

// Books this helper for a change that can use help, in place of any other. The helper's nearby
// changes are moved within their gaps if they have to be. Returns false, and changes nothing, if
// there's still no room.
pub fn book(edit play: Play, gap: Gap, helper: Str) -> Bool {
  claim rules.only_bookings_differ(old play, play)
  claim if not result { play == old play }
  claim only_moves_aside(old play, play, gap.to, helper)
  claim if result and lanes.all_gaps(old play).has(gap) { rules.helper_at(play, gap.to) == helper }

  book_among(edit play, lanes.all_gaps(play), gap, helper)
}

// Books a helper for each change that needs one, where one is free. Earlier changes go first.
pub fn book_all(edit play: Play) {
  claim rules.only_bookings_differ(old play, play)

  gaps = lanes.all_gaps(play)
  for gap in gaps {
    if gap.verdict(play) is not :needs_helper { continue }
    for helper in copy play.helpers {
      if book_among(edit play, gaps, gap, helper) { break }
    }
  }
}

// Brings the bookings into line after an edit. Those that still fit go first, so an edit in one
// lane never takes a helper from another. Next come the changes that an actor can't make alone, and
// the rest get the room that's left.
pub fn rebook(edit play: Play) {
  claim rules.only_bookings_differ(old play, play)
  claim rules.helpers_are_apart(play)
  claim rules.bookings_are_in_gaps(play)
  claim rules.adds_no_booking(old play, play)
  claim rules.keeps_what_fits(old play, play)

  (before, gaps) = (copy play, lanes.all_gaps(play))
  release_all(edit play)

  var misfits = List<Gap>()
  for index, gap in gaps {
    // The bookings come back one at a time, each as it was and in a gap that it suits.
    invariant are_booked_in(play, gaps)
    invariant has_some_of(before, play)
    invariant every done in gaps[..index] {
      if rules.still_fits(before, done.to) and done.exit.time <= done.enter.time {
        rules.booking(play, done.to) is not none
      }
    }

    invariant every each in misfits { is_misfit(before, gaps, each) }

    help = before.at(gap.to).help else continue

    // A booking that still fits passes all of the tests below.
    proof fitting_booking_is_accepted(before, play, gap, help)
    if not gap.can_use_help() { continue }
    if not (is_clear(before, gap.to, help) and reserve(edit play, gap, help)) { misfits.push(gap) }
  }

  refit(edit play, before, gaps, misfits.filter(gap => gap.spare_alone() < 0))
  refit(edit play, before, gaps, misfits.filter(gap => gap.spare_alone() >= 0))
  proof booked_in_real_gaps(before, play, gaps)
}

// Gives these changes the helpers that they had before. Each keeps its time and wing if it can. The
// others are then moved, or else dropped.
fn refit(edit play: Play, before: Play, gaps: [Gap], misfits: [Gap]) {
  proved require every gap in misfits { is_misfit(before, gaps, gap) }
  proved require is_rebooking(before, play, gaps)
  claim is_rebooking(before, play, gaps)

  var displaced = List<(Gap, Text)>()
  for gap in misfits {
    invariant is_rebooking(before, play, gaps)
    invariant every (each, helper) in displaced {
      is_misfit(before, gaps, each) and rules.helper_at(before, each.to) == helper
    }

    help = before.at(gap.to).help else panic("a misfit had a booking")
    if not reserve(edit play, gap, help) { displaced.push((gap, help.helper)) }
  }

  for (gap, helper) in displaced {
    // This moves only the bookings of a helper who had one that didn't fit, and unbooks nobody.
    invariant is_rebooking(before, play, gaps)

    _ = book_among(edit play, gaps, gap, helper)
  }
}

fn release_all(edit play: Play) {
  claim rules.only_bookings_differ(old play, play)
  claim every role in play.roles { role.appearances.all(appearance => appearance.help is none) }

  for edit role in play.roles { role.release_helpers() }
}

// Every booking is made here. Returns false if it doesn't suit the gap, or if the helper can't be
// there for all of it.
fn reserve(edit play: Play, gap: Gap, help: Help) -> Bool {
  claim result == (gap.is_suited_by(play, help) and rules.is_clear(old play, gap.to, help))
  claim every place: Place {
    rules.booking(play, place)
      == if result and place == gap.to { help } else { rules.booking(old play, place) }
  }

  claim rules.only_bookings_differ(old play, play)
  claim if rules.helpers_are_apart(old play) { rules.helpers_are_apart(play) }

  if not (gap.is_suited_by(play, help) and is_clear(play, gap.to, help)) { return false }

  play.at(gap.to).help = help
  true
}

// Whether no other booking keeps this one's helper from being there.
fn is_clear(play: Play, place: Place, help: Help) -> Bool {
  claim result == rules.is_clear(play, place, help)

  for index, role in play.roles {
    for number, other in role.appearances {
      booked = other.help else continue
      if clash(play, booked, help) and place != Place { role: index, number } { return false }
    }
  }

  true
}

fn clash(play: Play, a: Help, b: Help) -> Bool {
  walk = play.walk(a.side, b.side)
  a.end + walk > b.start and b.end + walk > a.start and a.helper == b.helper
}

fn book_among(edit play: Play, gaps: [Gap], wanted: Gap, helper: Str) -> Bool {
  require wanted.can_use_help()
  claim if result and gaps.has(wanted) { rules.helper_at(play, wanted.to) == helper }
  claim if not result { play == old play }
  claim only_moves_aside(old play, play, wanted.to, helper)
  claim if are_booked_in(old play, gaps) { are_booked_in(play, gaps) }
  claim rules.only_bookings_differ(old play, play)
  claim if rules.helpers_are_apart(old play) { rules.helpers_are_apart(play) }

  rush = rush_around(play, gaps, wanted, helper)
  jobs = rush.map(gap => job(play, gap, if gap == wanted { none } else { play.at(gap.to).help }))
  slots = rota.make_room(jobs, play.crossing) else return false

  for index, gap in rush {
    invariant every place: Place {
      rules.booking(play, place) == rules.booking(old play, place)
        or rush.any(each => each.to == place)
    }

    invariant if are_booked_in(old play, gaps) { are_booked_in(play, gaps) }

    play.at(gap.to).help = none
  }

  for index, gap in rush {
    invariant every place: Place {
      rules.booking(play, place) == rules.booking(old play, place)
        or rush.any(each => each.to == place)
    }

    invariant every i in 0..index { rules.helper_at(play, rush[i].to) == helper }
    invariant if are_booked_in(old play, gaps) { are_booked_in(play, gaps) }

    slot = slots[index]
    help = Help { helper, side: slot.side, start: slot.start, end: slot.start + gap.helped }
    if not reserve(edit play, gap, help) { panic("a timetable can be kept") }
  }

  true
}

// Returns `wanted`, with those of the helper's changes that follow each other too closely to be
// timed apart from it. `gaps` is in order of time.
fn rush_around(play: Play, gaps: [Gap], wanted: Gap, helper: Str) -> List<Gap> {
  claim every gap in result { gaps.has(gap) and is_rival(play, gap, wanted, helper) }
  claim if gaps.has(wanted) { result.has(wanted) }

  // None of the helper's changes that's left out can clash with one that's in.
  claim if are_in_order(play, gaps, wanted, helper) {
    every outside in gaps, inside in result {
      if is_rival(play, outside, wanted, helper) and not result.has(outside) {
        is_well_before(play, outside, inside) or is_well_before(play, inside, outside)
      }
    }
  }

  var rush = List<Gap>(), clear_at = 0
  for index, gap in gaps {
    invariant every each in rush {
      gaps[..index].has(each) and is_rival(play, each, wanted, helper)
    }

    invariant every each in gaps[..index] {
      if is_rival(play, each, wanted, helper) { each.enter.time + play.crossing <= clear_at }
    }

    invariant if are_in_order(play, gaps, wanted, helper) {
      every outside in gaps[..index] {
        if is_rival(play, outside, wanted, helper) and not rush.has(outside) {
          rush.size > 0 and is_well_before(play, outside, rush[0])
        }
      }
    }

    invariant if are_in_order(play, gaps, wanted, helper) {
      every each in rush { rush[0].exit.time <= each.exit.time }
    }

    is_helpers = play.at(gap.to).help is some(help) and help.helper == helper
    if not is_helpers and gap != wanted { continue }

    if gap.exit.time >= clear_at {
      if rush.has(wanted) { break }
      rush.clear()
    }

    rush.push(gap)
    clear_at = max(clear_at, gap.enter.time + play.crossing)
  }

  rush
}

fn sides(gap: Gap) -> List<Side> {
  if gap.allows_either_wing { [gap.exit.side, gap.enter.side] } else { [gap.wing] }
}

fn job(play: Play, gap: Gap, help: Help?) -> Job {
  windows = sides(gap).map(side => Window {
    side,
    earliest: gap.exit.time + play.walk(gap.exit.side, side),
    latest: gap.enter.time - play.walk(side, gap.enter.side) - gap.helped,
  })

  booked = help.map(known => Slot { side: known.side, start: known.start })
  Job { length: gap.helped, windows, booked }
}

// Apart from the change before `wanted`, which may go to this helper, no change gains or loses a
// helper, and no other helper's is moved.
pub spec fn only_moves_aside(before: Play, after: Play, wanted: Place, helper: Str) -> Bool {
  every place: Place {
    rules.booking(after, place) == rules.booking(before, place)
      or (rules.helper_at(after, place) == helper
        and (place == wanted or rules.helper_at(before, place) == helper))
  }
}

spec fn is_rival(play: Play, gap: Gap, wanted: Gap, helper: Str) -> Bool {
  gap == wanted or rules.helper_at(play, gap.to) == helper
}

// The changes that compete for this helper are listed in the order that their actors go off.
spec fn are_in_order(play: Play, gaps: [Gap], wanted: Gap, helper: Str) -> Bool {
  every i in 0..gaps.size, j in i + 1..gaps.size {
    if is_rival(play, gaps[i], wanted, helper) and is_rival(play, gaps[j], wanted, helper) {
      gaps[i].exit.time <= gaps[j].exit.time
    }
  }
}

// A helper has time to cross between these, wherever in their gaps the two changes are made.
spec fn is_well_before(play: Play, first: Gap, second: Gap) -> Bool {
  first.enter.time + play.crossing <= second.exit.time
}

// Each booking suits one of these gaps.
spec fn are_booked_in(play: Play, gaps: [Gap]) -> Bool {
  every place: Place {
    if rules.booking(play, place) is some(help) {
      any gap in gaps { gap.to == place and gap.is_suited_by(play, help) }
    }
  }
}

// The gap had a booking that no longer fits.
spec fn is_misfit(before: Play, gaps: [Gap], gap: Gap) -> Bool {
  gaps.has(gap)
    and rules.booking(before, gap.to) is not none
    and not rules.still_fits(before, gap.to)
}

// What holds from the time that the bookings which still fit are back.
spec fn is_rebooking(before: Play, now: Play, gaps: [Gap]) -> Bool {
  rules.only_bookings_differ(before, now)
    and rules.helpers_are_apart(now)
    and are_booked_in(now, gaps)
    and rules.adds_no_booking(before, now)
    and rules.keeps_what_fits(before, now)
}

proof fn fitting_booking_is_accepted(before: Play, now: Play, gap: Gap, help: Help) {
  require gap.is_in(before), rules.booking(before, gap.to) == help, now.crossing == before.crossing
  require has_some_of(before, now)
  claim if rules.still_fits(before, gap.to) and gap.exit.time <= gap.enter.time {
    gap.can_use_help() and gap.is_suited_by(now, help) and rules.is_clear(now, gap.to, help)
  }
}

// `now` has some of the bookings of `before`, and no others.
spec fn has_some_of(before: Play, now: Play) -> Bool {
  every place: Place {
    rules.booking(now, place) is none or rules.booking(now, place) == rules.booking(before, place)
  }
}

proof fn booked_in_real_gaps(before: Play, after: Play, gaps: [Gap]) {
  require rules.only_bookings_differ(before, after), are_booked_in(after, gaps)
  require every gap in gaps { gap.is_in(before) }
  claim rules.bookings_are_in_gaps(after)
}
