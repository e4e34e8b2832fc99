// Booking helpers for costume changes and deliveries.
part proofs/bookings

import ./chores { Chore }
import ./play { ChoreId, Help, Kind, Place, Play, Side }
import ./rota { Job, Slot, Window }
import ./rules

pub fn count(play: Play) -> Size { play.booked().size }

// Returns the chores whose booking has kept its helper, but has another start or wing. The two
// plays have the same roles and entrances.
pub fn moved(before: Play, after: Play) -> List<ChoreId> {
  before.booked().filter(id => {
    before.booking(id) is some(was)
      and after.booking(id) is some(now)
      and now.helper == was.helper
      and (now.start != was.start or now.side != was.side)
  })
}

// Books this helper for a chore that can use help, in place of any other. The helper's nearby
// jobs are moved if they have to be. Returns false, and changes nothing, if there's still no room.
pub fn book(edit play: Play, chore: Chore, helper: Str) -> Bool {
  claim rules.only_bookings_differ(old play, play)
  claim if not result { play == old play }
  claim only_moves_aside(old play, play, chore.id(), helper)
  claim if result and chores.in_play(old play).has(chore) {
    rules.helper_at(play, chore.id()) == helper
  }

  book_among(edit play, chores.in_play(play), chore, helper)
}

// Books a helper for each change that needs one, where one is free, and then for each delivery.
// Earlier ones go first.
pub fn book_all(edit play: Play) {
  claim rules.only_bookings_differ(old play, play)

  listed = chores.in_play(play)
  for chore in listed.sorted_by(chore => chore.kind is :delivery) {
    if chore.verdict(play) is not :needs_helper { continue }
    for helper in copy play.helpers {
      if book_among(edit play, listed, chore, helper) { break }
    }
  }
}

// Brings the bookings into line after an edit. Those that still fit go first, so an edit in one
// lane never takes a helper from another. Next come those that an actor can't do without, and the
// rest get the room that's left. An approved actor whose delivery is dropped changes alone, if that
// leaves them time to fetch the costume.
pub fn rebook(edit play: Play) {
  claim rules.only_bookings_differ(old play, play)
  claim rules.helpers_are_apart(play)
  claim rules.bookings_are_in_gaps(play)
  claim rules.adds_no_booking(old play, play)
  claim rules.keeps_what_fits(old play, play)

  (before, listed) = (copy play, chores.in_play(play))
  release_all(edit play)

  var misfits = List<Chore>()
  for index, chore in listed {
    // The bookings come back one at a time, each as it was and for a chore that it suits.
    invariant are_booked_in(play, listed)
    invariant has_some_of(before, play) and rules.helpers_are_apart(play)
    invariant every done in listed[..index] {
      if rules.still_fits(before, done.id()) and done.gap.exit.time <= done.gap.enter.time {
        rules.booking(play, done.id()) is not none
      }
    }

    invariant every each in misfits { is_misfit(before, listed, each) }

    help = before.booking(chore.id()) else continue

    // A booking that still fits passes all of the tests below.
    proof fitting_booking_is_accepted(before, play, chore, help)
    if not chore.can_use_help(play) { continue }
    if chore.is_suited_by(play, help) and is_clear(before, chore.id(), help) {
      play.set_booking(chore.id(), help)
    } else {
      misfits.push(chore)
    }
  }

  prove every id: ChoreId {
    if rules.still_fits(before, id) { rules.booking(play, id) is not none }
  } by {
    fitting_booking_is_listed(before, listed, id)
  }

  refit_or_fetch(edit play, before, listed, misfits)
  proof booked_in_real_gaps(before, play, listed)
}

// Finds room for the misfits. A helper who's then taken off a change, so that its actor can fetch
// the costume, has more room, so the rest are placed afresh.
fn refit_or_fetch(edit play: Play, before: Play, listed: [Chore], take misfits: List<Chore>) {
  proved require every chore in listed { chore.is_in(before) }
  proved require can_refit(before, play, listed, misfits)
  claim is_rebooking(before, play, listed)

  loop {
    var refitted = copy play
    refit_all(edit refitted, before, listed, misfits)
    lost = lost_deliveries(refitted, before, listed)
    if lost.is_empty() {
      play = refitted
      return
    }

    for delivery in lost {
      proof unneeded_delivery_can_go(before, delivery)
      leave_to_fetch(edit play, before, listed, edit misfits, delivery.gap.to)
    }
  }
}

// Takes the helper off the change before this entrance, and gives up on its delivery.
fn leave_to_fetch(
  edit play: Play,
  before: Play,
  listed: [Chore],
  edit misfits: List<Chore>,
  place: Place,
) {
  proved require can_refit(before, play, listed, misfits)
  proved require rules.has_spare_delivery(before, place)
  proved require rules.booking(play, ChoreId { place, kind: :delivery }) is none
  claim can_refit(before, play, listed, misfits) and unbooks_nothing(play, old play)

  play.at(place).help = none
  misfits.retain(chore => chore.gap.to != place)
}

fn refit_all(edit play: Play, before: Play, listed: [Chore], misfits: [Chore]) {
  proved require can_refit(before, play, listed, misfits)
  claim is_rebooking(before, play, listed) and unbooks_nothing(old play, play)

  needed = misfits.filter(chore => chore.is_needed(play))
  optional = misfits.filter(chore => not chore.is_needed(play))
  refit(edit play, before, listed, needed)

  // A change that would cost an approval is put back only once its delivery has been.
  waiting = optional.filter(chore => would_cost_approval(play, chore))
  refit(edit play, before, listed, optional.filter(chore => not would_cost_approval(play, chore)))
  refit(edit play, before, listed, waiting.filter(chore => not would_cost_approval(play, chore)))
}

// Returns the dropped deliveries whose changes have to lose their helpers too. It leaves out one
// that has room once the helpers have been taken off the changes of the others.
fn lost_deliveries(play: Play, before: Play, listed: [Chore]) -> List<Chore> {
  claim every chore in result {
    listed.has(chore) and strands_its_change(play, before, chore)
  }

  var dropped = listed.filter(chore => strands_its_change(play, before, chore))
  dropped.sort_by(chore => (chore.can_use_help(play), chore.closes))

  var lost = List<Chore>(), trial = copy play
  for chore in dropped {
    help = before.booking(chore.id()) else panic("a dropped delivery had a booking")

    // The first has just been tried, and no room has been made since.
    if lost.is_empty()
        or not (chore.can_use_help(trial) and book_among(edit trial, listed, chore, help.helper)) {
      trial.set_booking(chores.change(chore.gap).id(), none)
      lost.push(chore)
    }
  }

  lost
}

// Whether this is a dropped delivery in an approved lane, whose actor could fetch the costume if
// the change had no helper.
fn strands_its_change(play: Play, before: Play, chore: Chore) -> Bool {
  chore.kind is :delivery
    and before.booking(chore.id()) is not none
    and play.booking(chore.id()) is none
    and play.at(chore.gap.to).help is not none
    and not chore.is_needed(before)
    and chore.gap.actor(before).is_approved
}

// A helper for a change stops the actor from fetching its costume.
fn would_cost_approval(play: Play, chore: Chore) -> Bool {
  chore.kind is :change and chore.gap.is_fetched(play) and chore.gap.actor(play).is_approved
}

// Gives these chores the helpers that they had before. Each keeps its time and wing if it can. The
// others are then moved, or else dropped.
fn refit(edit play: Play, before: Play, listed: [Chore], misfits: [Chore]) {
  proved require can_refit(before, play, listed, misfits)
  claim is_rebooking(before, play, listed) and unbooks_nothing(old play, play)

  var displaced = List<(Chore, Text)>()
  for chore in misfits {
    invariant is_rebooking(before, play, listed) and unbooks_nothing(old play, play)
    invariant every (each, helper) in displaced {
      misfits.has(each) and rules.helper_at(before, each.id()) == helper
    }

    help = before.booking(chore.id()) else panic("a misfit had a booking")
    if not reserve(edit play, chore, help) { displaced.push((chore, help.helper)) }
  }

  for (chore, helper) in displaced {
    // This moves only the bookings of a helper who had one that didn't fit, and unbooks nobody.
    invariant is_rebooking(before, play, listed) and unbooks_nothing(old play, play)

    _ = book_among(edit play, listed, chore, helper)
  }
}

fn release_all(edit play: Play) {
  claim rules.only_bookings_differ(old play, play)
  claim every role in play.roles {
    role.appearances.all(appearance => appearance.help is none and appearance.delivery is none)
  }

  for edit role in play.roles { role.release_helpers() }
}

// Makes a booking that's new or didn't fit. Returns false if it doesn't suit the chore, or if the
// helper can't be there for all of it.
fn reserve(edit play: Play, chore: Chore, help: Help) -> Bool {
  claim result == (chore.is_suited_by(play, help) and rules.is_clear(old play, chore.id(), help))
  claim every id: ChoreId {
    rules.booking(play, id)
      == if result and id == chore.id() { help } else { rules.booking(old play, id) }
  }

  claim rules.only_bookings_differ(old play, play)
  claim if rules.helpers_are_apart(old play) { rules.helpers_are_apart(play) }

  if not (chore.is_suited_by(play, help) and is_clear(play, chore.id(), help)) { return false }

  play.set_booking(chore.id(), help)
  true
}

// Whether no other booking keeps this one's helper from being there.
fn is_clear(play: Play, id: ChoreId, help: Help) -> Bool {
  claim result == rules.is_clear(play, id, help)

  for index, role in play.roles {
    for number, other in role.appearances {
      place = Place { role: index, number }
      if other.help is some(booked)
          and clash(play, :change, booked, id.kind, help)
          and id != ChoreId { place, kind: :change } {
        return false
      }

      if other.delivery is some(booked)
          and clash(play, :delivery, booked, id.kind, help)
          and id != ChoreId { place, kind: :delivery } {
        return false
      }
    }
  }

  true
}

fn clash(play: Play, a_kind: Kind, a: Help, b_kind: Kind, b: Help) -> Bool {
  // Nearly all pairs are far apart, and that's the quickest thing to test.
  if a.end + play.crossing <= b.start or b.end + play.crossing <= a.start { return false }

  a.end + play.walk(a.ends_in(a_kind), b.side) > b.start
    and b.end + play.walk(b.ends_in(b_kind), a.side) > a.start
    and a.helper == b.helper
}

fn book_among(edit play: Play, listed: [Chore], wanted: Chore, helper: Str) -> Bool {
  require wanted.can_use_help(play)
  claim if result and listed.has(wanted) { rules.helper_at(play, wanted.id()) == helper }
  claim if not result { play == old play }
  claim only_moves_aside(old play, play, wanted.id(), helper)
  claim if are_booked_in(old play, listed) { are_booked_in(play, listed) }
  claim rules.only_bookings_differ(old play, play)
  claim if rules.helpers_are_apart(old play) { rules.helpers_are_apart(play) }

  rush = rush_around(play, listed, wanted, helper)
  jobs = rush.map(
    chore => job(play, chore, if chore == wanted { none } else { play.booking(chore.id()) })
  )
  slots = rota.make_room(jobs, play.crossing) else return false

  // A rush can be long, so the bookings that stay as they are aren't made again.
  for index, chore in rush {
    invariant every id: ChoreId {
      rules.booking(play, id) == rules.booking(old play, id) or rush.any(each => each.id() == id)
    }

    invariant if are_booked_in(old play, listed) { are_booked_in(play, listed) }
    invariant if rules.helpers_are_apart(old play) { rules.helpers_are_apart(play) }

    if jobs[index].booked != slots[index] { play.set_booking(chore.id(), none) }
  }

  for index, chore in rush {
    invariant every id: ChoreId {
      rules.booking(play, id) == rules.booking(old play, id) or rush.any(each => each.id() == id)
    }

    invariant every i in 0..index { rules.helper_at(play, rush[i].id()) == helper }

    if play.booking(chore.id())?.helper == helper { continue }

    slot = slots[index]
    help = Help { helper, side: slot.side, start: slot.start, end: slot.start + chore.length(play) }
    if not reserve(edit play, chore, help) { panic("a timetable can be kept") }
  }

  true
}

// Returns `wanted`, with those of the helper's jobs that follow each other too closely to be
// timed apart from it. `listed` is in order of time.
fn rush_around(play: Play, listed: [Chore], wanted: Chore, helper: Str) -> List<Chore> {
  claim every chore in result { listed.has(chore) and is_rival(play, chore, wanted, helper) }
  claim if listed.has(wanted) { result.has(wanted) }

  // None of the helper's jobs that's left out can clash with one that's in.
  claim if are_in_order(play, listed, wanted, helper) {
    every outside in listed, inside in result {
      if is_rival(play, outside, wanted, helper) and not result.has(outside) {
        is_well_before(play, outside, inside) or is_well_before(play, inside, outside)
      }
    }
  }

  var rush = List<Chore>(), clear_at = 0
  for index, chore in listed {
    invariant every each in rush {
      listed[..index].has(each) and is_rival(play, each, wanted, helper)
    }

    invariant every each in listed[..index] {
      if is_rival(play, each, wanted, helper) { each.closes + play.crossing <= clear_at }
    }

    invariant if are_in_order(play, listed, wanted, helper) {
      every outside in listed[..index] {
        if is_rival(play, outside, wanted, helper) and not rush.has(outside) {
          rush.size > 0 and is_well_before(play, outside, rush[0])
        }
      }
    }

    invariant if are_in_order(play, listed, wanted, helper) {
      every each in rush { rush[0].opens <= each.opens }
    }

    is_helpers = play.booking(chore.id()) is some(help) and help.helper == helper
    if not is_helpers and chore != wanted { continue }

    if chore.opens >= clear_at {
      if rush.has(wanted) { break }
      rush.clear()
    }

    rush.push(chore)
    clear_at = max(clear_at, chore.closes + play.crossing)
  }

  rush
}

fn job(play: Play, chore: Chore, help: Help?) -> Job {
  Job {
    length: chore.length(play),
    windows: windows(play, chore),
    crosses: chore.kind is :delivery,
    booked: help.map(known => Slot { side: known.side, start: known.start }),
  }
}

fn windows(play: Play, chore: Chore) -> List<Window> {
  (gap, latest) = (chore.gap, chore.closes - chore.length(play))
  if chore.kind is :delivery {
    return [Window { side: gap.wing.other(), earliest: chore.opens, latest }]
  }

  sides: List<Side> = if gap.allows_either_wing {
    [gap.exit.side, gap.enter.side]
  } else {
    [gap.wing]
  }

  sides.map(side => Window {
    side,
    earliest: chore.opens + play.walk(gap.exit.side, side),
    latest: latest - play.walk(side, gap.enter.side),
  })
}

// Apart from `wanted`, which may go to this helper, no chore gains or loses a helper, and no other
// helper's is moved.
pub spec fn only_moves_aside(before: Play, after: Play, wanted: ChoreId, helper: Str) -> Bool {
  every id: ChoreId {
    rules.booking(after, id) == rules.booking(before, id)
      or (rules.helper_at(after, id) == helper
        and (id == wanted or rules.helper_at(before, id) == helper))
  }
}

spec fn is_rival(play: Play, chore: Chore, wanted: Chore, helper: Str) -> Bool {
  chore == wanted or rules.helper_at(play, chore.id()) == helper
}

// The chores that compete for this helper are listed in the order that they can begin.
spec fn are_in_order(play: Play, listed: [Chore], wanted: Chore, helper: Str) -> Bool {
  every i in 0..listed.size, j in i + 1..listed.size {
    if is_rival(play, listed[i], wanted, helper) and is_rival(play, listed[j], wanted, helper) {
      listed[i].opens <= listed[j].opens
    }
  }
}

// A helper has time to cross between these, whenever each of the two is done.
spec fn is_well_before(play: Play, first: Chore, second: Chore) -> Bool {
  first.closes + play.crossing <= second.opens
}

// Each booking suits one of these chores.
spec fn are_booked_in(play: Play, listed: [Chore]) -> Bool {
  every id: ChoreId {
    if rules.booking(play, id) is some(help) {
      any chore in listed { chore.id() == id and chore.is_suited_by(play, help) }
    }
  }
}

// The chore had a booking that no longer fits.
spec fn is_misfit(before: Play, listed: [Chore], chore: Chore) -> Bool {
  listed.has(chore)
    and rules.booking(before, chore.id()) is not none
    and not rules.still_fits(before, chore.id())
}

// What holds from the time that the bookings which still fit are back.
spec fn is_rebooking(before: Play, now: Play, listed: [Chore]) -> Bool {
  rules.only_bookings_differ(before, now)
    and rules.helpers_are_apart(now)
    and are_booked_in(now, listed)
    and rules.adds_no_booking(before, now)
    and rules.keeps_what_fits(before, now)
}

// None of these misfits is a delivery whose change has already lost its helper for want of it.
spec fn can_refit(before: Play, now: Play, listed: [Chore], misfits: [Chore]) -> Bool {
  is_rebooking(before, now, listed) and every chore in misfits {
    change = ChoreId { place: chore.gap.to, kind: :change }
    is_misfit(before, listed, chore)
      and (rules.booking(now, change) is not none or not rules.still_fits(before, change))
  }
}

spec fn unbooks_nothing(earlier: Play, now: Play) -> Bool {
  every id: ChoreId {
    rules.booking(earlier, id) is none or rules.booking(now, id) is not none
  }
}

// `now` has some of the bookings of `before`, and no others.
spec fn has_some_of(before: Play, now: Play) -> Bool {
  every id: ChoreId {
    rules.booking(now, id) is none or rules.booking(now, id) == rules.booking(before, id)
  }
}
