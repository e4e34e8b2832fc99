// Booking helpers for costume changes and deliveries. refitting.stet has what becomes of the
// bookings after an edit, and rushes.stet builds the jobs for the search.
part refitting, rushes, proofs/bookings, proofs/refitting

import ./chores { Chore }
import ./fetches
import ./lanes { Gap }
import ./play { ChoreId, Help, Kind, Place, Play, Side }
import ./rota { Job, Slot, Window }
import ./rules

pub fn count(play: Play) -> Size { play.booked().size }

// Returns the chores whose booking has kept its helper, but has another start or wing. The two
// plays have the same roles and entrances.
pub fn moved(before: Play, after: Play) -> List<ChoreId> {
  before.booked().filter(id => {
    before.booking(id) is some(was)
      and after.booking(id) is some(now)
      and now.helper == was.helper
      and (now.start != was.start or now.side != was.side)
  })
}

// Books this helper for a chore that can use help, in place of any other. The helper's nearby
// jobs are moved if they have to be. Returns false, and changes nothing, if there's still no room.
pub fn book(edit play: Play, chore: Chore, helper: Str) -> Bool {
  claim rules.only_bookings_differ(old play, play)
  claim if not result { play == old play }
  claim rules.only_moves_aside(old play, play, chore.id(), helper)
  claim if result and chores.in_play(old play).has(chore) {
    rules.helper_at(play, chore.id()) == helper
  }

  book_among(edit play, chores.in_play(play), chore, helper)
}

// Books a helper for each change that needs one, where one is free, and then for each delivery.
// Earlier ones go first.
pub fn book_all(edit play: Play) {
  claim rules.only_bookings_differ(old play, play)

  listed = chores.in_play(play)
  for chore in listed.sorted_by(chore => chore.kind is :delivery) {
    if chore.verdict(play) is not :needs_helper { continue }
    for helper in copy play.helpers {
      if book_among(edit play, listed, chore, helper) { break }
    }
  }
}

// The same as `book`, given the play's chores. The search proposes a timetable, and `reserve`
// checks each booking in it.
fn book_among(edit play: Play, listed: [Chore], wanted: Chore, helper: Str) -> Bool {
  require wanted.can_use_help(play)
  claim if result and listed.has(wanted) { rules.helper_at(play, wanted.id()) == helper }
  claim if not result { play == old play }
  claim rules.only_moves_aside(old play, play, wanted.id(), helper)
  claim if are_booked_in(old play, listed) { are_booked_in(play, listed) }
  claim rules.only_bookings_differ(old play, play)
  claim if rules.helpers_are_apart(old play) { rules.helpers_are_apart(play) }

  rush = rush_around(play, listed, wanted, helper)
  jobs = rush.map(
    chore => job(play, chore, if chore == wanted { none } else { play.booking(chore.id()) })
  )
  slots = rota.make_room(jobs, play.crossing) else return false

  // A rush can be long, so the bookings that stay as they are aren't made again.
  for index, chore in rush {
    invariant every id: ChoreId {
      rules.booking(play, id) == rules.booking(old play, id) or rush.any(each => each.id() == id)
    }

    invariant if are_booked_in(old play, listed) { are_booked_in(play, listed) }
    invariant if rules.helpers_are_apart(old play) { rules.helpers_are_apart(play) }

    if jobs[index].booked != slots[index] { play.set_booking(chore.id(), none) }
  }

  for index, chore in rush {
    invariant every id: ChoreId {
      rules.booking(play, id) == rules.booking(old play, id) or rush.any(each => each.id() == id)
    }

    invariant every i in 0..index { rules.helper_at(play, rush[i].id()) == helper }

    if play.booking(chore.id())?.helper == helper { continue }

    slot = slots[index]
    help = Help { helper, side: slot.side, start: slot.start, end: slot.start + chore.length(play) }
    if not reserve(edit play, chore, help) { panic("a timetable can be kept") }
  }

  true
}

// Makes a booking that's new or didn't fit. Returns false if it doesn't suit the chore, or if the
// helper can't be there for all of it.
fn reserve(edit play: Play, chore: Chore, help: Help) -> Bool {
  claim result == (chore.is_suited_by(play, help) and rules.is_clear(old play, chore.id(), help))
  claim every id: ChoreId {
    rules.booking(play, id)
      == if result and id == chore.id() { help } else { rules.booking(old play, id) }
  }

  claim rules.only_bookings_differ(old play, play)
  claim if rules.helpers_are_apart(old play) { rules.helpers_are_apart(play) }

  if not (chore.is_suited_by(play, help) and is_clear(play, chore.id(), help)) { return false }

  play.set_booking(chore.id(), help)
  true
}

// Whether no other booking keeps this one's helper from being there.
fn is_clear(play: Play, id: ChoreId, help: Help) -> Bool {
  claim result == rules.is_clear(play, id, help)

  for index, role in play.roles {
    for number, other in role.appearances {
      place = Place { role: index, number }
      if other.help is some(booked)
          and clash(play, :change, booked, id.kind, help)
          and id != ChoreId { place, kind: :change } {
        return false
      }

      if other.delivery is some(booked)
          and clash(play, :delivery, booked, id.kind, help)
          and id != ChoreId { place, kind: :delivery } {
        return false
      }
    }
  }

  true
}

fn clash(play: Play, a_kind: Kind, a: Help, b_kind: Kind, b: Help) -> Bool {
  // Nearly all pairs are far apart, and that's the quickest thing to test.
  if a.end + play.crossing <= b.start or b.end + play.crossing <= a.start { return false }

  a.end + play.walk(a.ends_in(a_kind), b.side) > b.start
    and b.end + play.walk(b.ends_in(b_kind), a.side) > a.start
    and a.helper == b.helper
}
