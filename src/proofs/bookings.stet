// The terms of the claims on booking a helper, and on the rush that the search is given.
part of bookings

// Each booking suits one of these chores.
spec fn are_booked_in(play: Play, listed: [Chore]) -> Bool {
  every id: ChoreId {
    if rules.booking(play, id) is some(help) {
      any chore in listed { chore.id() == id and chore.is_suited_by(play, help) }
    }
  }
}

spec fn is_rival(play: Play, chore: Chore, wanted: Chore, helper: Str) -> Bool {
  chore == wanted or rules.helper_at(play, chore.id()) == helper
}

// The chores that compete for this helper are listed in the order that they can begin.
spec fn are_in_order(play: Play, listed: [Chore], wanted: Chore, helper: Str) -> Bool {
  every i in 0..listed.size, j in i + 1..listed.size {
    if is_rival(play, listed[i], wanted, helper) and is_rival(play, listed[j], wanted, helper) {
      listed[i].opens <= listed[j].opens
    }
  }
}

// A helper has time to cross between these, whenever each of the two is done.
spec fn is_well_before(play: Play, first: Chore, second: Chore) -> Bool {
  first.closes + play.crossing <= second.opens
}
