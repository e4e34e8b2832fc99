// Putting a helper's chores to the search for a timetable, which is in rota.stet. A rush is a run
// of jobs that follow each other too closely to be timed apart.
part of bookings

// Returns `wanted`, with the helper's other jobs in its rush. `listed` is in order of time.
fn rush_around(play: Play, listed: [Chore], wanted: Chore, helper: Str) -> List<Chore> {
  claim every chore in result { listed.has(chore) and is_rival(play, chore, wanted, helper) }
  claim if listed.has(wanted) { result.has(wanted) }

  // None of the helper's jobs that's left out can clash with one that's in.
  claim if are_in_order(play, listed, wanted, helper) {
    every outside in listed, inside in result {
      if is_rival(play, outside, wanted, helper) and not result.has(outside) {
        is_well_before(play, outside, inside) or is_well_before(play, inside, outside)
      }
    }
  }

  var rush = List<Chore>(), clear_at = 0
  for index, chore in listed {
    invariant every each in rush {
      listed[..index].has(each) and is_rival(play, each, wanted, helper)
    }

    invariant every each in listed[..index] {
      if is_rival(play, each, wanted, helper) { each.closes + play.crossing <= clear_at }
    }

    invariant if are_in_order(play, listed, wanted, helper) {
      every outside in listed[..index] {
        if is_rival(play, outside, wanted, helper) and not rush.has(outside) {
          rush.size > 0 and is_well_before(play, outside, rush[0])
        }
      }
    }

    invariant if are_in_order(play, listed, wanted, helper) {
      every each in rush { rush[0].opens <= each.opens }
    }

    is_helpers = play.booking(chore.id()) is some(help) and help.helper == helper
    if not is_helpers and chore != wanted { continue }

    if chore.opens >= clear_at {
      if rush.has(wanted) { break }
      rush.clear()
    }

    rush.push(chore)
    clear_at = max(clear_at, chore.closes + play.crossing)
  }

  rush
}

fn job(play: Play, chore: Chore, help: Help?) -> Job {
  Job {
    length: chore.length(play),
    windows: windows(play, chore),
    crosses: chore.kind is :delivery,
    booked: help.map(known => Slot { side: known.side, start: known.start }),
  }
}

fn windows(play: Play, chore: Chore) -> List<Window> {
  (gap, latest) = (chore.gap, chore.closes - chore.length(play))
  if chore.kind is :delivery {
    return [Window { side: gap.wing.other(), earliest: chore.opens, latest }]
  }

  sides: List<Side> = if gap.allows_either_wing {
    [gap.exit.side, gap.enter.side]
  } else {
    [gap.wing]
  }

  sides.map(side => Window {
    side,
    earliest: chore.opens + play.walk(gap.exit.side, side),
    latest: latest - play.walk(side, gap.enter.side),
  })
}
