// What becomes of the bookings after an edit or a shift, or when a play is opened.
part of rules

// Each change or delivery that has a helper afterward had the same one before.
pub spec fn adds_no_booking(before: Play, after: Play) -> Bool {
  every id: ChoreId {
    booking(after, id) is none or helper_at(after, id) == helper_at(before, id)
  }
}

// A booking that still fits keeps its helper, unless it's a change whose actor is left to fetch. If
// all of that helper's bookings fit, it keeps its time and its wing too.
pub spec fn keeps_what_fits(before: Play, after: Play) -> Bool {
  every id: ChoreId {
    if still_fits(before, id)
        and booking(before, id) is some(help)
        and not is_left_to_fetch(before, after, id) {
      helper_at(after, id) == help.helper
        and (booking(after, id) == help or not all_still_fit(before, help.helper))
    }
  }
}

// A lane that was edited is no longer approved, so there a booking that still fits always keeps its
// helper.
pub spec fn edited_lanes_keep_what_fits(before: Play, draft: Play, after: Play) -> Bool {
  every actor in draft.actors, id: ChoreId {
    if still_fits(draft, id) and plays(draft, actor.name, id.place) {
      same_lane(before, draft, actor.name) or helper_at(after, id) == helper_at(draft, id)
    }
  }
}

// This is the one exception to `keeps_what_fits`. The change has been dropped along with an
// optional delivery. A delivery that fits is always kept, so that's one which no longer fits.
pub spec fn is_left_to_fetch(before: Play, after: Play, id: ChoreId) -> Bool {
  id.kind is :change
    and is_approved_with_optional_delivery(before, id.place)
    and booking(after, id) is none
    and booking(after, ChoreId { place: id.place, kind: :delivery }) is none
}

// The lane is approved, and a delivery is booked for `b` that its actor can do without.
pub spec fn is_approved_with_optional_delivery(play: Play, b: Place) -> Bool {
  booking(play, ChoreId { place: b, kind: :delivery }) is not none
    and can_do_without_delivery(play, b)
    and any actor in play.actors { actor.is_approved and plays(play, actor.name, b) }
}

// The costume for `b` lies in the wrong wing, but with no helper at all the actor could fetch it.
pub spec fn can_do_without_delivery(play: Play, b: Place) -> Bool {
  opaque
  any a: Place {
    is_real_gap(play, a, b)
      and has_time_to_fetch(play, a, b)
      and ((any since: Int { is_astray(play, a, b, since) }) or not is_traceable(play, b))
  }
}

// There's nothing wrong with this booking. If two roles go off together just before its entrance,
// it has to suit a change from either. In a lane with a tie, only a change whose wing is beyond
// doubt counts.
pub spec fn still_fits(play: Play, id: ChoreId) -> Bool {
  opaque
  booking(play, id) is some(help)
    and is_clear(play, id, help)
    and enters_alone(play, id.place)
    and (any a: Place { is_real_gap(play, a, id.place) })
    and every a: Place {
      if is_real_gap(play, a, id.place) {
        is_timely(play, a, id, help)
          and ((id.kind is :change and not crosses(play, a, id.place))
            or (id.kind is :change and is_beyond_doubt(play, a, id.place, help.side))
            or (is_traceable(play, id.place) and follows_the_costumes(play, a, id, help)))
      }
    }
}

// Each of this helper's bookings still fits.
pub spec fn all_still_fit(play: Play, helper: Str) -> Bool {
  every id: ChoreId {
    if helper_at(play, id) == helper { still_fits(play, id) }
  }
}

// No other booking keeps this one's helper from being there.
pub spec fn is_clear(play: Play, id: ChoreId, help: Help) -> Bool {
  every other: ChoreId {
    if other != id and booking(play, other) is some(rival) {
      rival.helper != help.helper or are_apart(play, other.kind, rival, id.kind, help)
    }
  }
}
