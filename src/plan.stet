// A play whose approvals and bookings can be relied on. The screen, the saved file and the plots
// all come from a Plan.
import ./bookings
import ./lanes
import ./play { ChoreId, Play, Role }
import ./rules
import ./shift { Shift }

pub type Plan { pub readonly play: Play }
  // Two roles that are onstage together are never approved for one actor.
  claim every actor in @play.actors {
    if actor.is_approved { rules.never_meets(@play, actor.name) }
  }
  // In an approved lane, each gap covers both the change and any walk to the other side.
  claim every actor in @play.actors {
    if actor.is_approved { rules.gaps_are_covered(@play, actor.name) }
  }
  // In an approved lane, each costume that lies in the wrong wing is delivered or fetched in time.
  claim every actor in @play.actors {
    if actor.is_approved { rules.costumes_are_brought(@play, actor.name) }
  }
  // So no actor in one is left without a costume, whichever wings the helpers were booked in.
  claim every actor in @play.actors {
    if actor.is_approved { rules.costumes_are_at_hand(@play, actor.name) }
  }
  // A helper is never counted on for two jobs at once.
  claim rules.helpers_are_apart(@play)
  // Each booking is for a change that an actor really has, and is at a time and in a wing that
  // suit it and its costumes.
  claim rules.bookings_suit_their_jobs(@play)
  // Each booking is of somebody who gets a plot.
  claim rules.helpers_are_in_the_company(@play)

// Drops the bookings that can't be kept, and the approval of each lane that doesn't work.
pub fn Plan.new(take play: Play) -> Plan {
  // Any play that makes sense is accepted, just as it was entered.
  claim if (old play).check() returns _ { succeeds }
  claim if succeeds { rules.same_entries(old play, result.play) }
  claim if succeeds { rules.adds_no_booking(old play, result.play) }
  claim if succeeds { rules.keeps_what_fits(old play, result.play) }

  // An approval is kept exactly when the lane works.
  claim if succeeds {
    result.play.actors.size == (old play).actors.size and every index, actor in result.play.actors {
      actor.is_approved
        == ((old play).actors[index].is_approved and rules.works(result.play, actor.name))
    }
  }

  play.check()
  settled(play)
}

// The same, for a play that has passed its check.
fn settled(take play: Play) -> Plan {
  proved require rules.helpers_are_in_the_company(play)
  claim rules.same_entries(old play, result.play)
  claim rules.adds_no_booking(old play, result.play)
  claim rules.keeps_what_fits(old play, result.play)
  claim every index, actor in result.play.actors {
    actor.is_approved
      == ((old play).actors[index].is_approved and rules.works(result.play, actor.name))
  }

  bookings.refit(edit play)
  spec booked = play
  for index in 0..play.actors.size {
    invariant every at, actor in play.actors {
      actor.is_approved
        == (booked.actors[at].is_approved and (at >= index or rules.works(booked, actor.name)))
    }

    proof rules.approvals_change_no_lane(booked, play, play.actors[index].name)
    if not lanes.works(play, play.actors[index].name) { play.actors[index].is_approved = false }
  }

  proof rules.same_room(booked, play)

  prove every actor in play.actors {
    if actor.is_approved { rules.costumes_are_at_hand(play, actor.name) }
  } by {
    rules.working_lane_has_its_costumes(play, actor.name)
  }

  Plan { play }
}

// Returns the plan for an edited copy of this play. What the director approved was a certain actor
// in a certain set of roles, so a lane in which either differs has to be approved again.
pub fn Plan.revised(self, draft: Play) -> Plan {
  claim if draft.check() returns _ { succeeds }
  claim if succeeds { rules.same_entries(draft, result.play) }
  claim if succeeds { rules.adds_no_booking(draft, result.play) }
  claim if succeeds { rules.keeps_what_fits(draft, result.play) }
  claim if succeeds { rules.edited_lanes_keep_what_fits(@play, draft, result.play) }

  // An approval is kept exactly when the lane is as it was, and works.
  claim if succeeds {
    every index, actor in result.play.actors {
      actor.is_approved
        == (draft.actors[index].is_approved
          and rules.same_lane(@play, draft, actor.name)
          and rules.works(result.play, actor.name))
    }
  }

  draft.check()

  // These approvals go first, so that no booking is dropped for the sake of one.
  var play = copy draft
  for index in 0..play.actors.size {
    invariant every at, actor in play.actors {
      actor.is_approved
        == (draft.actors[at].is_approved
          and (at >= index or rules.same_lane(@play, draft, actor.name)))
    }

    if not has_same_lane(@play, draft, play.actors[index].name) {
      play.actors[index].is_approved = false
    }
  }

  proof rules.approvals_change_no_fit(draft, play)
  settled(play)
}

// Returns the plan with its later cues moved. That isn't an edit of anyone's roles, so a lane that
// still works stays approved.
pub fn Plan.shifted(self, shift: Shift) -> Plan {
  claim succeeds == rules.can_shift(@play, shift.from, shift.amount)
  claim if succeeds {
    rules.is_shifted(@play, result.play, shift.from, shift.amount)
  }

  claim if succeeds { rules.adds_no_booking(@play, result.play) }
  claim if succeeds {
    shift.applied_to(@play) returns carried and rules.keeps_what_fits(carried, result.play)
  }

  // An approval is kept exactly when the lane works.
  claim if succeeds {
    every index, actor in result.play.actors {
      actor.is_approved
        == (@play.actors[index].is_approved and rules.works(result.play, actor.name))
    }
  }

  draft = shift.applied_to(@play)
  Plan.new(draft) catch e {
    panic("a shift keeps each role's cues in order: {e.message}")
  }
}

fn has_same_lane(before: Play, after: Play, actor: Str) -> Bool {
  claim result == rules.same_lane(before, after, actor)

  before.has_actor(actor) and roles_of(before, actor) == roles_of(after, actor)
}

// Returns this actor's roles without their bookings.
fn roles_of(play: Play, actor: Str) -> List<Role> {
  claim rules.same_roles(play.roles.filter(role => role.actor == actor), result)
  claim every role in result {
    role.appearances.all(appearance => appearance.help is none and appearance.delivery is none)
  }

  var roles = play.roles.filter(role => role.actor == actor)
  for edit role in roles { role.release_helpers() }
  roles
}
