// A play whose approvals and bookings can be relied on. The screen, the saved file and the plots
// all come from a Plan.
import ./bookings
import ./lanes
import ./play { Play, Role }

pub type Plan { pub readonly play: Play }

// Drops the bookings that can't be kept, and the approval of each lane that doesn't work.
pub fn Plan.new(take play: Play) -> Plan {
  play.check()
  bookings.rebook(edit play)
  for index in 0..play.actors.size {
    if not lanes.works(play, play.actors[index].name) { play.actors[index].is_approved = false }
  }

  Plan { play }
}

// Returns the plan for an edited copy of this play. What the director approved was a certain set of
// roles, so a lane in which they differ has to be approved again.
pub fn Plan.revised(self, take draft: Play) -> Plan {
  for index in 0..draft.actors.size {
    name = draft.actors[index].name
    if roles_of(draft, name) != roles_of(@play, name) { draft.actors[index].is_approved = false }
  }

  Plan.new(draft)
}

// Returns this actor's roles without their bookings.
fn roles_of(play: Play, actor: Str) -> List<Role> {
  var roles = play.roles.filter(role => role.actor == actor)
  for edit role in roles {
    for edit appearance in role.appearances { appearance.help = none }
  }

  roles
}
