// What the director entered, and how to say that a step has left it alone.
part of rules

// The two plays are the same in everything but their bookings and approvals.
pub spec fn same_entries(a: Play, b: Play) -> Bool {
  Play { ..a, actors: b.actors, roles: b.roles } == b
    and same_roles(a.roles, b.roles)
    and a.actors.size == b.actors.size
    and every index in 0..a.actors.size {
      Actor { ..a.actors[index], is_approved: b.actors[index].is_approved } == b.actors[index]
    }
}

// The two plays are the same in everything but their bookings.
pub spec fn only_bookings_differ(a: Play, b: Play) -> Bool {
  Play { ..a, roles: b.roles } == b and same_roles(a.roles, b.roles)
}

// The actor was in the company before, and has the same roles, with the same times and costumes.
pub spec fn same_lane(before: Play, after: Play, actor: Str) -> Bool {
  before.actors.any(each => each.name == actor)
    and same_roles(
      before.roles.filter(role => role.actor == actor),
      after.roles.filter(role => role.actor == actor),
    )
}

// The two roles are the same in everything but their bookings.
pub spec fn same_role(a: Role, b: Role) -> Bool {
  Role { ..a, appearances: b.appearances } == b
    and a.appearances.size == b.appearances.size
    and every number in 0..a.appearances.size {
      Appearance { ..a.appearances[number], help: none, delivery: none }
        == Appearance { ..b.appearances[number], help: none, delivery: none }
    }
}

// The same, for two lists of roles in the same order.
pub spec fn same_roles(a: [Role], b: [Role]) -> Bool {
  a.size == b.size and every index in 0..a.size { same_role(a[index], b[index]) }
}
