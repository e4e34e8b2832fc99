// Random plays that are busy backstage. Each actor's gaps are about as long as their changes, and
// come at about the same time as everyone else's, so that the helpers are in demand.
import random { Rng }
import ./bookings
import ./chores
import ./fetches
import ./lanes { Gap }
import ./model
import ./plan { Plan }
import ./play { Actor, Costume, Effort, Play, Role, Side }
import ./samples { onstage }

const company: List<Str> = ["Ann", "Bob", "Cy", "Di"]
const roles_each = 3

// Returns `count` plans, with some helpers booked and most of the lanes that work approved.
pub fn plans(seed: u64, count: Size) -> List<Plan> {
  var rng = random.new(seed), made = List<Plan>()
  for _ in 0..count {
    var play = unbooked_play(edit rng)
    book_some(edit rng, edit play)
    for edit actor in play.actors { actor.is_approved = rng.chance(0.8) }
    made.push(Plan.new(play) catch e { panic("a drawn play is valid: {e.message}") })
  }

  made
}

fn unbooked_play(edit rng: Rng) -> Play {
  names = company[..rng.between(2, company.size)]
  var roles = List<Role>()
  for name in names { roles += lane(edit rng, name) }

  // A role in the wrong lane is what makes an actor meet themselves.
  for edit role in roles {
    if rng.chance(0.2) {
      role.actor = names.get(rng.below(names.size + 1)).map(name => Text(name))
    }
  }

  rng.shuffle(edit roles)
  Play {
    title: "Drawn",
    crossing: rng.below(7),
    actors: names.map(name => Actor { name }),
    helpers: ["Pat", "Sam"],
    roles,
  }
}

fn lane(edit rng: Rng, actor: Str) -> List<Role> {
  var roles = List<Role>()
  for number in 0..roles_each {
    costume = Costume { on: effort(edit rng), off: effort(edit rng) }
    roles.push(Role { name: "{actor}{number}", actor, costume })
  }

  var enter = rng.below(8)
  for _ in 0..rng.between(3, 5) {
    exit = enter + rng.between(1, 8)
    appearance = onstage(enter, side(edit rng), exit, side(edit rng))
    roles[rng.below(roles_each)].appearances.push(appearance)

    // Some gaps are long enough to fetch a costume in.
    enter = exit + rng.below(18) + if rng.chance(0.2) { 18 } else { 0 }
  }

  roles
}

fn effort(edit rng: Rng) -> Effort {
  helped = rng.below(5)
  Effort { alone: if helped == 0 { 0 } else { helped + rng.below(8) }, helped }
}

fn side(edit rng: Rng) -> Side {
  if rng.chance(0.5) { :left } else { :right }
}

fn book_some(edit rng: Rng, edit play: Play) {
  var listed = chores.in_play(play).filter(chore => chore.can_use_help(play))
  rng.shuffle(edit listed)
  for chore in listed {
    helper = if rng.chance(0.75) { "Pat" } else { "Sam" }

    // Either booking puts an end to a fetch.
    chance = if fetches.made_in(play, chore.gap) is not none { 0.3 } else { 0.7 }
    if rng.chance(chance) { _ = bookings.book(edit play, chore, helper) }
  }
}

// Returns what the model knows of a change, whatever the play's bookings are.
pub fn change_in(play: Play, gap: Gap) -> model.Change {
  var bare = copy play
  for edit role in bare.roles { role.release_helpers() }
  changes = model.changes(bare, lanes.gaps(play, gap.actor(play).name))
  changes.get(gap.to) else panic("the gap has a change")
}
