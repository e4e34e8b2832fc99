// Edits that have to keep one part of a play in step with another.
import ./play { Actor, Help, Place, Play }

// Something that the director can select, to edit or to remove it.
pub type Item = role(Size) | appearance(Place) | actor(Size) | helper(Size)

pub fn describe(play: Play, item: Item) -> Text {
  match item {
    :role(index) => play.roles[index].name
    :appearance(place) => "{play.roles[place.role].name} at {play.at(place).enter.text()}"
    :actor(index) => play.actors[index].name
    :helper(index) => play.helpers[index]
  }
}

// A helper is booked to dress a certain actor, so a role leaves its bookings behind when it moves.
pub fn cast(edit play: Play, role: Size, actor: Text?) {
  if play.roles[role].actor == actor { return }
  play.roles[role].actor = actor
  play.roles[role].release_helpers()
}

pub fn rename_actor(edit play: Play, index: Size, name: Str) {
  old_name = replace(edit play.actors[index].name, name)
  for edit role in play.roles {
    if role.actor == old_name { role.actor = name }
  }
}

pub fn rename_helper(edit play: Play, index: Size, name: Str) {
  old_name = replace(edit play.helpers[index], name)
  for id in play.booked() {
    if play.booking(id) is some(help) and help.helper == old_name {
      play.set_booking(id, Help { ..help, helper: name })
    }
  }
}

pub fn remove(edit play: Play, item: Item) {
  match item {
    :role(index) => _ = play.roles.remove(index)
    :appearance(place) => _ = play.roles[place.role].appearances.remove(place.number)
    :actor(index) => {
      actor: Actor = play.actors.remove(index)
      for role in 0..play.roles.size {
        if play.roles[role].actor == actor.name { cast(edit play, role, none) }
      }
    }
    :helper(index) => {
      helper = play.helpers.remove(index)
      for id in play.booked() {
        if play.booking(id)?.helper == helper { play.set_booking(id, none) }
      }
    }
  }
}
