// Everything that the director has entered. It says nothing of whether the doubling works.
import json { Json }
import unicode
import ./rules
import ./times { Seconds }

pub type Side = left | right

// An entrance or an exit.
pub data Cue { time: Seconds, side: Side }

// What has to be done before an entrance: the change, or bringing its costume from the other wing.
pub type Kind = change | delivery

// A helper's booking for a chore. `side` is where it starts. A delivery takes no time if crossing
// takes none.
pub data Help { helper: Text, side: Side, start: Seconds, end: Seconds }
  where start <= end, "a booking can't end before it starts"

// `help` is booked for the change before the entrance, and `delivery` to bring its costume.
pub data Appearance { enter: Cue, exit: Cue, help: Help? = none, delivery: Help? = none }
  where enter.time < exit.time, "an exit has to come after its entrance"

// How long it takes to put a costume on, or to take it off.
pub data Effort { alone: Seconds, helped: Seconds }
  where helped <= alone, "it can't take longer with a helper",
    helped > 0 or alone == 0, "it takes at least a second with a helper"

pub data Costume { on: Effort, off: Effort }

pub data Role {
  name: Text,
  actor: Text? = none,
  costume: Costume,
  appearances: List<Appearance> = [],
}

pub data Actor { name: Text, is_approved: Bool = false }

pub data Play {
  title: Text = "Untitled play",
  // How long it takes to walk backstage from one side to the other.
  crossing: Seconds = 30,
  actors: List<Actor> = [],
  helpers: List<Text> = [],
  roles: List<Role> = [],
}

pub Play is Json { is_saved = true }

// Which appearance of which role, by their positions.
pub data Place { role: Size, number: Size }

// Which chore before which entrance.
pub data ChoreId { place: Place, kind: Kind }

// Why something that was typed, or read from a file, isn't accepted.
pub data Refusal { message: Text }

pub fn Side.letter(self) -> Str {
  if self is :left { "L" } else { "R" }
}

pub fn Side.other(self) -> Side {
  if self is :left { :right } else { :left }
}

// The wing in which the booking leaves its helper.
pub fn Help.ends_in(self, kind: Kind) -> Side {
  if kind is :delivery { @side.other() } else { @side }
}

pub fn Cue.text(self) -> Text { "{times.format(@time)} {@side.letter()}" }

pub fn Role.release_helpers(edit self) {
  claim @appearances.all(appearance => appearance.help is none and appearance.delivery is none)
  claim rules.same_role(old self, self)

  for edit appearance in @appearances { (appearance.help, appearance.delivery) = (none, none) }
}

pub fn Play.has_actor(self, name: Str) -> Bool { @actors.any(actor => actor.name == name) }

pub fn Play.at(self, place: Place) -> edit Appearance {
  @roles[place.role].appearances[place.number]
}

pub fn Play.booking(self, id: ChoreId) -> read Help? {
  if id.kind is :change { @at(id.place).help } else { @at(id.place).delivery }
}

pub fn Play.set_booking(edit self, id: ChoreId, take help: Help?) {
  if id.kind is :change { @at(id.place).help = help } else { @at(id.place).delivery = help }
}

// Returns the chores that have a helper.
pub fn Play.booked(self) -> List<ChoreId> {
  var ids = List<ChoreId>()
  for place in @places() {
    for kind in Kind.all {
      id = ChoreId { place, kind }
      if @booking(id) is not none { ids.push(id) }
    }
  }

  ids
}

pub fn Play.places(self) -> List<Place> {
  claim every place: Place { result.has(place) == rules.exists(self, place) }
  claim result.all_distinct(place => place)

  var places = List<Place>()
  for index, role in @roles {
    for number in 0..role.appearances.size {
      invariant every place: Place {
        places.has(place)
          == (rules.exists(self, place)
            and (place.role < index or (place.role == index and place.number < number)))
      }

      places.push(Place { role: index, number })
    }
  }

  places
}

pub fn Play.walk(self, from: Side, to: Side) -> Seconds {
  if from == to { 0 } else { @crossing }
}

// Fails unless the play makes sense, whoever plays what.
pub fn Play.check(self) {
  claim if succeeds { rules.helpers_are_in_the_company(self) }

  check_name(@title)
  check_names(@roles.map(role => role.name), "a role")
  check_names(@actors.map(actor => actor.name) + @helpers, "someone")

  for role in @roles {
    if role.actor is some(name) and not @has_actor(name) {
      fail Refusal { message: "{role.name} is played by {name}, who isn't an actor." }
    }

    for appearance in role.appearances {
      if appearance.help is some(help) and not @helpers.has(help.helper) {
        fail Refusal { message: "{role.name} is dressed by {help.helper}, who isn't a helper." }
      }

      if appearance.help is some(help) and help.start == help.end {
        fail Refusal { message: "A change has to end after it starts." }
      }

      if appearance.delivery is some(help) and not @helpers.has(help.helper) {
        fail Refusal {
          message: "{role.name}'s costume is delivered by {help.helper}, who isn't a helper.",
        }
      }
    }

    for index in 1..role.appearances.size {
      exit = role.appearances[index - 1].exit
      if role.appearances[index].enter.time < exit.time {
        fail Refusal { message: "{role.name} enters again before the exit at {exit.text()}." }
      }
    }
  }
}

fn check_name(name: Str) {
  if unicode.trim(name).is_empty() { fail Refusal { message: "A name can't be blank." } }
  if name.char_list().any(char => char.is_unsafe_to_print()) {
    fail Refusal { message: "A name can't have a control character in it." }
  }
}

fn check_names(names: [Text], noun: Str) {
  var seen = Set<Text>()
  for name in names {
    check_name(name)
    if not seen.add(unicode.name_key(name)) {
      fail Refusal { message: "There's already {noun} called {name}." }
    }
  }
}
