// The forms in which the director types, and what each does to the play.
import unicode
import ./edits { Item }
import ./play { Actor, Appearance, Costume, Cue, Effort, Place, Play, Refusal, Role, Side }
import ./shift { Shift }
import ./times { Offset, Seconds, format }

pub type Subject =
  | details
  | shift
  | new_role
  | new_appearance(Size)
  | new_actor
  | new_helper
  | item(Item)

pub data Field { label: Text, text: Text = "", hint: Text = "" }

pub data Form { subject: Subject, title: Text, fields: List<Field>, error: Text = "" }

// What a form that's been filled in asks for. A revision has the play as it would be, and the item
// that the form made or changed.
pub type Request = shift(Shift) | revision(draft: Play, item: Item?)

pub fn Form.new(play: Play, subject: Subject) -> Form {
  title: Text = match subject {
    :details => "The play"
    :shift => "Shift the later cues"
    :new_role => "New role"
    :new_appearance(role) => "New entrance and exit for {play.roles[role].name}"
    :new_actor => "New actor"
    :new_helper => "New helper"
    :item(item) => "Edit {edits.describe(play, item)}"
  }

  fields: List<Field> = match subject {
    :details => [
      Field { label: "Title", text: play.title },
      Field { label: "Backstage crossing", text: format(play.crossing), hint: "such as 0:30" },
    ]
    :shift => [
      Field { label: "From", hint: "such as 12:00" },
      Field { label: "By", hint: "1:30 for later, -1:30 for earlier" },
    ]
    :new_role => role_fields(none)
    :item(:role(index)) => role_fields(play.roles[index])
    :new_appearance(_) => appearance_fields(none)
    :item(:appearance(place)) => appearance_fields(play.at(place))
    :new_actor | :new_helper => [Field { label: "Name" }]
    :item(item) => [Field { label: "Name", text: edits.describe(play, item) }]
  }

  Form { subject, title, fields }
}

fn role_fields(role: Role?) -> List<Field> {
  name: List<Field> = [Field { label: "Name", text: role?.name else "" }]
  name + effort_fields("Put on", role?.costume.on) + effort_fields("Take off", role?.costume.off)
}

fn effort_fields(verb: Str, effort: Effort?) -> List<Field> {
  alone = effort.map(known => format(known.alone)) else ""
  helped = if effort is some(known) and known.helped < known.alone {
    format(known.helped)
  } else {
    ""
  }

  [
    Field { label: "{verb}, alone", text: alone, hint: "such as 45 or 1:30" },
    Field { label: "{verb}, helped", text: helped, hint: "blank if it's no quicker" },
  ]
}

fn appearance_fields(appearance: Appearance?) -> List<Field> {
  [
    Field { label: "Enters", text: appearance?.enter.text() else "", hint: "such as 12:30 L" },
    Field { label: "Exits", text: appearance?.exit.text() else "", hint: "such as 1:04:10 R" },
  ]
}

// Fails if a field can't be read.
pub fn Form.request(self, take play: Play) -> Request {
  name = Text(unicode.trim(@fields[0].text))
  item: Item? = match @subject {
    :shift => return :shift(@shift())
    :details => {
      (play.title, play.crossing) = (name, read_length(@fields[1]))
      none
    }
    :new_role => {
      play.roles.push(Role { name, costume: @costume() })
      :role(play.roles.size - 1)
    }
    :new_appearance(role) => add_appearance(edit play, role, @appearance())
    :new_actor => {
      play.actors.push(Actor { name })
      :actor(play.actors.size - 1)
    }
    :new_helper => {
      play.helpers.push(name)
      :helper(play.helpers.size - 1)
    }
    :item(:role(index)) => {
      (play.roles[index].name, play.roles[index].costume) = (name, @costume())
      :role(index)
    }
    :item(:appearance(place)) => {
      typed = @appearance()
      was = play.roles[place.role].appearances.remove(place.number)
      add_appearance(edit play, place.role, Appearance {
        ..was,
        enter: typed.enter,
        exit: typed.exit,
      })
    }
    :item(:actor(index)) => {
      edits.rename_actor(edit play, index, name)
      :actor(index)
    }
    :item(:helper(index)) => {
      edits.rename_helper(edit play, index, name)
      :helper(index)
    }
  }

  :revision(play, item)
}

fn add_appearance(edit play: Play, role: Size, take appearance: Appearance) -> Item {
  number = play.roles[role].appearances.count(other => other.enter.time < appearance.enter.time)
  play.roles[role].appearances.insert(number, appearance)
  :appearance(Place { role, number })
}

fn Form.shift(self) -> Shift {
  from =
    parse_time(@fields[0].text.trim()) else fail @fields[0].refusal("type a time, such as 12:00")
  amount = parse_offset(@fields[1].text.trim())
    else fail @fields[1].refusal("type an amount, such as 1:30 or -1:30")
  Shift { from, amount }
}

fn Form.costume(self) -> Costume {
  Costume { on: read_effort(@fields[1], @fields[2]), off: read_effort(@fields[3], @fields[4]) }
}

fn Form.appearance(self) -> Appearance {
  (enter, exit) = (read_cue(@fields[0]), read_cue(@fields[1]))
  if exit.time <= enter.time { fail @fields[1].refusal("it has to come after the entrance") }
  Appearance { enter, exit }
}

fn Field.refusal(self, reason: Str) -> Refusal { Refusal { message: "{@label}: {reason}." } }

fn read_length(field: Field) -> Seconds {
  times.parse(field.text.trim()) else fail field.refusal("type a time, such as 45 or 1:30")
}

fn read_effort(alone_field: Field, helped_field: Field) -> Effort {
  alone = read_length(alone_field)
  helped = if helped_field.text.is_blank() { alone } else { read_length(helped_field) }
  if helped > alone {
    fail helped_field.refusal("it can't take longer than it does alone")
  }

  if helped == 0 and alone > 0 { fail helped_field.refusal("it takes at least a second") }
  Effort { alone, helped }
}

fn read_cue(field: Field) -> Cue {
  parse_cue(field.text) else fail field.refusal("type a time and a side, such as 12:30 L")
}

fn parse_cue(text: Str) -> Cue? {
  (time, word) = unicode.split_prefix_where(text.trim(), char => char.is_digit() or char == ':')
  side: Side = match word.trim().lower_ascii() {
    "l" | "sl" | "left" => :left
    "r" | "sr" | "right" => :right
    else => return none
  }

  Cue { time: try parse_time(time), side }
}

// This needs its colon, since a director who types 12 is likelier to mean minutes than seconds.
fn parse_time(text: Str) -> Seconds? {
  if text.has(':') { times.parse(text) } else { none }
}

fn parse_offset(text: Str) -> Offset? {
  if text.strip_prefix("-") is some(earlier) { return -(try parse_time(earlier)) }
  try parse_time(text.trim_prefix("+"))
}
