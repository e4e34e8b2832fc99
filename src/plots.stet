// The backstage plots: one sheet of plain text for each actor and each helper, and one for the
// wardrobe.
import crc
import unicode
import ./chores { Chore }
import ./fetches
import ./lanes { Gap }
import ./plan { Plan }
import ./play { Actor, Help, Play, Side }
import ./times { format }
import ./wording

pub data Sheet { file_name: Text, text: Text }

// Where a role's costume is put before the play begins.
data Preset { role: Size, wing: Side }

// What's done about a costume in the wrong wing. If nobody sets out, that's when somebody could.
data Errand { sets_out: Int, text: Text }

// The columns that the times take up, with the space after them.
pub const margin = 10

const wardrobe_file = "wardrobe.txt"

// The last line of every sheet starts with this.
const signature = "Doubling the Parts, edition "

// This is the line above it.
const warning = "Saving the plots replaces this file. Keep notes in a copy under another name."

// Returns the actors' sheets and then the helpers', in the play's order, and last the wardrobe's.
pub fn sheets(plan: Plan) -> List<Sheet> {
  play = plan.play
  listed = chores.in_play(play)
  var made = List<Sheet>()
  for actor in play.actors {
    add_sheet(edit made, "actor", actor.name, actor_plot(play, actor))
  }

  for helper in play.helpers {
    add_sheet(edit made, "helper", helper, helper_plot(play, listed, helper))
  }

  made.push(Sheet { file_name: wardrobe_file, text: wardrobe_plot(play, listed) })

  // An actor and a helper can tell by this whether their printouts belong together.
  edition = crc.crc32(0, made.map(sheet => sheet.text).join("")).hex(8)
  for edit sheet in made {
    sheet.text += "\n{warning}\n{signature}{edition}, {sheet.file_name}\n"
  }

  made
}

pub fn is_sheet_name(name: Str) -> Bool {
  name.starts_with("actor-") or name.starts_with("helper-") or name == wardrobe_file
}

// Returns the file name in a sheet's edition line, even if somebody has typed notes around it.
pub fn signed_name(contents: [u8]) -> Text? {
  text = contents.utf8_lossy()
  lines = text.lines()
  line = try lines.last_where(line => line.contains(signature))
  rest = try line.cut_text(signature).1
  (before, some(_)) = rest.cut_text(".txt") else return none
  "{try before.cut_last(' ').1}.txt"
}

fn add_sheet(edit made: List<Sheet>, kind: Str, name: Str, take text: Text) {
  stem = "{kind}-{slug(name)}"
  var file_name = "{stem}.txt", number = 1
  while made.any(sheet => sheet.file_name == file_name) {
    number += 1
    file_name = "{stem}-{number}.txt"
  }

  made.push(Sheet { file_name, text })
}

// Returns the name's words in a form that's safe, and short enough, for any file system.
fn slug(name: Str) -> Text {
  key = unicode.name_key(name)
  pieces = unicode.split_where(key, char => {
    not (unicode.is_letter(char) or unicode.is_digit(char) or is_mark(char))
  })

  // A mark at the start of a piece belongs to the symbol that was before it.
  words = pieces.map(piece => unicode.split_prefix_where(piece, is_mark).1)
  words.filter(word => not word.is_empty()).join("-").first_bytes(100)
}

// Many scripts write vowels and accents as marks that follow a letter.
fn is_mark(char: Char) -> Bool {
  unicode.category(char) is :nonspacing_mark | :spacing_mark | :enclosing_mark
}

fn heading(play: Play, name: Str, status: Str) -> Text {
  "{play.title}\nBackstage plot for {name}\n{status}\n\n"
}

fn cue(time: Int, what: Str) -> Text { "{format(time).pad_start(margin - 2)}  {what}\n" }

fn remark(what: Str) -> Text { "{" ".repeat(margin)}{what}\n" }

fn crossing(play: Play, time: Int, from: Side, to: Side) -> Text {
  if from == to {
    ""
  } else {
    cue(time, "Cross to stage {to.name} ({format(play.crossing)})")
  }
}

// Returns the role that the actor starts out wearing.
fn first_role(play: Play, actor: Str) -> Size? { lanes.lane(play, actor).first()?.role }

// Each of the actor's other costumes is preset in the wing of the first change into it.
fn presets(play: Play, actor: Str) -> List<Preset> {
  first = first_role(play, actor)
  var found = List<Preset>()
  for gap in lanes.gaps(play, actor) {
    role = gap.to.role
    if gap.moves_costumes() and role != first and not found.any(preset => preset.role == role) {
      found.push(Preset { role, wing: play.at(gap.to).help?.side else gap.wing })
    }
  }

  found
}

// Says where each of the actor's costumes starts, and then has a blank line.
fn starting_places(play: Play, actor: Str) -> Text {
  first = first_role(play, actor) else panic("the actor has an entrance")
  placed = presets(play, actor)
  var text = "Start as {play.roles[first].name}\n"
  for Preset { role, wing } in placed {
    text += "{wording.costume(play, role)} is preset in the {wing.name} wing\n"
  }

  for index, role in play.roles {
    if role.actor == actor and index != first and not placed.any(preset => preset.role == index) {
      text += "{wording.costume(play, index)} has no preset, as there's no change into it\n"
    }
  }

  text + "\n"
}

fn actor_plot(play: Play, actor: Actor) -> Text {
  var text =
    heading(play, actor.name, if actor.is_approved { "APPROVED" } else { "DRAFT: not approved" })
  places = lanes.lane(play, actor.name)
  text += if places.is_empty() { "No entrances.\n" } else { starting_places(play, actor.name) }

  gaps = lanes.gaps(play, actor.name).group_by(gap => gap.to)
  for place in places {
    if gaps.get(place) is some(before) {
      for gap in before { text += offstage(play, gap) }
    }

    (appearance, role) = (play.at(place), play.roles[place.role].name)
    text += cue(appearance.enter.time, "ENTER {appearance.enter.side.name} as {role}")
    text += cue(appearance.exit.time, "EXIT {appearance.exit.side.name}")
  }

  text
}

// Returns what the actor does in a gap, and then a blank line.
fn offstage(play: Play, gap: Gap) -> Text {
  roles = wording.roles(play, gap)
  steps = match gap.verdict(play) {
    :fits => {
      fetch = fetches.made_in(play, gap)
      start = fetch?.is_back else (gap.exit.time + play.walk(gap.exit.side, gap.wing))
      what = "Change {roles}, {gap.wing.name} wing, alone ({format(gap.alone)})"
      change = if gap.is_change() { cue(start, what) } else { "" }
      crossing(play, gap.exit.time, gap.exit.side, gap.wing)
        + change
        + crossing(play, start + gap.alone, gap.wing, gap.enter.side)
        + remark("{format(fetch?.spare else gap.spare_alone())} to spare")
    }
    :helped => {
      help = chores.change(gap).help(play)
      what = "Change {roles}, {help.side.name} wing, with {help.helper} ({format(gap.helped)})"
      spare = gap.enter.time - help.end - play.walk(help.side, gap.enter.side)
      crossing(play, gap.exit.time, gap.exit.side, help.side)
        + cue(help.start, what)
        + crossing(play, help.end, help.side, gap.enter.side)
        + remark("{format(spare)} to spare")
    }
    :needs_helper | :too_short | :meets => remark(problem(play, chores.change(gap)))
  }

  bringing(play, gap) + steps + "\n"
}

// Tells the actor how a costume that lies in the wrong wing gets to them.
fn bringing(play: Play, gap: Gap) -> Text {
  delivery = chores.delivery(gap) else return ""
  fetch = fetches.made_in(play, gap) else return remark(errand(play, delivery).text)

  there = gap.wing.other()
  crossing(play, fetch.sets_out, gap.wing, there)
    + cue(fetch.picks_up, "Fetch {wording.subject(play, delivery)} from the {there.name} wing")
    + crossing(play, fetch.picks_up, there, gap.wing)
}

// Says who fetches or delivers a costume, or else what the problem is.
fn errand(play: Play, delivery: Chore) -> Errand {
  if fetches.made_in(play, delivery.gap) is some(fetch) {
    way = trip(play, delivery, fetch.picks_up, fetch.is_back)
    return Errand {
      sets_out: fetch.sets_out,
      text: "{delivery.gap.actor(play).name} fetches {way}",
    }
  }

  if delivery.verdict(play).is_problem {
    return Errand { sets_out: delivery.opens, text: problem(play, delivery) }
  }

  Help { helper, start, end, .. } = delivery.help(play)
  Errand { sets_out: start, text: "{helper} delivers {trip(play, delivery, start, end)}" }
}

// Names the costume, and says when it's in each wing.
fn trip(play: Play, delivery: Chore, leaves: Int, arrives: Int) -> Text {
  from = "{delivery.gap.wing.other().name} wing at {format(leaves)}"
  to = "{delivery.gap.wing.name} wing at {format(arrives)}"
  "{wording.subject(play, delivery)}: {from}, {to}"
}

fn problem(play: Play, chore: Chore) -> Text { "PROBLEM: {wording.problem(play, chore)}" }

fn helper_plot(play: Play, listed: [Chore], helper: Str) -> Text {
  var jobs =
    listed.filter(chore => chore.verdict(play) is :helped and chore.help(play).helper == helper)
  jobs.sort_by(job => (job.help(play).start, job.help(play).end))

  var text = if jobs.is_empty() { "No changes.\n" } else { "" }
  var is_approved = true
  for index, job in jobs {
    help = job.help(play)
    if index > 0 {
      last = jobs[index - 1].help(play)
      text += crossing(play, last.end, last.ends_in(jobs[index - 1].kind), help.side) + "\n"
    }

    (gap, actor, what) = (job.gap, job.gap.actor(play), wording.subject(play, job))
    if job.kind is :change {
      text += cue(help.start, "DRESS {actor.name}, {help.side.name} wing: {what}")
      text += cue(
        help.end,
        "Done. {actor.name} enters {gap.enter.side.name} at {format(gap.enter.time)}",
      )
    } else {
      text += cue(help.start, "DELIVER {what}, {help.side.name} wing to {gap.wing.name} wing")
      text += cue(
        help.end,
        "Done. {actor.name} exits {gap.exit.side.name} at {format(gap.exit.time)}",
      )
    }

    if not actor.is_approved {
      text += remark("This lane isn't approved yet.")
      is_approved = false
    }
  }

  status = if not is_approved {
    "DRAFT: not approved"
  } else if jobs.is_empty() {
    "Not booked"
  } else {
    "APPROVED"
  }

  heading(play, helper, status) + text
}

fn wardrobe_plot(play: Play, listed: [Chore]) -> Text {
  is_approved = play.actors.all(actor => actor.is_approved)
  var text =
    heading(play, "the wardrobe", if is_approved { "APPROVED" } else { "DRAFT: not approved" })

  placed =
    play.actors.flat_map(actor => presets(play, actor.name).map(preset => (actor.name, preset)))
  for wing in Side.all {
    lines = placed
      .filter(((_, preset)) => preset.wing == wing)
      .map(((actor, preset)) => { remark("{wording.costume(play, preset.role)}, for {actor}") })

    text += section("Preset in the {wing.name} wing", lines) + "\n"
  }

  errands = listed
    .filter(chore => chore.kind is :delivery)
    .map(delivery => errand(play, delivery))
    .sorted_by(each => each.sets_out)
  text += section("Deliveries and fetches", errands.map(each => cue(each.sets_out, each.text)))

  uncast = play.roles.filter(role => role.actor is none).map(role => remark(role.name))
  if not uncast.is_empty() { text += "\n" + section("Not cast", uncast) }
  text
}

fn section(title: Str, lines: [Text]) -> Text {
  "{title}\n{if lines.is_empty() { remark("None") } else { lines.join("") }}"
}
