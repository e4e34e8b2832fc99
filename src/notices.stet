// What the director is told of the last key, if the screen doesn't make it plain.
import ./bookings
import ./folder { PlotsReport, Setback }
import ./play { ChoreId, Play }
import ./times { Offset, format }

// The `moved` bookings are put into words last, since how many actors are named depends on the
// screen.
pub data Notice { sentences: List<Text> = [], moved: List<ChoreId> = [] }

pub fn Notice.led_by(take self, sentence: Str) -> Notice {
  @sentences.insert(0, sentence)
  self
}

pub fn Notice.is_empty(self) -> Bool { @sentences.is_empty() and @moved.is_empty() }

// `fits` says whether a text is short enough for the rows that naming the actors may take.
pub fn Notice.text(self, play: Play, fits: fn(Str) -> Bool) -> Text {
  said = @sentences.join(" ")
  if @moved.is_empty() { return said }

  named = moves(play, @moved, fits)
  if said.is_empty() { return named }

  // A long notice can run off the screen, and mustn't take the moves with it.
  if fits(said) { "{said} {named}" } else { "{named} {said}" }
}

// Says whose changes and deliveries have moved. It names as many actors as fit, and counts the
// rest.
fn moves(play: Play, moved: [ChoreId], fits: fn(Str) -> Bool) -> Text {
  var actors = List<Text>()
  for id in moved {
    actors.push_unique(
      play.roles[id.place.role].actor else panic("a booking is in an actor's lane")
    )
  }

  deliveries = moved.count(id => id.kind is :delivery)
  what = if deliveries == 0 {
    "Changes"
  } else if deliveries == moved.size {
    "Deliveries"
  } else {
    "Changes and deliveries"
  }

  whole = if moved.size == 1 {
    "{actors[0]}'s {moved[0].kind.name} moved."
  } else {
    "{what} moved for {actors.join(", ")}."
  }

  if fits(whole) { return whole }

  var text = "{what} moved for {actors.size.with_noun("actor", "actors")}."
  for shown in 1..actors.size {
    longer = "{what} moved for {actors[..shown].join(", ")} and {actors.size - shown} more."
    if not fits(longer) { break }
    text = longer
  }

  text
}

// Tells which approvals and how many bookings a step has cost, and what it has moved. It's empty if
// there's none of those.
pub fn of_step(before: Play, after: Play, take moved: List<ChoreId>) -> Notice {
  withdrawn = before.actors.filter(was => {
    was.is_approved and not after.actors.any(now => now.name == was.name and now.is_approved)
  })

  dropped = bookings.count(before) - bookings.count(after)

  var sentences = List<Text>()
  if not withdrawn.is_empty() {
    sentences.push("No longer approved: {withdrawn.map(actor => actor.name).join(", ")}.")
  }

  if dropped > 0 {
    sentences.push("Dropped {dropped.with_noun("booking", "bookings")}.")
  }

  Notice { sentences, moved }
}

// Tells what came of saving this many plots.
pub fn of_saving_plots(play: Play, count: Size, report: PlotsReport) -> Notice {
  var sentences = List<Text>()
  if report.setback is some(setback) {
    sentences.push("The plots weren't all saved: {describe(setback)}.")
  } else {
    sentences.push("Saved {count.with_noun("plot", "plots")} in plots/.")
    sentences += work_left(play)
  }

  if report.moved > 0 {
    sentences.push("Moved {report.moved.with_noun("file", "files")} to plots/old/.")
  }

  if not report.stuck.is_empty() {
    sentences.push("{report.stuck.join(", ")} couldn't be moved to plots/old/: {report.why_stuck}.")
  }

  Notice { sentences }
}

fn describe(setback: Setback) -> Text {
  advice = "Rename it, and press p again"
  match setback {
    :copy_in_the_way(name) => "{name} is a copy of another plot. {advice}"
    :unsigned_in_the_way(name) => "{name} has no edition line. {advice}"
    :error(error) => "{error}"
  }
}

fn work_left(play: Play) -> List<Text> {
  unapproved = play.actors.count(actor => not actor.is_approved)
  uncast = play.roles.count(role => role.actor is none)

  var sentences = List<Text>()
  if unapproved > 0 {
    sentences.push("{unapproved.with_noun("lane isn't", "lanes aren't")} approved.")
  }

  if uncast > 0 {
    sentences.push("{uncast.with_noun("role isn't", "roles aren't")} cast.")
  }

  sentences
}

pub fn shifted(cues: Size, bookings: Size, amount: Offset) -> Text {
  what = "{cues.with_noun("cue", "cues")} and {bookings.with_noun("booking", "bookings")}"
  "{what} moved {format(amount.abs())} {if amount < 0 { "earlier" } else { "later" }}."
}
