// Follows the plots of drawn plays line by line, as their readers would.
import ./drawn
import ./lanes
import ./model
import ./play { Actor, Help, Place, Play, Side }
import ./plots
import ./times

// A line of a plot, such as `1:40  Cross to stage left (0:30)`. A remark has no time.
data Line { time: Int?, words: List<Text> }

// One change with a helper, as either of the two people in it is told of it.
data Dressing {
  actor: Text,
  helper: Text,
  roles: (Text, Text),
  wing: Side,
  start: Int,
  end: Int,
  entrance: (Int, Side),
}

// A costume's trip from one wing to the other, as anyone who is told of it has it.
data Trip { role: Text, carrier: Text, from: Side, start: Int, end: Int }

// What a plot says that others do, or count on.
type Told {
  dressings: List<Dressing> = [],
  trips: List<Trip> = [],
  fetches: List<Trip> = [],
  presets: Map<Text, Side> = Map(),
}

// The wing in which each costume lies, and since when. `unknown` has those that a problem has made
// the reader lose track of.
type Floor { lying: Map<Text, (Side, Int)> = Map(), unknown: Set<Text> = Set() }

// Where somebody is, and when they've finished all that they were told so far.
type Walker { side: Side? = none, free_at: Int = 0 }

fn seconds(word: Str) -> Int { times.parse(word) else panic("{word} isn't a time") }

fn side(word: Str) -> Side { Side.from_name(word) else panic("{word} isn't a side") }

// Returns the sheet's status and the lines below it.
fn read_sheet(play: Play, name: Str, text: Str) -> (Text, List<Line>) {
  rows = text.lines().filter(row => not row.is_empty())
  expect rows[..2] == [play.title, "Backstage plot for {name}"]

  lines = rows[3..rows.size - 2].map(row => {
    Line {
      time: times.parse(row.first_bytes(plots.margin).trim()),
      words: row[if row.starts_with(" ") { plots.margin } else { 0 }..].words().map(bare),
    }
  })

  (rows[2], lines)
}

const punctuation = ascii_set("(),.:")

fn owner(word: Str) -> Text { word.strip_suffix("'s") else panic("{word} isn't an owner") }

fn bare(word: Str) -> Text { word.trim_chars(punctuation) }

// Nobody is told to start something while they're busy, or somewhere that they aren't.
fn Walker.act(edit self, time: Int, place: Side, length: Int) {
  expect time >= @free_at and (@side else place) == place
  (@side, @free_at) = (place, time + length)
}

fn Walker.cross(edit self, play: Play, time: Int, to: Side, length: Int) {
  expect length == play.crossing
  @act(time, if to is :left { :right } else { :left }, length)
  @side = to
}

// Nobody is told to pick up a costume that isn't there yet.
fn Floor.pick_up(edit self, role: Str, wing: Side, time: Int) {
  found = @lying.swap_remove(role)
  if @unknown.has(role) { return }
  (place, since) = found else panic("{role} isn't in either wing")
  expect place == wing and since <= time
}

fn Floor.put_down(edit self, role: Str, wing: Side, time: Int) {
  @lying[role] = (wing, time)
  _ = @unknown.swap_remove(role)
}

fn Floor.carry(edit self, trip: Trip) {
  @pick_up(trip.role, trip.from, trip.start)
  @put_down(trip.role, model.ends_in(:delivery, trip.from), trip.end)
}

// Plays the actor's part from the sheet alone.
fn follow_actor(play: Play, actor: Actor, text: Str, edit told: Told) {
  (status, lines) = read_sheet(play, actor.name, text)
  expect status == if actor.is_approved { "APPROVED" } else { "DRAFT: not approved" }

  var to_play = model.places(play, actor.name)
  var walker = Walker {}, onstage: Place? = none, played = List<Place>(), floor = Floor {}

  // What the actor may be wearing. There's no telling after a problem.
  var costumes: List<Text>? = none
  for index, line in lines {
    words = line.words.map(word => word[..])
    match (line.time, words) {
      (none, ["Start", "as", role]) => {
        expect index == 0
        costumes = [role]
      }
      (none, [role, "costume", "is", "preset", "in", "the", wing, "wing"]) => {
        expect played.is_empty() and not told.presets.has(owner(role))
        told.presets[owner(role)] = side(wing)
        floor.put_down(owner(role), side(wing), 0)
      }
      (none, [_, "costume", "has", "no", "preset", ..]) => expect played.is_empty()
      (some(time), ["ENTER", from, "as", role]) => {
        expect onstage is none and costumes?.has(role) != false
        position = to_play.find_where(place => {
          play.roles[place.role].name == role and play.at(place).enter.time == time
        })

        place = to_play.remove(position else panic("{role} doesn't enter at {time}"))
        expect play.at(place).enter.side == side(from)
        walker.act(time, side(from), 0)
        onstage = place
        played.push(place)
      }
      (some(time), ["EXIT", to]) => {
        exit = play.at(onstage.take() else panic("an exit follows an entrance")).exit
        expect exit.time == time and exit.side == side(to)

        // An actor who met themselves goes on from whichever role is off last, or either in a tie.
        free_at = played.map(place => play.at(place).exit.time).max() else time
        last = played.filter(place => play.at(place).exit.time == free_at)
        walker = Walker {
          side: if last.size == 1 { play.at(last[0]).exit.side } else { none },
          free_at,
        }

        costumes = last.map(place => play.roles[place.role].name)
      }
      (some(time), ["Cross", "to", "stage", to, length]) => {
        expect onstage is none
        walker.cross(play, time, side(to), seconds(length))
      }
      (some(time), ["Change", from, "to", to, wing, "wing", ..]) => {
        expect onstage is none and costumes?.has(from) == true and from != to
        length = seconds(words[words.size - 1])
        is_helped = words[6] == "with"
        expect words.size == if is_helped { 9 } else { 8 }
        expect length == change_length(play, from, to, is_helped)
        walker.act(time, side(wing), length)
        costumes = [to]
        floor.pick_up(to, side(wing), time)
        floor.put_down(from, side(wing), next_entrance(lines[index..]).0)
        if is_helped {
          told.dressings.push(Dressing {
            actor: actor.name,
            helper: words[7],
            roles: (from, to),
            wing: side(wing),
            start: time,
            end: time + length,
            entrance: next_entrance(lines[index..]),
          })
        }
      }
      (some(time), ["Fetch", role, "costume", "from", "the", wing, "wing"]) => {
        walker.act(time, side(wing), 0)
        trip = Trip {
          role: owner(role),
          carrier: actor.name,
          from: side(wing),
          start: time,
          end: time + play.crossing,
        }

        floor.carry(trip)
        told.fetches.push(trip)
      }
      (
        none,
        [helper, "delivers", role, "costume", from, "wing", "at", start, to, "wing", "at", end],
      ) => {
        trip = Trip {
          role: owner(role),
          carrier: helper,
          from: side(from),
          start: seconds(start),
          end: seconds(end),
        }

        expect from != to and trip.end <= walker.free_at
        floor.carry(trip)
        told.trips.push(trip)
      }
      (none, ["PROBLEM", role, "costume", ..]) => {
        expect not actor.is_approved
        floor.unknown.add(owner(role))
      }
      (none, [spare, "to", "spare"]) => {
        expect walker.free_at + seconds(spare) == next_entrance(lines[index..]).0
      }
      // This is the only way that a plot may ask the impossible, and never in an approved one.
      (none, ["PROBLEM", from, _, to, ..]) => {
        expect not actor.is_approved
        for role in [from, to] { floor.unknown.add(role) }
        (walker, costumes) = (Walker {}, none)
      }
      (none, ["No", "entrances"]) => expect lines.size == 1
      else => panic("can't follow {words}")
    }
  }

  expect to_play.is_empty() and onstage is none
  expect text.contains("PROBLEM") == not lanes.works(play, actor.name)
}

fn change_length(play: Play, from: Str, to: Str, is_helped: Bool) -> Int {
  model.change_length(play, first_place(play, from), first_place(play, to), is_helped)
}

fn first_place(play: Play, name: Str) -> Place {
  role = play.roles.find_where(role => role.name == name) else panic("{name} isn't a role")
  Place { role, number: 0 }
}

fn next_entrance(lines: [Line]) -> (Int, Side) {
  line = lines.first_where(line => line.words[0] == "ENTER") else panic("no entrance follows")
  (line.time else panic("an entrance has a time"), side(line.words[1]))
}

// Does the helper's evening from the sheet alone.
fn follow_helper(play: Play, helper: Str, text: Str, edit told: Told) {
  (status, lines) = read_sheet(play, helper, text)
  var walker = Walker {}, is_booked = false, is_draft = false
  for index, line in lines {
    words = line.words.map(word => word[..])
    match (line.time, words) {
      (some(start), ["DRESS", actor, wing, "wing", from, "to", to]) => {
        done = lines[index + 1]
        end = done.time else panic("a change has an end")
        expect done.words[..3] == ["Done", actor, "enters"]
        walker.act(start, side(wing), end - start)
        entrance = (seconds(done.words[5]), side(done.words[3]))
        told.dressings.push(Dressing {
          actor,
          helper,
          roles: (from, to),
          wing: side(wing),
          start,
          end,
          entrance,
        })
      }
      (some(start), ["DELIVER", role, "costume", from, "wing", "to", to, "wing"]) => {
        done = lines[index + 1]
        end = done.time else panic("a delivery has an end")
        expect done.words[2..4] == ["exits", to] and end <= seconds(done.words[5])
        expect play.roles[first_place(play, owner(role)).role].actor == done.words[1]
        expect from != to
        walker.cross(play, start, side(to), end - start)
        told.trips.push(Trip { role: owner(role), carrier: helper, from: side(from), start, end })
      }
      (some(time), ["Cross", "to", "stage", to, length]) => {
        walker.cross(play, time, side(to), seconds(length))
      }
      (some(_), ["Done", actor, ..]) => {
        expect lines[index - 1].words[0] is "DRESS" | "DELIVER"
        is_approved = play.actors.any(each => each.name == actor and each.is_approved)
        expect (lines.get(index + 1)?.words[0] == "This") == not is_approved
        (is_booked, is_draft) = (true, is_draft or not is_approved)
      }
      (none, ["This", "lane", "isn't", "approved", "yet"]) => expect is_draft
      (none, ["No", "changes"]) => expect lines.size == 1
      else => panic("can't follow {words}")
    }
  }

  expect status
    == if is_draft {
      "DRAFT: not approved"
    } else if not is_booked {
      "Not booked"
    } else {
      "APPROVED"
    }
}

// Reads the wardrobe's sheet, and checks that it names just the roles that aren't cast.
fn follow_wardrobe(play: Play, text: Str) -> Told {
  (status, lines) = read_sheet(play, "the wardrobe", text)
  expect status
    == if play.actors.all(actor => actor.is_approved) { "APPROVED" } else { "DRAFT: not approved" }
  expect lines.filter_map(line => line.time).is_sorted()

  var told = Told {}, wing: Side? = none, uncast = List<Text>()
  for line in lines {
    words = line.words.map(word => word[..])
    match (line.time, words) {
      (none, ["Preset", "in", "the", name, "wing"]) => wing = side(name)
      (none, [role, "costume", "for", actor]) => {
        expect play.roles[first_place(play, owner(role)).role].actor == actor
        expect not told.presets.has(owner(role))
        told.presets[owner(role)] = wing else panic("a preset is under its wing")
      }
      (
        some(time),
        [carrier, verb, role, "costume", from, "wing", "at", start, to, "wing", "at", end],
      ) => {
        trip = Trip {
          role: owner(role),
          carrier,
          from: side(from),
          start: seconds(start),
          end: seconds(end),
        }

        expect from != to
          and time + (if verb == "fetches" { play.crossing } else { 0 }) == trip.start
        if verb == "fetches" { told.fetches.push(trip) } else { told.trips.push(trip) }
      }
      (some(_), ["PROBLEM", ..]) => expect status != "APPROVED"
      (none, ["Deliveries", "and", "fetches"] | ["Not", "cast"] | ["None"]) => {}
      (none, [role]) => uncast.push(role)
      else => panic("can't follow {words}")
    }
  }

  expect uncast == play.roles.filter(role => role.actor is none).map(role => role.name)
  told
}

fn in_order(trips: [Trip]) -> List<Trip> { trips.sorted_by(trip => (trip.start, trip.role[..])) }

test "every plot can be carried out, and they all agree" (seed: u64) {
  for plan in drawn.plans(seed, 10) {
    (play, sheets) = (plan.play, plots.sheets(plan))
    var awaited = Told {}, given = Told {}
    for index, actor in play.actors { follow_actor(play, actor, sheets[index].text, edit awaited) }
    for index, helper in play.helpers {
      follow_helper(play, helper, sheets[play.actors.size + index].text, edit given)
    }

    expect awaited.dressings.sorted_by(each => (each.start, each.helper[..]))
      == given.dressings.sorted_by(each => (each.start, each.helper[..]))
    expect in_order(awaited.trips) == in_order(given.trips)

    wardrobe = follow_wardrobe(play, sheets[sheets.size - 1].text)
    expect wardrobe.presets == awaited.presets
    expect in_order(wardrobe.trips) == in_order(awaited.trips)
    expect in_order(wardrobe.fetches) == in_order(awaited.fetches)

    // They're the plan's bookings, with none left out.
    booked = play.places().filter_map(place => play.at(place).help)
    expect given.dressings.size == booked.size
    for each in given.dressings {
      expect booked.has(Help {
        helper: each.helper,
        side: each.wing,
        start: each.start,
        end: each.end,
      })
    }

    delivered = play.places().filter_map(place => {
      Help { helper, side, start, end } = try play.at(place).delivery
      Trip { role: play.roles[place.role].name, carrier: helper, from: side, start, end }
    })

    expect in_order(given.trips) == in_order(delivered)
  }
}
