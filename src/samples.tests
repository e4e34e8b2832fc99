// Short ways for tests to build a play.
import json
import ./play { Actor, Appearance, Costume, Cue, Effort, Help, Play, Role, Side }
import ./times { Seconds }

// A change between two of these takes 60 seconds alone, and 20 with a helper.
pub const usual_costume = Costume {
  on: Effort { alone: 40, helped: 15 },
  off: Effort { alone: 20, helped: 5 },
}

pub fn onstage(enter: Seconds, from: Side, exit: Seconds, to: Side) -> Appearance {
  Appearance { enter: Cue { time: enter, side: from }, exit: Cue { time: exit, side: to } }
}

// A change with help, or a delivery, takes 20 seconds in most of the samples.
pub fn booking(helper: Str, side: Side, start: Seconds, length: Seconds = 20) -> Help {
  Help { helper, side, start, end: start + length }
}

pub fn role(name: Str, actor: Str?, appearances: [Appearance]) -> Role {
  Role { name, actor, costume: usual_costume, appearances }
}

// These find a part of a play by its role's name, to read or to change.
pub fn role_named(play: Play, name: Str) -> edit Role {
  play.roles.first_where(part => part.name == name) else panic("there's no {name}")
}

pub fn first_scene(play: Play, name: Str) -> edit Appearance {
  role_named(edit play, name).appearances[0]
}

pub fn second_scene(play: Play, name: Str) -> edit Appearance {
  role_named(edit play, name).appearances[1]
}

// Ann and Bob are the actors, Pat and Sam are the helpers, and crossing takes 30 seconds.
pub fn play_of(roles: [Role]) -> Play {
  Play {
    title: "The Test",
    actors: [Actor { name: "Ann" }, Actor { name: "Bob" }],
    helpers: ["Pat", "Sam"],
    roles,
  }
}

// The King becomes the Cook and the Maid becomes the Queen. Both go off at 100, the King by the
// left, and each comes back by the same side.
pub fn two_changes(cook_enters: Seconds, maids_side: Side, queen_enters: Seconds) -> Play {
  play_of([
    role("King", "Ann", [onstage(0, :left, 100, :left)]),
    role("Cook", "Ann", [onstage(cook_enters, :left, 300, :left)]),
    role("Maid", "Bob", [onstage(0, :left, 100, maids_side)]),
    role("Queen", "Bob", [onstage(queen_enters, maids_side, 300, :left)]),
  ])
}

pub type Few = Int where 0 <= it <= 7
pub type Scene { wait: Few, length: Few, from: Side, to: Side }
pub type Casting = ann | bob | nobody
pub type Part { casting: Casting, opens: Few, on: Few, off: Few, first: Scene, second: Scene? }

fn effort(size: Few) -> Effort { Effort { alone: 3 * size, helped: size } }

// Builds a play from generated parts, with times so close that gaps are often tight.
pub fn generated_play(parts: [Part], crossing: Few) -> Play {
  var play = Play { ..play_of([]), crossing }
  for index, part in parts.first_items(8) {
    var appearances = List<Appearance>(), time = 15 * part.opens
    scenes: List<Scene> = if part.second is some(second) {
      [part.first, second]
    } else {
      [part.first]
    }

    for scene in scenes {
      enter = time + scene.wait
      time = enter + 1 + scene.length
      appearances.push(onstage(enter, scene.from, time, scene.to))
    }

    play.roles.push(Role {
      name: "Role {index}",
      actor: match part.casting {
        :ann => "Ann"
        :bob => "Bob"
        :nobody => none
      },
      costume: Costume { on: effort(part.on), off: effort(part.off) },
      appearances,
    })
  }

  play
}

// A role whose costume takes 0:40 to put on or to take off, or 0:10 with help.
fn slow_role(name: Str, actor: Str, appearance: Appearance) -> Role {
  effort = Effort { alone: 40, helped: 10 }
  Role { name, actor, costume: Costume { on: effort, off: effort }, appearances: [appearance] }
}

// Ann goes off as the Queen at 1:40 L, and Bob as the King. Each comes back by the same side. Pat
// is the only helper, and crossing takes 0:10.
fn one_helper(maid_enters: Seconds, king_exits: Seconds, bobs_side: Side) -> Play {
  play = play_of([
    slow_role("Queen", "Ann", onstage(0, :left, 100, :left)),
    slow_role("Maid", "Ann", onstage(maid_enters, :left, 360, :left)),
    slow_role("King", "Bob", onstage(0, :left, king_exits, bobs_side)),
    slow_role("Cook", "Bob", onstage(king_exits + 20, bobs_side, 360, :left)),
  ])

  Play { ..play, crossing: 10, helpers: ["Pat"] }
}

// Pat can dress both, but only if Bob goes first, at 1:45.
pub fn bob_goes_first() -> Play { one_helper(160, 105, :left) }

// Pat dresses Ann at 1:40 on the left, and has just the time to cross to Bob, who can't manage
// alone, at 2:10. Both lanes are approved.
pub fn pat_crosses(maid_enters: Seconds) -> Play {
  var play = one_helper(maid_enters, 130, :right)
  first_scene(edit play, "Maid").help = booking("Pat", :left, 100)
  first_scene(edit play, "Cook").help = booking("Pat", :right, 130)
  for edit actor in play.actors { actor.is_approved = true }
  play
}

// Ann is the Queen from 0:00 L to 1:00 L, and the Maid until 5:00 R. If she's the Queen again, it's
// until 10:00 L. Pat is the only helper, and crossing takes 0:20.
pub fn queen_and_maid(
  returns: (Seconds, Side)?,
  maid_enters: (Seconds, Side) = (180, :left),
) -> Play {
  var queen = slow_role("Queen", "Ann", onstage(0, :left, 60, :left))
  if returns is some((time, side)) { queen.appearances.push(onstage(time, side, 600, :left)) }
  maid = slow_role("Maid", "Ann", onstage(maid_enters.0, maid_enters.1, 300, :right))
  Play { ..play_of([queen, maid]), crossing: 20, actors: [Actor { name: "Ann" }], helpers: ["Pat"] }
}

// Adds Bob, who has just the time for a helped change from the King to the Cook.
pub fn with_bob(take play: Play, king_exits: Seconds, side: Side) -> Play {
  play.actors.push(Actor { name: "Bob" })
  play.roles.push(slow_role("King", "Bob", onstage(0, :left, king_exits, side)))
  play.roles.push(slow_role("Cook", "Bob", onstage(king_exits + 20, side, 600, :left)))
  play
}

pub const hamlet_json: [u8] = embed "../examples/hamlet/play.json"

pub fn hamlet() -> Play { json.decode_saved<Play>(hamlet_json) }

// Returns ASCII text as an editor saves it in UTF-16.
pub fn utf16(text: Str) -> List<u8> {
  var bytes: List<u8> = [0xff, 0xfe]
  for byte in text.bytes { bytes.put_le16(byte) }
  bytes
}
