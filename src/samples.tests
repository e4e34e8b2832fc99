// Short ways for tests to build a play.
import ./play { Actor, Appearance, Costume, Cue, Effort, Play, Role, Side }
import ./times { Seconds }

// A change between two of these takes 60 seconds alone, and 20 with a helper.
pub const usual_costume = Costume {
  on: Effort { alone: 40, helped: 15 },
  off: Effort { alone: 20, helped: 5 },
}

pub fn onstage(enter: Seconds, from: Side, exit: Seconds, to: Side) -> Appearance {
  Appearance { enter: Cue { time: enter, side: from }, exit: Cue { time: exit, side: to } }
}

pub fn role(name: Str, actor: Str?, appearances: [Appearance]) -> Role {
  Role { name, actor, costume: usual_costume, appearances }
}

// Ann and Bob are the actors, and crossing takes 30 seconds.
pub fn play_of(roles: [Role]) -> Play {
  Play { title: "The Test", actors: [Actor { name: "Ann" }, Actor { name: "Bob" }], roles }
}
