// Moving all that comes from some time on, when a scene runs long or short.
import ./play { Appearance, ChoreId, Cue, Help, Place, Play, Refusal, Role }
import ./rules
import ./times { Offset, Seconds, format }

pub data Shift { from: Seconds, amount: Offset }

// One of the play's cues.
data Mark { place: Place, is_exit: Bool, time: Seconds }

// Returns the play with its later cues and bookings moved, whether or not the bookings then fit.
// Fails if a cue is in the way.
pub fn Shift.applied_to(self, play: Play) -> Play {
  claim succeeds == rules.can_shift(play, @from, @amount)
  claim if succeeds { rules.is_shifted(play, result, @from, @amount) }
  claim if succeeds { rules.carries_bookings(play, result, @from, @amount) }
  claim if succeeds {
    rules.adds_no_booking(play, result) and result.actors == play.actors
  }

  @check(play)
  Play { ..play, roles: play.roles.map(role => @carry_role(role)) }
}

pub fn Shift.count_cues(self, play: Play) -> Size {
  claim if result == 0 {
    every place: Place {
      if rules.exists(play, place) { rules.scene(play, place).exit.time < @from }
    }
  }

  marks(play).count(mark => mark.time >= @from)
}

// Counts the bookings that have ended up moved by just this amount.
pub fn Shift.count_bookings(self, before: Play, after: Play) -> Size {
  before.booked().count(id => {
    before.booking(id) is some(was)
      and after.booking(id) is some(now)
      and now.start == was.start + @amount
  })
}

// Whether this booking went along with the cues, and didn't have to be moved any more than that.
pub fn Shift.took_along(self, before: Play, after: Play, id: ChoreId) -> Bool {
  before.booking(id) is some(was) and after.booking(id) == @carry_booking(was)
}

fn Shift.check(self, play: Play) {
  claim succeeds == rules.can_shift(play, @from, @amount)

  cues = marks(play)
  moving = cues.filter(mark => mark.time >= @from)
  first = moving.min_by(mark => mark.time) else return
  last = moving.max_by(mark => mark.time) else return

  staying = cues.filter(mark => mark.time < @from)
  if staying.max_by(mark => mark.time) is some(held) and first.time + @amount < held.time {
    fail first.refusal(play, "go past {held.text(play)}")
  }

  if first.time + @amount < 0 { fail first.refusal(play, "come before 0:00") }
  if Seconds.of(last.time + @amount) is none {
    fail last.refusal(play, "come at 100 hours or later")
  }

  for mark in moving {
    entrance = play.at(mark.place).enter.time
    if entrance < @from and mark.time + @amount == entrance {
      fail mark.refusal(play, "land on its entrance at {format(entrance)}")
    }
  }
}

fn Shift.carry_role(self, role: Role) -> Role {
  Role { ..role, appearances: role.appearances.map(appearance => @carry(appearance)) }
}

fn Shift.carry(self, appearance: Appearance) -> Appearance {
  Appearance {
    enter: @carry_cue(appearance.enter),
    exit: @carry_cue(appearance.exit),
    help: appearance.help.map(help => @carry_booking(help)),
    delivery: appearance.delivery.map(help => @carry_booking(help)),
  }
}

fn Shift.carry_cue(self, cue: Cue) -> Cue {
  if cue.time < @from { cue } else { Cue { ..cue, time: cue.time + @amount } }
}

// A booking can start well before the first cue that moves, and so be carried past curtain up. It's
// then put after every cue, where it's in nobody's way, to get a new time like any that doesn't
// fit.
fn Shift.carry_booking(self, help: Help) -> Help {
  if help.start < @from { return help }
  if help.start + @amount < 0 {
    return Help { ..help, start: times.latest - 1, end: times.latest }
  }

  Help { ..help, start: help.start + @amount, end: help.end + @amount }
}

fn marks(play: Play) -> List<Mark> {
  places = play.places()
  places.map(place => Mark { place, is_exit: false, time: play.at(place).enter.time })
    + places.map(place => Mark { place, is_exit: true, time: play.at(place).exit.time })
}

fn Mark.text(self, play: Play) -> Text {
  "{play.roles[@place.role].name}'s {if @is_exit { "exit" } else { "entrance" }} at {format(@time)}"
}

fn Mark.refusal(self, play: Play, outcome: Str) -> Refusal {
  Refusal { message: "{@text(play)} would {outcome}." }
}
