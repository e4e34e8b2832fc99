// What has to be done backstage: each gap's change or crossing, and bringing each costume that lies
// in the wrong wing. A chore is what can have a problem, or a helper.
import ./fetches
import ./lanes { Gap, Verdict }
import ./play { ChoreId, Help, Kind, Place, Play }
import ./rules
import ./times { Seconds }

// A change's time is its gap. A delivery's is from the actor's first entrance after taking the
// costume off, until they go off to put it on again.
pub data Chore { gap: Gap, kind: Kind, opens: Seconds, closes: Seconds }

pub fn change(gap: Gap) -> Chore {
  Chore { gap, kind: :change, opens: gap.begins(), closes: gap.enter.time }
}

// Returns none unless the gap's new costume has to be brought.
pub fn delivery(gap: Gap) -> Chore? {
  Chore { gap, kind: :delivery, opens: try gap.stray_since, closes: gap.exit.time }
}

// Returns the chores of these gaps, in the order that they can begin.
pub fn of(gaps: [Gap]) -> List<Chore> {
  claim every chore in result { gaps.has(chore.gap) and chore.is_of_its_gap() }
  claim every gap in gaps { has_all_of(result, gap) }
  claim every i in 0..result.size, j in i + 1..result.size { result[i].opens <= result[j].opens }

  (gaps.map(change) + gaps.filter_map(delivery)).sorted_by(chore => chore.opens)
}

pub fn in_lane(play: Play, actor: Str) -> List<Chore> { of(lanes.gaps(play, actor)) }

pub fn in_play(play: Play) -> List<Chore> {
  claim every chore in result { chore.is_in(play) }
  claim leaves_none_out(play, result)

  of(lanes.all_gaps(play))
}

pub fn Chore.id(self) -> ChoreId { ChoreId { place: @gap.to, kind: @kind } }

// How long it takes with a helper.
pub fn Chore.length(self, play: Play) -> Size {
  if @kind is :change { @gap.helped } else { play.crossing }
}

// How much more time a delivery has than it takes.
pub fn Chore.spare_to_deliver(self, play: Play) -> Int { @closes - @opens - play.crossing }

pub fn Chore.can_use_help(self, play: Play) -> Bool {
  if @kind is :change { @gap.can_use_help() } else { @spare_to_deliver(play) >= 0 }
}

// Whether this is a booking that the program could have made.
pub fn Chore.is_suited_by(self, play: Play, help: Help) -> Bool {
  if @kind is :change { return @gap.is_suited_by(play, help) }

  help.side != @gap.wing
    and @opens <= help.start
    and help.end - help.start == play.crossing
    and help.end <= @closes
}

// Whether a helper has a booking for it that suits it.
pub fn Chore.is_taken_on(self, play: Play) -> Bool {
  play.booking(@id()) is some(help) and @is_suited_by(play, help)
}

// Whether the actor would have time for this if the gap had no helpers at all. That isn't how
// things stand: such a delivery still `needs_helper` while its change has one.
pub fn Chore.could_be_done_alone(self, play: Play) -> Bool {
  if @kind is :change { @gap.spare_alone() >= 0 } else { fetches.has_time(play, @gap) }
}

// Returns the booking of a chore whose verdict is `helped`.
pub fn Chore.help(self, play: Play) -> Help {
  play.booking(@id()) else panic("a chore that's helped has a booking")
}

// How the chore stands with the helpers who are booked now. A change is judged as if its costume
// were there, and a delivery `fits` if the actor fetches the costume instead.
pub fn Chore.verdict(self, play: Play) -> Verdict {
  if @kind is :change { return @gap.verdict(play) }
  if @is_taken_on(play) { return :helped }
  if fetches.made_in(play, @gap) is not none { return :fits }
  if @spare_to_deliver(play) >= 0 { :needs_helper } else { :too_short }
}

// A delivery's times are those of its gap's stray costume.
pub spec fn Chore.is_of_its_gap(self) -> Bool {
  @kind is :change or (@gap.stray_since == @opens and @closes == @gap.exit.time)
}

pub spec fn Chore.is_in(self, play: Play) -> Bool { @gap.is_in(play) and @is_of_its_gap() }

// The gap's change is listed, and so is its delivery if it has one.
pub spec fn has_all_of(listed: [Chore], gap: Gap) -> Bool {
  (any chore in listed { chore.gap == gap and chore.kind is :change })
    and (gap.stray_since is none
      or any chore in listed { chore.gap == gap and chore.kind is :delivery })
}

pub spec fn leaves_none_out(play: Play, listed: [Chore]) -> Bool {
  opaque
  every a: Place, b: Place {
    if rules.is_real_gap(play, a, b) and rules.enters_alone(play, b) {
      any chore in listed {
        chore.gap.to == b
          and chore.gap.exit.time <= chore.gap.enter.time
          and has_all_of(listed, chore.gap)
      }
    }
  }
}
