// What has to be done backstage: each gap's change or crossing, and bringing each costume that lies
// in the wrong wing. A chore is what can have a problem, or a helper.
import ./lanes { Gap, Verdict }
import ./play { Kind, Play }
import ./times { Seconds }

// A change's time is its gap. A delivery's is from the actor's first entrance after taking the
// costume off, until they go off to put it on again.
pub data Chore { gap: Gap, kind: Kind, opens: Seconds, closes: Seconds }

pub fn change(gap: Gap) -> Chore {
  Chore { gap, kind: :change, opens: gap.begins(), closes: gap.enter.time }
}

// Returns none unless the gap's new costume has to be brought.
pub fn delivery(gap: Gap) -> Chore? {
  Chore { gap, kind: :delivery, opens: try gap.stray_since, closes: gap.exit.time }
}

// Returns the chores of these gaps, in the order that they can begin.
pub fn of(gaps: [Gap]) -> List<Chore> {
  (gaps.map(change) + gaps.filter_map(delivery)).sorted_by(chore => chore.opens)
}

pub fn in_lane(play: Play, actor: Str) -> List<Chore> { of(lanes.gaps(play, actor)) }

pub fn in_play(play: Play) -> List<Chore> { of(lanes.all_gaps(play)) }

// How much more time a delivery has than it takes.
pub fn Chore.spare_to_deliver(self, play: Play) -> Int { @closes - @opens - play.crossing }

// A change is judged as if its costume were there. A delivery `fits` if the actor fetches it.
pub fn Chore.verdict(self, play: Play) -> Verdict {
  if @kind is :change { return @gap.verdict(play) }
  if @gap.is_fetched(play) { return :fits }
  if @spare_to_deliver(play) >= 0 { :needs_helper } else { :too_short }
}
