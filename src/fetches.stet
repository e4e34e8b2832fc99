// An actor's own trip for a costume that lies in the wrong wing. They cross as soon as they go off,
// come straight back with it, and change alone.
import ./chores
import ./lanes { Gap }
import ./play { Play }

// `spare` is what's left of the gap after the fetch and the change. It's negative if they don't
// fit.
pub data Fetch { sets_out: Int, picks_up: Int, is_back: Int, spare: Int }

// How a fetch would go in this gap, whether or not one is made.
pub fn Fetch.new(play: Play, gap: Gap) -> Fetch {
  sets_out = Int(gap.exit.time)
  picks_up = sets_out + play.crossing
  is_back = picks_up + play.crossing
  Fetch { sets_out, picks_up, is_back, spare: gap.spare_alone() - (is_back - sets_out) }
}

pub fn Fetch.length(self) -> Int { @is_back - @sets_out }

// Whether the gap is long enough for one, whatever is booked.
pub fn has_time(play: Play, gap: Gap) -> Bool { Fetch.new(play, gap).spare >= 0 }

// Returns the fetch that the actor makes in this gap, if they make one. They do if nobody delivers
// the costume and there's time, but never for a change that has a helper.
pub fn made_in(play: Play, gap: Gap) -> Fetch? {
  delivery = try chores.delivery(gap)
  if delivery.is_taken_on(play) or play.at(gap.to).help is not none { return none }
  if has_time(play, gap) { Fetch.new(play, gap) } else { none }
}
