// A slow, plain model of what a helper has time for, to compare the bookings with. It tries every
// order and every second, and calls none of the code that books.
import ./chores { Chore }
import ./drawn
import ./model
import ./play { ChoreId, Play, Side }

// One way to do a job: from one wing to the same or the other, at some time between two others.
data Way { from: Side, to: Side, length: Int, earliest: Int, done_by: Int }

fn ways(play: Play, chore: Chore) -> List<Way> {
  (gap, change) = (chore.gap, drawn.change_in(play, chore.gap))
  if chore.kind is :delivery {
    (from, earliest) = change.lying else panic("a costume to deliver has been taken off")
    return [
      Way { from, to: gap.exit.side, length: play.crossing, earliest, done_by: gap.exit.time },
    ]
  }

  change.wings.map(wing => Way {
    from: wing,
    to: wing,
    length: model.change_length(play, gap.from, gap.to, true),
    earliest: gap.exit.time + model.walk(play, gap.exit.side, wing),
    done_by: gap.enter.time - model.walk(play, wing, gap.enter.side),
  })
}

fn Way.end(self, play: Play, time: Int, side: Side?) -> Int {
  max(time + model.walk(play, side else @from, @from), @earliest) + @length
}

// Whether a helper who's free from `time` on `side` can do all of these jobs. This tries every
// order and wing, over the whole play.
fn can_do(play: Play, jobs: [List<Way>], time: Int = 0, side: Side? = none) -> Bool {
  if jobs.any(job => job.all(way => way.end(play, time, side) > way.done_by)) { return false }

  for index, job in jobs {
    var others = copy jobs
    others.remove(index)
    for way in job {
      end = way.end(play, time, side)
      if end <= way.done_by and can_do(play, others, end, way.to) { return true }
    }
  }

  jobs.is_empty()
}

// Whether there's an order for these jobs, and they're few enough that the search has to find it.
pub fn must_be_found(play: Play, jobs: [Chore]) -> Bool {
  jobs.size <= 11 and can_do(play, jobs.map(job => ways(play, job)))
}

pub fn has_room(play: Play, wanted: Chore, helper: Str) -> Bool {
  listed = chores.in_play(play)
  must_be_found(play, listed.filter(chore => chore == wanted or helper_of(play, chore) == helper))
}

pub fn helper_of(play: Play, chore: Chore) -> Text? { play.booking(chore.id())?.helper }

// Whether the helper can start this job at this second, with every other booking left as it is.
fn is_free(play: Play, id: ChoreId, helper: Str, way: Way, start: Int) -> Bool {
  end = start + way.length
  way.earliest <= start and end <= way.done_by and play.booked().all(other => {
    help = play.booking(other) else panic("it's booked")
    ends_in = model.ends_in(other.kind, help.side)
    other == id
      or help.helper != helper
      or help.end + model.walk(play, ends_in, way.from) <= start
      or end + model.walk(play, way.to, help.side) <= help.start
  })
}

pub fn first_free_second(play: Play, wanted: Chore, helper: Str) -> Int? {
  options = ways(play, wanted)
  for start in 0..=wanted.gap.enter.time {
    if options.any(way => is_free(play, wanted.id(), helper, way, start)) { return start }
  }

  none
}

// Whether the chore's booking can be carried out just as it's written, beside all the others.
pub fn stands(play: Play, chore: Chore) -> Bool {
  help = play.booking(chore.id()) else return false
  ways(play, chore).any(way => {
    way.from == help.side
      and way.length == help.end - help.start
      and is_free(play, chore.id(), help.helper, way, help.start)
  })
}

pub fn helpable(play: Play) -> List<Chore> {
  chores.in_play(play).filter(chore => chore.can_use_help(play))
}
