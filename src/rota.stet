// Finds an order and times in which one helper can do a set of changes and deliveries.
import ./play { Side }

// On this side of the stage, a job can start at any time from `earliest` to `latest`.
pub data Window { side: Side, earliest: Int, latest: Int }

// A delivery `crosses`, so it ends on the other side. `booked` is when the job is done as things
// are.
pub data Job { length: Int, windows: List<Window>, crosses: Bool = false, booked: Slot? = none }

pub data Slot { side: Side, start: Int }

// The jobs that are done so far, and where that leaves the helper.
type Route { slots: List<Slot?>, side: Side? = none, free_at: Int = 0 }

// The search follows at most this many routes at once. Eleven jobs can't make more, so it misses
// nothing unless a rush has more than that. A narrow search goes first, since it usually succeeds.
const search_widths = [4, 1000]

const most_to_move = 11

// Returns a slot for each of these jobs, all of which are booked but one, or none if no timetable
// was found. The new job goes as early as it can without moving the others, if it can at all.
pub fn make_room(jobs: [Job], crossing: Int) -> List<Slot>? {
  newcomer = jobs.find_where(job => job.booked is none) else panic("one job is new")
  if first_free_slot(jobs, jobs[newcomer], crossing) is some(slot) {
    return jobs.map(job => job.booked else slot)
  }

  if not jobs.any(job => job.crosses) { return timetable(jobs, crossing) }

  // A delivery's window can join jobs that are hours apart into one rush. So only the nearest may
  // move, and each of those stays if the others can make room without it, the farthest first.
  var movable = List.filled_by(jobs.size, index => Size(index))
  movable.sort_by(index => (index != newcomer, jobs[index].distance_from(jobs[newcomer])))
  movable.truncate(most_to_move)

  // This is much the quickest way to find that a helper is busy.
  _ = try timetable(movable.map(index => jobs[index]).filter(job => not job.crosses), crossing)

  var slots = try retime(jobs, movable, crossing)
  for position in reverse 1..movable.size {
    index = movable[position]
    others = movable.filter(other => other != index)
    if jobs[index].booked != slots[index] { slots = retime(jobs, others, crossing) else continue }
    movable = others
  }

  slots
}

// Returns the earliest slot for the new job that leaves every booking as it is.
fn first_free_slot(jobs: [Job], newcomer: Job, crossing: Int) -> Slot? {
  var busy = jobs.filter_map(job => {
    slot = try job.booked
    (slot, job.ends_on(slot.side), slot.start + job.length)
  })

  busy.sort_by_int(((slot, _, _)) => slot.start)
  free = newcomer.windows.filter_map(window => {
    var start = window.earliest
    for (slot, ends_on, end) in busy {
      walk_there = if newcomer.ends_on(window.side) == slot.side { 0 } else { crossing }
      if start + newcomer.length + walk_there <= slot.start { break }
      start = max(start, end + if ends_on == window.side { 0 } else { crossing })
    }

    if start <= window.latest { Slot { side: window.side, start } } else { none }
  })

  free.min_by(slot => slot.start)
}

// Finds a timetable in which only the `movable` jobs leave their bookings.
fn retime(jobs: [Job], movable: [Size], crossing: Int) -> List<Slot>? {
  from = movable.map(index => jobs[index].opens()).min() else panic("the new job is movable")
  until = movable.map(index => jobs[index].closes()).max() else panic("the new job is movable")

  var searched = List<Job>(), indexes = List<Size>()
  for index, job in jobs {
    if movable.has(index) {
      searched.push(job)
    } else {
      Slot { side, start } = job.booked else panic("the new job is movable")
      if start + job.length + crossing < from or until + crossing < start { continue }
      searched.push(Job { ..job, windows: [Window { side, earliest: start, latest: start }] })
    }

    indexes.push(index)
  }

  var slots = jobs.map(job => job.booked)
  for position, slot in try timetable(searched, crossing) { slots[indexes[position]] = slot }
  slots.map(slot => slot else panic("the new job was in the search"))
}

// Returns a slot for each job, or none if no timetable was found.
pub fn timetable(jobs: [Job], crossing: Int) -> List<Slot>? {
  for width in search_widths {
    if search(jobs, crossing, width) is some(route) {
      return route.slots.map(slot => slot else panic("a finished route has done every job"))
    }
  }

  none
}

fn Job.deadline(self) -> Int {
  @windows.map(window => window.latest).max() else panic("a job has a window")
}

fn Job.ends_on(self, starts_on: Side) -> Side {
  if @crosses { starts_on.other() } else { starts_on }
}

fn Job.opens(self) -> Int {
  @windows.map(window => window.earliest).min() else panic("a job has a window")
}

fn Job.closes(self) -> Int { @deadline() + @length }

// How long before or after the time that the other job has, this one is booked.
fn Job.distance_from(self, other: Job) -> Int {
  start = @booked?.start else return 0
  max(max(other.opens() - start - @length, start - other.closes()), 0)
}

fn search(jobs: [Job], crossing: Int, width: Size) -> Route? {
  deadlines = jobs.map(job => job.deadline())
  by_urgency = List.filled_by(jobs.size, index => index).sorted_by(index => deadlines[index])
  var routes: List<Route> = [Route { slots: jobs.map(_ => none) }]

  for _ in 0..jobs.size {
    // Of the routes that have done the same jobs and end on the same side, the quickest is enough.
    var quickest = Map<(List<Bool>, Side), Route>()
    for route in routes {
      waiting = by_urgency.filter(index => route.slots[index] is none)
      for index in waiting {
        most_urgent_other = waiting.first_where(other => other != index)
        for window in jobs[index].windows {
          start = route.start_in(window, crossing) else continue
          free_at = start + jobs[index].length
          if most_urgent_other is some(other) and deadlines[other] < free_at { continue }

          var done = route.slots.map(slot => slot is not none)
          done[index] = true
          side = jobs[index].ends_on(window.side)
          key = (done, side)
          if quickest.get(key) is some(rival) and rival.free_at <= free_at { continue }

          var slots = copy route.slots
          slots[index] = Slot { side: window.side, start }
          quickest[key] = Route { slots, side, free_at }
        }
      }
    }

    routes = quickest.values().sorted_by(route => route.free_at)
    routes.truncate(width)
  }

  routes.first()
}

// Returns the first moment in the window at which the helper can be there.
fn Route.start_in(self, window: Window, crossing: Int) -> Int? {
  has_to_cross = @side is some(side) and side != window.side
  start = max(window.earliest, @free_at + if has_to_cross { crossing } else { 0 })
  if start <= window.latest { start } else { none }
}
