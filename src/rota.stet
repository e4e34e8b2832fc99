// Finds an order and times in which one helper can do a set of changes.
import ./play { Side }

// On this side of the stage, a change can start at any time from `earliest` to `latest`.
pub data Window { side: Side, earliest: Int, latest: Int }

pub data Job { length: Int, windows: List<Window> }

pub data Slot { side: Side, start: Int }

// The jobs that are done so far, and where that leaves the helper.
type Route { slots: List<Slot?>, side: Side? = none, free_at: Int = 0 }

// The search follows at most this many routes at once. Eleven jobs can't make more, so it misses
// nothing unless a rush has more than that. A narrow search goes first, since it usually succeeds.
const search_widths = [4, 1000]

// Returns a slot for each job, or none if no timetable was found.
pub fn timetable(jobs: [Job], crossing: Int) -> List<Slot>? {
  for width in search_widths {
    if search(jobs, crossing, width) is some(route) {
      return route.slots.map(slot => slot else panic("a finished route has done every job"))
    }
  }

  none
}

fn Job.deadline(self) -> Int {
  @windows.map(window => window.latest).max() else panic("a job has a window")
}

fn search(jobs: [Job], crossing: Int, width: Size) -> Route? {
  deadlines = jobs.map(job => job.deadline())
  by_urgency = List.filled_by(jobs.size, index => index).sorted_by(index => deadlines[index])
  var routes: List<Route> = [Route { slots: jobs.map(_ => none) }]

  for _ in 0..jobs.size {
    // Of the routes that have done the same jobs and end on the same side, the quickest is enough.
    var quickest = Map<(List<Bool>, Side), Route>()
    for route in routes {
      waiting = by_urgency.filter(index => route.slots[index] is none)
      for index in waiting {
        most_urgent_other = waiting.first_where(other => other != index)
        for window in jobs[index].windows {
          start = route.start_in(window, crossing) else continue
          free_at = start + jobs[index].length
          if most_urgent_other is some(other) and deadlines[other] < free_at { continue }

          var done = route.slots.map(slot => slot is not none)
          done[index] = true
          key = (done, window.side)
          if quickest.get(key) is some(rival) and rival.free_at <= free_at { continue }

          var slots = copy route.slots
          slots[index] = Slot { side: window.side, start }
          quickest[key] = Route { slots, side: window.side, free_at }
        }
      }
    }

    routes = quickest.values().sorted_by(route => route.free_at)
    routes.truncate(width)
  }

  routes.first()
}

// Returns the first moment in the window at which the helper can be there.
fn Route.start_in(self, window: Window, crossing: Int) -> Int? {
  has_to_cross = @side is some(side) and side != window.side
  start = max(window.earliest, @free_at + if has_to_cross { crossing } else { 0 })
  if start <= window.latest { start } else { none }
}
