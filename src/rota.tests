fn job(length: Int, side: Side, earliest: Int, latest: Int) -> Job {
  Job { length, windows: [Window { side, earliest, latest }] }
}

test "the helper waits for an urgent change instead of starting a leisurely one" {
  expect timetable([job(20, :left, 0, 100), job(20, :left, 10, 10)], 30)
    == [Slot { side: :left, start: 30 }, Slot { side: :left, start: 10 }]
}

test "the helper needs time to cross" {
  expect timetable([job(20, :left, 0, 0), job(20, :right, 0, 49)], 30) is none
  expect timetable([job(20, :left, 0, 0), job(20, :right, 0, 50)], 30) is not none
}

test "eleven changes at once are packed without a second to spare, and not in a second less" {
  spare = each(0, -1)
  jobs = List.filled_by(11, index => job(index + 1, :left, 0, 66 + spare - (index + 1)))
  expect (timetable(jobs, 30) is not none) == (spare == 0)
}

type Small = Int where 0 <= it <= 5

type Sketch {
  length: Small,
  opens: Small,
  slack: Small,
  side: Side,
  has_both_sides: Bool,
  crosses: Bool,
}

fn Sketch.job(self, crossing: Int) -> Job {
  var made = job(@length + 1, @side, 2 * @opens, 2 * @opens + @slack)
  if @crosses { return Job { ..made, length: crossing, crosses: true } }
  if @has_both_sides {
    earliest = 2 * @opens + crossing
    side: Side = if @side is :left { :right } else { :left }
    made.windows.push(Window { side, earliest, latest: earliest + @slack })
  }

  made
}

fn comes_before(first: Job, slot: Slot, next: Slot, crossing: Int) -> Bool {
  has_to_walk = (slot.side == next.side) == first.crosses
  slot.start + first.length + (if has_to_walk { crossing } else { 0 }) <= next.start
}

// Whether `slot` suits the job after those in `chosen`, and keeps the helper clear of all of them.
fn can_add(jobs: [Job], chosen: [Slot], slot: Slot, crossing: Int) -> Bool {
  next = jobs[chosen.size]
  for index, other in chosen {
    is_apart =
      comes_before(jobs[index], other, slot, crossing) or comes_before(next, slot, other, crossing)
    if not is_apart { return false }
  }

  next.windows.any(window => {
    window.side == slot.side and window.earliest <= slot.start <= window.latest
  })
}

// Tries every second of every window.
fn is_possible(jobs: [Job], chosen: List<Slot>, crossing: Int) -> Bool {
  next = jobs.get(chosen.size) else return true
  for window in next.windows {
    for start in window.earliest..=window.latest {
      slot = Slot { side: window.side, start }
      if can_add(jobs, chosen, slot, crossing) and is_possible(jobs, chosen + [slot], crossing) {
        return true
      }
    }
  }

  false
}

test "a timetable is found whenever there is one" (
  sketches: [Sketch; 5],
  count: Small,
  crossing: Small,
) {
  jobs = sketches[..count].map(sketch => sketch.job(crossing))
  found = timetable(jobs, crossing)
  expect (found is not none) == is_possible(jobs, [], crossing)
  if found is some(slots) {
    expect slots.size == jobs.size
    for index, slot in slots { expect can_add(jobs, slots[..index], slot, crossing) }
  }
}

test "a delivery leaves the helper on the other side" {
  delivery = Job { ..job(30, :left, 0, 0), crosses: true }
  expect timetable([delivery, job(20, :right, 30, 30)], 30) is not none
  expect timetable([delivery, job(20, :left, 30, 59)], 30) is none
}

// The job, held to its booking.
fn Job.pinned(self) -> Job {
  Slot { side, start } = @booked else return self
  Job { ..self, windows: [Window { side, earliest: start, latest: start }] }
}

test "room is made whenever it can be, and a booking moves only if it must" (
  sketches: [Sketch; 6],
  slack: Small,
  crossing: Small,
) {
  var jobs = List<Job>()
  for index, sketch in sketches {
    var newcomer = sketch.job(crossing)
    for edit window in newcomer.windows { window.latest += slack * (index % 3) }

    asked = jobs + [newcomer]
    found = make_room(asked, crossing)
    expect (found is not none) == (timetable(asked, crossing) is not none)
    slots = found else continue
    for at, slot in slots { expect can_add(asked, slots[..at], slot, crossing) }

    moved = List.filled_by(jobs.size, at => at).filter(at => jobs[at].booked != slots[at])
    expect moved.is_empty() == is_possible(asked.map(job => job.pinned()), [], crossing)
    if moved.is_empty() {
      var sooner = asked.map(job => job.pinned())
      for edit window in sooner[jobs.size].windows {
        window.latest = min(window.latest, slots[jobs.size].start - 1)
      }

      expect not is_possible(sooner, [], crossing)
    }

    if asked.any(job => job.crosses) {
      for kept in moved {
        fewer = List.filled_by(asked.size, at => {
          if moved.has(at) and at != kept { asked[at] } else { asked[at].pinned() }
        })

        expect timetable(fewer, crossing) is none
      }
    }

    jobs = List.filled_by(asked.size, at => Job { ..asked[at], booked: slots[at] })
  }
}

test "a delivery makes way for a change, however many jobs come while it could be made" {
  delivery = Job {
    ..job(30, :left, 0, 9000),
    crosses: true,
    booked: Slot { side: :left, start: 0 },
  }

  later = List.filled_by(40, index => {
    start = 200 * (index + 1)
    Job { ..job(20, :left, start - 10, start), booked: Slot { side: :left, start } }
  })

  slots = make_room(later + [delivery, job(20, :left, 0, 0)], 30) else panic("there's room")
  expect slots.map(slot => slot.start) == later.map(job => job.deadline()) + [20, 0]
}

test "a job takes the first free second among deliveries that take no time" {
  var jobs = List<Job>()
  for (side, start) in [(Side.right, 6), (Side.left, 6), (Side.left, 6), (Side.right, 0)] {
    jobs.push(Job { ..job(0, side, start, start), crosses: true, booked: Slot { side, start } })
  }

  jobs.push(Job { ..job(5, :right, 0, 3), booked: Slot { side: :right, start: 0 } })
  expect make_room(jobs + [job(1, :right, 0, 6)], 0)?.last()?.start == 5
}
