fn job(length: Int, side: Side, earliest: Int, latest: Int) -> Job {
  Job { length, windows: [Window { side, earliest, latest }] }
}

test "the helper waits for an urgent change instead of starting a leisurely one" {
  expect timetable([job(20, :left, 0, 100), job(20, :left, 10, 10)], 30)
    == [Slot { side: :left, start: 30 }, Slot { side: :left, start: 10 }]
}

test "the helper needs time to cross" {
  expect timetable([job(20, :left, 0, 0), job(20, :right, 0, 49)], 30) is none
  expect timetable([job(20, :left, 0, 0), job(20, :right, 0, 50)], 30) is not none
}

test "eleven changes at once are packed without a second to spare, and not in a second less" {
  spare = each(0, -1)
  jobs = List.filled_by(11, index => job(index + 1, :left, 0, 66 + spare - (index + 1)))
  expect (timetable(jobs, 30) is not none) == (spare == 0)
}

type Small = Int where 0 <= it <= 5
type Sketch { length: Small, opens: Small, slack: Small, side: Side, has_both_sides: Bool }

fn Sketch.job(self, crossing: Int) -> Job {
  var made = job(@length + 1, @side, 2 * @opens, 2 * @opens + @slack)
  if @has_both_sides {
    earliest = 2 * @opens + crossing
    side: Side = if @side is :left { :right } else { :left }
    made.windows.push(Window { side, earliest, latest: earliest + @slack })
  }

  made
}

// Whether `slot` suits the job after those in `chosen`, and keeps the helper clear of all of them.
fn can_add(jobs: [Job], chosen: [Slot], slot: Slot, crossing: Int) -> Bool {
  next = jobs[chosen.size]
  for index, other in chosen {
    walk = if other.side == slot.side { 0 } else { crossing }
    is_after = other.start + jobs[index].length + walk <= slot.start
    if not is_after and slot.start + next.length + walk > other.start { return false }
  }

  next.windows.any(window => {
    window.side == slot.side and window.earliest <= slot.start <= window.latest
  })
}

// Tries every second of every window.
fn is_possible(jobs: [Job], chosen: List<Slot>, crossing: Int) -> Bool {
  next = jobs.get(chosen.size) else return true
  for window in next.windows {
    for start in window.earliest..=window.latest {
      slot = Slot { side: window.side, start }
      if can_add(jobs, chosen, slot, crossing) and is_possible(jobs, chosen + [slot], crossing) {
        return true
      }
    }
  }

  false
}

test "a timetable is found whenever there is one" (
  sketches: [Sketch; 5],
  count: Small,
  crossing: Small,
) {
  jobs = sketches[..count].map(sketch => sketch.job(crossing))
  found = timetable(jobs, crossing)
  expect (found is not none) == is_possible(jobs, [], crossing)
  if found is some(slots) {
    expect slots.size == jobs.size
    for index, slot in slots { expect can_add(jobs, slots[..index], slot, crossing) }
  }
}
