// Draws appearances as bars along the running time.
import unicode
import extra/tui { Color, Frame, Style }
import ./chores { Chore }
import ./lanes { Verdict }
import ./play { Place, Play }
import ./times

// The stretch of the play that's in view.
pub data Span { start: Int, length: Int } where length > 0

// Each level halves the span, about the time in `center`.
pub data Zoom { level: Size = 0, center: Int = 0 }

const shortest_span = 60
const tick_steps = [10, 30, 60, 120, 300, 600, 900, 1800, 3600, 7200, 36_000]
const columns_per_tick = 8

// Red, yellow and green are left for the marks.
const role_colors: List<Color> = [
  :numbered(74),
  :numbered(175),
  :numbered(109),
  :numbered(141),
  :numbered(180),
  :numbered(68),
  :numbered(139),
]

pub table mark(verdict: Verdict) -> Str {
  :fits         => " "
  :helped       => "+"
  :needs_helper => "?"
  :too_short    => "!"
  :meets        => "X"
}

pub table color(verdict: Verdict) -> Color {
  :fits                => :usual
  :helped              => :green
  :needs_helper        => :yellow
  :too_short or :meets => :red
}

pub fn Zoom.span(self, play: Play) -> Span {
  last_exit = play.places().map(place => play.at(place).exit.time).max() else 0
  whole = max(last_exit, shortest_span)
  length = max(whole >> @level, shortest_span)
  Span { start: (@center - length / 2).clamp(0, whole - length), length }
}

pub fn Zoom.closer(edit self, play: Play) {
  if @span(play).length > shortest_span { @level += 1 }
}

pub fn Zoom.farther(edit self) {
  if @level > 0 { @level -= 1 }
}

// Moves by half of what's in view. `direction` is 1 or -1.
pub fn Zoom.pan(edit self, play: Play, direction: Int) {
  span = @span(play)
  @center = span.start + span.length / 2 + direction * (span.length / 2)
}

// The column may be off either end of the frame.
fn Span.column(self, frame: Frame, time: Int) -> Int {
  ((time - @start) * frame.columns).floor_div(@length)
}

// Returns the columns in view that these times cover. However brief, they cover at least one.
fn Span.cells(self, frame: Frame, from: Int, to: Int) -> (Int, Int) {
  first = @column(frame, from)
  (max(first, 0), min(max(@column(frame, to), first + 1), frame.columns))
}

pub fn draw_axis(edit frame: Frame, span: Span) {
  step = tick_steps.first_where(step => step * frame.columns >= columns_per_tick * span.length)
    else return
  for time in span.start.round_up(step)..span.start + span.length by step {
    (column, label) = (span.column(frame, time), "╷{times.format(time)}")
    if column + label.char_count() <= frame.columns {
      frame.put(column, 0, label, Style { dim: true })
    }
  }
}

pub fn role_style(role: Size, is_selected: Bool) -> Style {
  if is_selected { return Style { bold: true, underline: true, reverse: true } }
  Style { color: role_colors[role % role_colors.size], reverse: true }
}

pub fn draw_bars(edit frame: Frame, span: Span, play: Play, places: [Place], selected: Size?) {
  frame.put(0, 0, "·".repeat(frame.columns), Style { dim: true })
  for place in places {
    (first, end) = span.cells(frame, play.at(place).enter.time, play.at(place).exit.time)
    if first >= end { continue }

    label = unicode.fit(play.roles[place.role].name, end - first, ellipsis: "")
    frame.put(first, 0, label, role_style(place.role, selected == place.role))
  }
}

// A delivery is marked on its change's gap. The worst are drawn last, so that a mark is never
// hidden by a milder one.
pub fn draw_marks(edit frame: Frame, span: Span, play: Play, lane: [Chore]) {
  for chore in lane.sorted_by(chore => Int(chore.verdict(play))) {
    (gap, verdict) = (chore.gap, chore.verdict(play))
    if verdict is :fits { continue }

    (first, end) = span.cells(frame, gap.begins(), gap.ends(play))
    style = Style { color: color(verdict), bold: true, reverse: true }
    if first < end {
      frame.put(first, 0, mark(verdict).repeat(end - first), style)
    }
  }
}
