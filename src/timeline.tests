import ./lanes
import ./samples { first_scene, onstage, queen_and_maid, two_changes }

// Draws Ann's lane in 30 columns, which is 10 seconds each until it's zoomed.
fn drawn(play: Play, zoom: Zoom = Zoom {}) -> Text {
  var frame = Frame.new((30, 1))
  draw_bars(edit frame, zoom.span(play), play, lanes.lane(play, "Ann"), none)
  draw_marks(edit frame, zoom.span(play), play, chores.in_lane(play, "Ann"))
  frame.text()
}

test "a lane shows its roles, and marks what's wrong between them" {
  expect drawn(two_changes(200, :left, 200)) == "King      ··········Cook"
  expect drawn(two_changes(130, :left, 200)) == "King      ???Cook"
  expect drawn(two_changes(101, :left, 200)) == "King      !ook"
  expect drawn(two_changes(70, :left, 200)) == "King   XXXk"
}

test "a delivery that's lacking is marked on the gap for its change, and a fetch isn't" {
  expect drawn(queen_and_maid((419, :right))) == "Que······Maid  ?????Queen"
  expect drawn(queen_and_maid((420, :right))) == "Que······Maid  ······Queen"
}

test "the play's last second is in view" {
  var play = two_changes(200, :left, 200)
  first_scene(edit play, "Cook") = onstage(299, :left, 300, :left)
  expect drawn(play) == "King      ···················C"
}

test "zooming and panning stop at the ends of the play" {
  play = two_changes(130, :left, 200)
  var zoom = Zoom { center: 110 }
  for _ in 0..100 { zoom.closer(play) }
  expect drawn(play, zoom) == "King      ???????????????Cook"

  for _ in 0..100 { zoom.pan(play, 1) }
  expect zoom.span(play) == Span { start: 240, length: 60 }
  zoom.pan(play, -1)
  expect zoom.span(play).start == 210

  for _ in 0..3 { zoom.farther() }
  expect zoom.span(play) == Span { start: 0, length: 300 }
}

test "the axis has round times that don't crowd each other" {
  var frame = Frame.new((30, 1))
  draw_axis(edit frame, Span { start: 45, length: 180 })
  expect frame.text() == "  ╷1:00     ╷2:00     ╷3:00"
}
