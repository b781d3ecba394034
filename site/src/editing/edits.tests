import ../geometry/point { point }
import ../geometry/segment { segment }
import ../testing/plans { oblong, wide_road }
import ../testing/shapes { points }

test "a road that ends at the entrance follows it, and other roads stay" {
  var plan = oblong([wide_road((60, 35), (0, 35)), wide_road((0, 10), (60, 10))])
  move_gate(edit plan, point(-8, 50))
  expect plan.gate() == point(0, 50)
  expect plan.roads == [wide_road((60, 35), (0, 50)), wide_road((0, 10), (60, 10))]
}

test "the entrance and its road stay on a side that moves" {
  var plan = oblong([wide_road((0, 35), (60, 35))])
  set_corners(edit plan, points([(-20, 0), (100, 0), (100, 70), (-20, 70)]))
  expect plan.gate() == point(-20, 35) and plan.roads == [wide_road((-20, 35), (60, 35))]
}

test "a change that would spoil the field is refused" {
  var plan = oblong([])
  expect move_corner(edit plan, 0, point(150, 35)) fails Refusal { .. }
  expect plan == oblong([])
  remove(edit plan, :corner(1))
  expect remove(edit plan, :corner(0)) fails Refusal {
    reason: "A field needs at least three corners.",
  }

  expect remove(edit plan, :gate) fails Refusal { .. }
}

test "roads have a least length and a greatest number" {
  var plan = oblong([])
  expect add_road(edit plan, segment(point(0, 0), point(4.9, 0))) fails Refusal { .. }
  for _ in 0..max_roads { add_road(edit plan, segment(point(0, 0), point(5, 0))) }
  expect add_road(edit plan, segment(point(0, 0), point(5, 0))) fails Refusal { .. }
}

test "a stream goes when it's down to one point" {
  var plan = Plan { ..oblong([]), stream: points([(0, 0), (9, 9), (20, 0)]) }
  remove(edit plan, :stream_point(1))
  expect plan.stream == points([(0, 0), (20, 0)])
  remove(edit plan, :stream_point(0))
  expect plan.stream.is_empty()
}

test "a road that was saved too short doesn't stop a corner or the entrance from moving" {
  var plan = oblong([wide_road((0, 35), (0, 35))])
  move_corner(edit plan, 2, point(110, 70))
  move_gate(edit plan, point(0, 40))
  expect plan.corners[2] == point(110, 70) and plan.gate() == point(0, 40)
}
