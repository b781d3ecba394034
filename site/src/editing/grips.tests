import ../geometry/point { point }
import ../testing/plans { oblong, road, through_road, wide_road }
import ../testing/shapes { points }

fn busy_plan() -> Plan {
  Plan {
    ..oblong([wide_road((0, 35), (80, 35)), wide_road((40, 35), (40, 60))]),
    stream: points([(90, -10), (90, 30)]),
    water_point: point(20, 15),
  }
}

fn grip_on(x: F64, y: F64) -> Grip? { grip_at(busy_plan(), point(x, y), 0.2, 12) }

fn dragged(from: (F64, F64), to: (F64, F64)) -> Plan {
  var plan = busy_plan()
  grip = grip_on(from.0, from.1) else panic("there's something there")
  drag(edit plan, grip, point(from.0, from.1), point(to.0, to.1), 0.2)
  plan
}

expect grip_on(0, 35) == :road_start(0) and grip_on(-4, 35) == :whole(:gate)
expect grip_on(60, 38) == :whole(:road(0)) and grip_on(41, 59) == :road_end(1)
expect grip_on(99, 69) == :whole(:corner(2)) and grip_on(50, 0) == :new_corner(1)
expect grip_on(90, 10) == :new_stream_point(1) and grip_on(24, 15) == :whole(:water_point)
expect grip_on(70, 55) is none

test "a side road slides along the road that it leaves" {
  expect dragged((40, 48), (55, 49)).roads[1] == wide_road((55, 35), (55, 60))
}

test "the road from the entrance swings about it, unless its own end is pulled away" {
  expect dragged((60, 35), (60, 20)).roads[0] == wide_road((0, 35), (80, 20))
  expect dragged((0, 35), (15, 20)).roads[0] == wide_road((15, 20), (80, 35))
}

test "the middle of a side or a reach is pulled out into a new point" {
  expect dragged((50, 0), (50, -20)).corners
    == points([(0, 0), (50, -20), (100, 0), (100, 70), (0, 70)])
  expect dragged((90, 10), (80, 12)).stream == points([(90, -10), (80, 12), (90, 30)])
}

test "both ends of a new road snap" {
  var plan = busy_plan()
  drag(edit plan, :new_road, point(60, 34), point(60.5, 1), 0.2)
  expect plan.roads[2] == road((60, 35), (60, 0))
}

test "the entrance can't be dragged to the far end of its own road" {
  var plan = oblong([through_road])
  expect drag(edit plan, :whole(:gate), point(0, 35), point(100, 35), 0.3) fails edits.Refusal {
    reason: "A road has to be at least 5 m long.",
  }

  expect plan == oblong([through_road])
}

test "no drags leave a road that's under 5 m long" (drags: [(u8, u8, i8, i8); 12]) {
  var plan = oblong([through_road, wide_road((20, 0), (0, 35))])
  for (which, target, east, north) in drags {
    marks = handles(plan, 0.3) + [Handle { grip: :whole(:gate), spot: plan.gate() }]
    held = marks[marks.size - 1 - Int(which) % marks.size]
    to = marks[Int(target) % marks.size].spot + point(F64(east), F64(north)) / 30.0
    var moved = copy plan
    drag(edit moved, held.grip, held.spot, to, 0.3) catch _ { continue }
    expect moved.roads.all(each => each.centre_line().length() >= 5.0)
    plan = moved
  }
}
