// Ways in that are pinched where one thing meets another, though no road is narrow.
import ./geometry/point { point }
import ./layout/advice { warnings }
import ./layout/draft { Draft }
import ./plan/plan { Metres, Plan, Road }
import ./testing/plans { oblong, rectangle, road, through_road, wide_road }
import ./testing/readings { reached_in }
import ./testing/shapes { points }

// The first road is 10 m wide, and runs from the entrance to (60, 35).
fn beyond_the_first(roads: List<Road>) -> Plan {
  rectangle(point(0, 35), [wide_road((0, 35), (60, 35))] + roads)
}

test "two roads that touch at a single point aren't joined" {
  plan = beyond_the_first([wide_road((60, 40), (110, 90))])
  expect reached_in(plan) == [true, false]
  expect warnings(Draft(plan))[0] == "Road B isn't connected to the entrance."
}

test "a lane that ends on the kerb is joined if it's square, but not if half its end is off" {
  expect reached_in(beyond_the_first([road((20, 40), (20, 90), width: 3)])) == [true, true]
  expect reached_in(beyond_the_first([road((20, 40), (40, 90), width: 3)])) == [true, false]
}

// Two roads meet on the south side, each at 45° to it. That leaves 0.71 of their width between
// them.
test "3 m is enough where two roads meet on the boundary" {
  for (width, is_joined) in [(90, true), (43, true), (40, false)] {
    roads = [((0.0, 50.0), (25.0, 50.0)), ((25, 50), (75, 0)), ((75, 0), (125, 50))].map(
      ((from, to)) => road(from, to, width: Metres.units(width))
    )
    expect reached_in(rectangle(point(0, 50), roads)) == [true, true, is_joined]
  }
}

test "a road that's a metre long is no link from one side to the other" {
  link = road((70, 34.5), (70, 35.5), width: 30)
  expect reached_in(beyond_the_first([link, wide_road((80, 35), (150, 35))]))
    == [true, false, false]
}

test "an entrance that just the corner of a road touches isn't connected" {
  expect reached_in(rectangle(point(23.54, 0), [wide_road((20, 3.5), (110, 93.5))])) == [false]
}

test "an entrance at an inner corner that just touches a kerb isn't connected" {
  corners = points([(0, 0), (40, 0), (50, 30), (60, 0), (100, 0), (100, 70), (0, 70)])
  plan = Plan { corners, entrance: point(50, 30), roads: [through_road] }
  expect reached_in(plan) == [false]
}

test "a water point that has 20 cm of a road has no way in" {
  plan = Plan { ..oblong([wide_road((0, 35), (50, 35))]), water_point: point(55.8, 46) }
  expect warnings(Draft(plan))
    .has("The water point has no way in. Move it beside a connected road.")
}
