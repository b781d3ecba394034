import ../geometry/point { point }
import ../plan/plan { Road }
import ../testing/plans { oblong, road, through_road, wide_road }
import ../testing/readings { reached_in, stretches_in }
import ../testing/shapes { points }

const main_road = wide_road((0, 35), (60, 35))

test "the first road has to reach the entrance" {
  expect reached_in(oblong([main_road])) == [true]
  expect reached_in(oblong([wide_road((3, 35), (60, 35))])) == [false]
  expect reached_in(oblong([wide_road((0, 41), (60, 41))])) == [false]
}

test "a side road has to reach the surface of the road that it leaves" {
  expect reached_in(oblong([main_road, wide_road((30, 0), (30, 70))])) == [true, true]
  expect reached_in(oblong([main_road, wide_road((30, 40), (30, 70))])) == [true, true]
  expect reached_in(oblong([main_road, wide_road((30, 40.1), (30, 70))])) == [true, false]
  expect reached_in(oblong([main_road, wide_road((62, 35), (90, 35))])) == [true, false]
}

test "roads that only graze each other aren't joined" {
  expect reached_in(oblong([main_road, wide_road((59, 44), (90, 44))])) == [true, false]
}

test "a road that crosses a neighbour's land gives no way in to the far side" {
  corners = points([(0, 0), (100, 0), (100, 70), (52, 70), (52, 20), (50, 20), (50, 70), (0, 70)])
  plan = Plan { ..oblong([through_road]), corners }
  expect reached_in(plan) == [true, false]
  expect not stretches_in(plan)[0].surface.contains(point(53, 35))
}

// A neighbour's land comes up to `north` from the south, between 49 m and 51 m east.
fn notched(north: F64, roads: List<Road>) -> Plan {
  notch = points([(49, 0), (49, north), (51, north), (51, 0)])
  Plan { ..oblong(roads), corners: notch + points([(100, 0), (100, 70), (0, 70), (0, 0)]) }
}

test "a narrow part is no way through, whether or not the centre line stays in the field" {
  expect reached_in(notched(30, [through_road])) == [true]
  expect reached_in(notched(32, [through_road])) == [true, false]
  expect reached_in(notched(36, [through_road])) == [true, false]
}

test "a side road doesn't bridge a narrow part, but a road that goes round it does" {
  expect reached_in(notched(32, [through_road, wide_road((50, 35), (50, 70))]))
    == [true, false, false]
  expect reached_in(notched(32, [through_road, wide_road((30, 39), (70, 39))]))
    == [true, true, true]
  expect reached_in(notched(32, [through_road, road((20, 35), (80, 35), width: 6)]))
    == [true, true, true]
}

test "a road is reached if it's narrow only where it lies on another" {
  expect reached_in(oblong([main_road, wide_road((4.5, 35), (14.5, 70))])) == [true, true]
}

test "two roads that end on either side of a neighbour's land aren't joined round it" {
  roads = [road((0, 35), (49, 35)), road((51, 35), (100, 35))]
  expect reached_in(notched(36, roads)) == [true, false]
  expect reached_in(notched(35, roads)) == [true, false]
}

test "an entrance on a strip that's paved past a road's end doesn't lead onto the road" {
  corners = points([(0, 0), (50, 0), (50, 38), (100, 38), (100, 70), (0, 70)])
  plan = Plan { ..oblong([road((0, 35), (50, 35))]), corners }
  expect reached_in(Plan { ..plan, entrance: point(50, 37) }) == [true]
  expect reached_in(Plan { ..plan, entrance: point(57, 38) }) == [false]
}

test "an entrance on a further side that cuts a road off leads onto it, unless it's up a spike" {
  for (next, is_open) in [((54.0, 41.0), true), ((50.0, 36.5), false)] {
    corners = points([(0, 0), (50, 0), (50, 36), (54, 39), next, (50, 70), (0, 70)])
    plan = Plan { ..oblong([road((0, 35), (50, 35))]), corners }
    expect reached_in(Plan { ..plan, entrance: point(53.2, 38.4) }) == [is_open]
  }
}

test "a slit of a neighbour's land that's 4 cm wide, and square to a road, is no way through" {
  corners = points([(0, 0), (100, 0), (100, 70), (60.11, 70), (60, 10), (60, 70), (0, 70)])
  plan = Plan { ..oblong([through_road, wide_road((80, 0), (80, 70))]), corners }
  expect reached_in(plan) == [true, false, false]
  expect stretches_in(plan)[1].surface.contains(point(70, 35))
}
