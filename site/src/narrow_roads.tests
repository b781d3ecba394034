// Roads that the boundary leaves short of their width. All of them are meant to be 9 m wide.
import ./geometry/point { point }
import ./helpers { necked, points, road, strip }
import ./layout/draft { Draft }
import ./plan/plan { Plan }
import ./plan/sample { sample_plan }

// The plots that count, the square metres of road, and the metres of it that are paid for.
fn outcome(plan: Plan) -> (Int, Int, Int) {
  draft = Draft(plan)
  (draft.plots().size, draft.account.entries[1].area, draft.quantities.road_metres)
}

test "a road that's partly over the boundary keeps its land and its cost, but serves no plot" {
  expect outcome(strip(road_north: 0)) == (0, 900, 200)
  expect outcome(strip(road_north: 2)) == (0, 1300, 200)
}

test "up to a tenth of a metre may be outside" {
  expect outcome(strip(road_north: 4.5)) == (13, 1800, 200)
  expect outcome(strip(road_north: 4.4)) == (13, 1780, 200)
  expect outcome(strip(road_north: 4.39)) == (0, 1778, 200)
}

test "a road serves the plots before a neck, and none beyond it" {
  expect outcome(necked()) == (10, 1270, 150)
  expect Draft(necked()).plots().all(plot => plot.parcel.land.corners().all(spot => spot.x < 70.01))
}

test "a side that a road meets at 45° may cut it off at a slant" {
  plan = Plan {
    corners: points([(0, 0), (150, 0), (150, 100), (0, 100)]),
    entrance: point(20, 0),
    roads: [road((20, 0), (120, 100), width: 9)],
  }

  expect outcome(plan) == (18, 1273, 141)
}

test "the example keeps its plots and its costs" {
  draft = Draft(sample_plan())
  expect draft.plots().size == 56 and draft.bill.shares[0] == 314_986
}
