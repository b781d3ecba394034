// Roads that the boundary leaves short of their width. All of them are meant to be 9 m wide.
import math { pi }
import random
import ../geometry/point { point }
import ../layout/draft { Draft }
import ../plan/field
import ../plan/plan { Plan, Road }
import ../roads/joins { connect }
import ../testing/plans { necked, road, strip }
import ../testing/readings { area_used, reached_in, stretches_in }
import ../testing/shapes { heading_at, points }

// The plots that count, the square metres of road, and the metres of it that are paid for.
fn outcome(plan: Plan) -> (Int, Int, Int) {
  draft = Draft(plan)
  (draft.plots().size, area_used(draft, :roads), draft.quantities.road_metres)
}

test "a road that's partly over the boundary keeps its land and its cost, but serves no plot" {
  expect outcome(strip(road_north: 0)) == (0, 900, 200)
  expect outcome(strip(road_north: 2)) == (0, 1300, 200)
}

test "up to a tenth of a metre may be outside" {
  expect outcome(strip(road_north: 4.5)) == (13, 1800, 200)
  expect outcome(strip(road_north: 4.4)) == (13, 1780, 200)
  expect outcome(strip(road_north: 4.39)) == (0, 1778, 200)
}

test "a road serves the plots before a neck, and none beyond it" {
  expect outcome(necked()) == (10, 1270, 150)
  expect Draft(necked()).plots().all(plot => plot.parcel.land.corners().all(spot => spot.x < 70.01))
}

test "a side that a road meets at 45° may cut it off at a slant" {
  plan = Plan {
    corners: points([(0, 0), (150, 0), (150, 100), (0, 100)]),
    entrance: point(20, 0),
    roads: [road((20, 0), (120, 100))],
  }

  expect outcome(plan) == (18, 1273, 141)
}

// A neighbour's land comes in from the south and from the north, and leaves a gap of 1 m to 5 m at
// about 60 m east. Roads run up to it, through it and across it.
fn pinched_plan(seed: u32) -> Plan {
  var rng = random.new(seed)
  south = 28.0 + rng.float() * 10.0
  north = south + 1.0 + rng.float() * 4.0
  (east, lean) = (61.0 + rng.float() * 6.0, F64(rng.below(3) - 1) * 9.0)
  corners = points([
    (0, 0), (60.0 + lean, 0), (60, south), (east, south), (east + lean, 0), (130, 0),
    (130, 70), (east, 70), (east, north), (60, north), (60, 70), (0, 70),
  ])

  spots = List
    .filled_by(4, _ => point(52.0 + rng.float() * 22.0, 26.0 + rng.float() * 18.0))
    .map(spot => if rng.below(2) == 0 { field.nearest_on_boundary(corners, spot) } else { spot })
  roads = [
    Road { from: point(0, 35), to: if rng.below(3) == 0 { point(130, 35) } else { spots[0] } },
    Road { from: spots[1], to: point(130, 35) },
    Road { from: spots[2], to: spots[rng.below(4)] },
  ]

  Plan { corners, entrance: point(0, 35), roads }
}

fn check_far_side_is_cut_off(plan: Plan) {
  stretches = stretches_in(plan)
  network = connect(stretches, plan)
  expect network.reaches(0)
  for index, stretch in stretches {
    expect not (network.reaches(index) and max(stretch.line.from.x, stretch.line.to.x) > 100.0)
  }
}

test "no roads lead through a gap that's narrower than they are" (seeds: [u32; 20]) {
  set_time_limit(120s)
  for seed in seeds { check_far_side_is_cut_off(pinched_plan(seed)) }
}

test "the outside of a bend doesn't lead through a gap" {
  check_far_side_is_cut_off(pinched_plan(3926))
}

test "a stub that's laid across a gap doesn't lead through it" {
  check_far_side_is_cut_off(pinched_plan(each(2619, 2672, 45_246, 63_568, 256_957)))
}

test "two roads that meet at the tip of a corner don't lead through a gap of 6.7 m" {
  corners = points([
    (0, 0), (63, 0), (65, 50), (84, 0), (130, 0), (130, 100), (79, 100), (60, 54.5), (75, 100),
    (0, 100),
  ])

  roads = [road((0, 50), (65, 50)), road((65, 50), (110, 80))]
  check_far_side_is_cut_off(Plan { corners, entrance: point(0, 50), roads })
}

// Two wedges of a neighbour's land leave a gap of 1 m to 8.5 m between their tips, which lies in
// any direction. Two roads meet at one tip, or within a metre of it..
fn tipped_plan(seed: u32) -> Plan? {
  var rng = random.new(seed)
  (tip, angle) = (point(65, 50), pi * (0.1 + 0.8 * rng.float()))
  other_tip = tip + heading_at(angle) * (1.0 + 7.5 * rng.float())
  (south, north) = (45.0 + 30.0 * rng.float(), 45.0 + 30.0 * rng.float())
  corners = points([(0, 0), (south, 0)])
    + [tip]
    + points([(south + 1.0 + 20.0 * rng.float(), 0), (130, 0), (130, 100)])
    + [point(north + 1.0 + 20.0 * rng.float(), 100), other_tip]
    + points([(north, 100), (0, 100)])
  meeting = tip + point(rng.float() - 0.5, rng.float() - 0.5) * [0.0, 0.1, 2.0][rng.below(3)]
  (west, east) = (point(20, 30.0 + 40.0 * rng.float()), point(110, 10.0 + 80.0 * rng.float()))
  roads =
    [(point(0, 50), west), (west, meeting), (meeting, east)].map(((from, to)) => Road { from, to })
  Plan { corners: try field.Corners.of(corners), entrance: point(0, 50), roads }
}

test "no roads lead through a gap by meeting in it" (seeds: [u32; 20]) {
  set_time_limit(120s)
  for seed in seeds { check_far_side_is_cut_off(tipped_plan(seed) else continue) }
}

test "a wide road may lead onto a lane that fits through a gap" {
  corners = points([
    (0, 0), (63, 0), (65, 47), (67, 0), (130, 0), (130, 100), (67, 100), (65, 53), (63, 100),
    (0, 100),
  ])

  roads = [road((0, 50), (58, 50)), road((58, 50), (130, 50), width: 6)]
  plan = Plan { corners, entrance: point(0, 50), roads }
  expect reached_in(plan) == [true, true]
}
