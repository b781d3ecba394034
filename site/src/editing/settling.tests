import math { pi }
import ../geometry/point { point }
import ../layout/advice { warnings }
import ../layout/draft { Draft }
import ../plan/plan { Plan, Road }
import ../testing/plans { necked, road, strip }
import ../testing/shapes { points, turned }
import ./grips { Grip, drag }

// A pixel is a quarter of a metre, so things snap from 2.5 m away.
fn dragged(plan: Plan, grip: Grip, from: (F64, F64), to: (F64, F64), pixel: F64 = 0.25) -> Plan {
  var changed = copy plan
  drag(edit changed, grip, point(from.0, from.1), point(to.0, to.1), pixel)
  changed
}

fn with_roads(roads: List<Road>) -> Plan {
  Plan { ..strip(road_north: 0), entrance: point(100, 0), roads }
}

fn drawn(plan: Plan, from: (F64, F64), to: (F64, F64)) -> Road {
  dragged(plan, :new_road, from, to).roads[plan.roads.size]
}

fn road_warnings(plan: Plan) -> List<Text> {
  warnings(Draft(plan)).filter(warning => warning.lower_ascii().contains("road"))
}

const along_south = road((0, 4.5), (200, 4.5))

test "a road that's drawn on a side, over it or close to it settles inside" {
  for north in [0.0, -3.0, 3.0, 6.5] {
    expect drawn(with_roads([]), (0, north), (200, north)) == along_south
  }

  expect drawn(with_roads([]), (150, 40), (20, 39)) == road((150, 35.5), (20, 35.5))
}

test "a road that's clear of the side, leaves it, or has no room beside it stays where it's drawn" {
  expect drawn(with_roads([]), (0, 7.5), (200, 7.5)) == road((0, 7.5), (200, 7.5))
  expect drawn(with_roads([]), (20, 0), (180, 20)) == road((20, 0), (180, 20))
  expect drawn(with_roads([]), (20, 0), (20, 6)) == road((20, 0), (20, 6))
  expect drawn(Plan { ..necked(), roads: [] }, (0, 50), (150, 50)) == necked().roads[0]
}

test "a road settles by its own width, whether it's dragged whole or by an end" {
  wide = road((0, 6), (200, 6), width: 12)
  middle = with_roads([road((0, 20), (200, 20), width: 12)])
  expect dragged(middle, :whole(:road(0)), (50, 20), (50, 1)).roads == [wide]
  slanting = with_roads([road((0, 0), (200, 20), width: 12)])
  expect dragged(slanting, :road_end(0), (200, 20), (200, 0)).roads == [wide]
  other_way = with_roads([road((0, 20), (200, 0), width: 12)])
  expect dragged(other_way, :road_start(0), (0, 20), (0, 0)).roads == [wide]
}

test "a road that's swung about the entrance onto a side settles, and still serves it" {
  plan = dragged(with_roads([road((100, 0), (190, 30))]), :whole(:road(0)), (0, 30), (0, 0))
  expect plan.roads == [road((99.98, 4.5), (190, 4.5))] and road_warnings(plan) == []
}

test "nothing settles without snapping" {
  plan = dragged(with_roads([]), :new_road, (0, 1), (200, 1), pixel: 0)
  expect plan.roads == [road((0, 1), (200, 1))]
}

test "a road that settles keeps to the road that it started on" {
  plan = with_roads([road((100, 0), (130, 30))])
  expect drawn(plan, (101, 1), (20, 0)) == road((104.5, 4.5), (20, 4.5))
}

test "the strip has 13 plots when it's turned" {
  corners = points([(0, 0), (160, 120), (136, 152), (-24, 32)])
  plan = dragged(Plan { corners, entrance: point(80, 60) }, :new_road, (0, 0), (160, 120))
  expect plan.roads == [road((-2.7, 3.6), (157.3, 123.6))]
  expect Draft(plan).plots().size == 13 and road_warnings(plan) == []
}

// A field that's turned to any bearing, and then kept to the centimetre.
fn on_bearing(corners: [(F64, F64)], bearing: u16) -> List<Point> {
  turned(points(corners), F64(bearing) / 65_536.0 * 2.0 * pi).map(spot => spot.to_centimetre())
}

// A field with four sides that leans by `lean`, and may go clockwise.
fn leaning_field(bearing: u16, lean: i8, is_clockwise: Bool) -> List<Point> {
  (over, north) = (F64(lean) / 2.0, if is_clockwise { -50.0 } else { 50.0 })
  on_bearing([(0, 0), (150, 0), (150.0 + over, north), (over, north)], bearing)
}

test "a road along any side is whole, and serves an entrance anywhere on its edge" (
  bearing: u16,
  lean: i8,
  is_clockwise: Bool,
  gate_at: u8,
  starts_at_gate: Bool,
) {
  corners = leaning_field(bearing, lean, is_clockwise)
  entrance = (corners[0] + (corners[1] - corners[0]) * (F64(gate_at) / 400.0)).to_centimetre()
  var plan = Plan { corners, entrance }
  drag(edit plan, :new_road, if starts_at_gate { entrance } else { corners[0] }, corners[1], 0.25)
  side = segment(corners[0], corners[1])
  for end in [plan.roads[0].from, plan.roads[0].to] {
    expect 4.485 < side.leftward(end).abs() < 4.500001
  }

  expect road_warnings(plan) == []
}

test "roads that are drawn round the boundary, corner to corner, are whole and joined" (
  bearing: u16,
  lean: i8,
  is_clockwise: Bool,
) {
  corners = leaning_field(bearing, lean, is_clockwise)
  var plan = Plan { corners, entrance: ((corners[0] + corners[1]) / 2.0).to_centimetre() }
  for i in 0..3 { drag(edit plan, :new_road, corners[i], corners[i + 1], 0.25) }
  expect road_warnings(plan) == []
}

test "a road that's carried on round an inner corner joins the last" (bearing: u16, north: u8) {
  corners = on_bearing([(0, 0), (80, 0), (160, -F64(north) / 2.0), (160, 60), (0, 60)], bearing)
  var plan = Plan { corners, entrance: (corners[1] / 2.0).to_centimetre() }
  drag(edit plan, :new_road, corners[0], corners[1], 0.25)
  last_end = plan.roads[0].to
  drag(edit plan, :new_road, last_end, corners[2], 0.25)
  expect road_warnings(plan) == []
}

test "a road that's drawn along a side ends where it was let go" {
  corners = points([(0, 0), (69.28, 40), (162.82, 37.99), (108.57, 131.96), (-30, 51.96)])
  var plan = Plan { corners, entrance: point(34.64, 20) }
  drag(edit plan, :new_road, corners[0], corners[1], 0.25)
  expect plan.roads[0].to.distance_to(corners[1]) < 5.3
}

test "a road that's let go just past a slight outward corner isn't narrow there" {
  corners = points([(0, 0), (80, 0), (160, 30), (160, 80), (0, 80)])
  plan = dragged(Plan { corners, entrance: point(40, 0) }, :new_road, (0, 0), (81, 0.2))
  expect plan.roads == [road((0, 4.5), (80, 4.5))] and road_warnings(plan) == []
}

test "a road that's drawn to a corner at a slant isn't stopped where it crosses the side" {
  corners = points([(0, 0), (80, 0), (160, -30), (160, 80), (0, 80)])
  expect drawn(Plan { corners, entrance: point(40, 0) }, (0, 2.4), (79.9, -0.2)).to.x > 79.0
}
