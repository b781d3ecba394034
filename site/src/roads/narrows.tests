import ../geometry/point { Point }
import ../plan/plan { Plan }
import ../testing/plans { necked, oblong, road, strip }
import ../testing/readings { pavings_in }
import ../testing/shapes { points }

// Where each narrow part starts and ends along its paving, and its least width.
fn narrows_in(plan: Plan) -> List<Text> {
  pavings_in(plan)
    .flat_map(paving => paving.narrows)
    .map(it => [it.start, it.end, it.width].map(x => (x.round_to(1) + 0.0).to_fixed(1)).join(" "))
}

fn on(corners: List<Point>, from: (F64, F64), to: (F64, F64)) -> List<Text> {
  narrows_in(Plan { ..oblong([road(from, to)]), corners })
}

const yard = points([(0, 0), (200, 0), (200, 100), (0, 100)])

expect narrows_in(strip(road_north: 2)) == ["0.0 200.0 6.5"]
expect narrows_in(necked()) == ["70.0 80.0 1.0"]
expect on(yard.reversed(), (0, 2), (200, 2)) == ["0.0 200.0 6.5"]

test "a road is narrow from where it's a tenth of a metre over the boundary" {
  expect on(yard, (0, 6.4), (200, 2.4)) == ["100.1 200.0 6.9"]
}

test "what's outside on both sides is added up" {
  expect on(points([(0, 0), (99, 0), (99, 8.8), (0, 8.8)]), (0, 4.4), (99, 4.4)) == ["0.0 99.0 8.8"]
}

test "a side that's met at 30° may cut a road off, but one that's met at 29° may not" {
  for (west, north) in [(20.0, 0.0), (2.68, -10.0)] {
    expect on(yard, (west, north), (106.6, 50)) == []
  }

  expect on(yard, (20, 0), (110.2, 50)) == ["0.0 7.9 4.5"]
  expect on(yard, (1.96, -10), (110.2, 50)) == ["0.0 7.9 4.5"]
}

test "a road that stops short of a slanting side is narrow, unless it's paved up to it" {
  expect on(yard, (20.5, 0.5), (70, 50)) == []
  expect on(yard, (22, 2), (70, 50)) == ["0.0 1.6 7.3"]
}

test "the side that a road ends at excuses no side that runs along it" {
  expect on(yard, (0, 0), (50, 50)) == []
  expect on(yard, (2, 0), (52, 50)) == []
  for west in [-60.0, 30.0] {
    expect on(points([(0, 0), (200, 0), (200, 40), (west, 40)]), (0, 0), (200, 0))
      == ["0.0 200.0 4.5"]
  }
}

test "a further side may cut a road off at 30°, but not at 29°" {
  expect on(yard, (2, 0), (52, 86.6)) == []
  expect on(yard, (2, 0), (52, 90.2)) == ["0.0 3.8 6.8"]
}

test "no side is excused after one that runs along the road, or turns back" {
  along = points([(0, 0), (52, 0), (52, 1), (62, 11), (62, 70), (0, 70)])
  back = points([(0, 0), (52, 0), (51, 1), (61, 11), (62, 70), (0, 70)])
  expect on(along, (50, 0), (50, 70)) == ["0.0 3.4 6.5"]
  expect on(back, (50, 0), (50, 70)) == ["0.0 4.4 5.5"]
}

test "a corner in the middle of a straight side changes nothing" {
  split = points([(0, 0), (21, 0), (200, 0), (200, 100), (0, 100)])
  expect on(split, (20, 0), (70, 50)) == [] and on(split, (20, -9), (20, 50)) == []
}

test "the thinnest spike of a neighbour's land is found" {
  spiked = points([(0, 0), (50, 0), (50.06, 33), (50.12, 0), (100, 0), (100, 70), (0, 70)])
  expect on(spiked, (0, 35), (100, 35)) == ["50.1 50.1 6.5"]
}

test "land across a strip of a neighbour's isn't part of the width" {
  forked = points([(0, 0), (100, 0), (100, 32), (40, 32), (40, 33), (100, 33), (100, 70), (0, 70)])
  expect on(forked, (0, 35), (100, 35)) == ["40.0 100.0 6.5"]
}

const ell = points([(0, 0), (50, 0), (50, 36), (100, 36), (100, 70), (0, 70)])

test "a road that goes on outside, beside the boundary, is narrow there" {
  expect on(ell, (0, 35), (100, 35)) == ["50.0 59.0 3.5"]
  expect on(ell, (0, 35), (50, 35)) == []
}

test "a scrap that's paved beside an inner corner is part of the cut" {
  corners = points([(0, 0), (50, 0), (50, 39), (100, 45), (100, 70), (0, 70)])
  expect on(corners, (0, 35), (100, 35)) == []
}

test "a strip past a road's end is narrow if it's long enough to front a plot" {
  plan = Plan { ..oblong([road((0, 35), (50, 35), width: 12)]), corners: ell }
  expect narrows_in(plan) == ["50.0 62.0 5.0"]
}

// A wedge of a neighbour's land comes in from the south-east, with its tip at 50 m east.
fn wedged(tip_north: F64, east_north: F64) -> List<Point> {
  points([(0, 0), (87, 0), (50, tip_north), (100, east_north), (100, 70), (0, 70)])
}

test "a strip that could front a plot is narrow, however near the corner its road ends" {
  (tip, least) = each((34.9, "3.7"), (35.0, "3.6"), (35.1, "3.5"))
  plan = Plan { ..oblong([road((0, 35), (50, 35), width: 12)]), corners: wedged(tip, 45) }
  expect narrows_in(plan) == ["50.0 62.0 {least}"]
}

test "the least width is that of the wider lane, and not of one that tapers to nothing" {
  expect on(wedged(37, 37), (0, 35), (100, 35)) == ["50.0 61.0 2.5"]
  expect on(wedged(37, 27), (0, 35), (100, 35))[0] == "50.0 60.0 3.2"
}
