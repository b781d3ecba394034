// The metres of road and the culverts that are charged for, counted again from the plan.
import math { pi }
import random
import ../geometry/point { Point, point }
import ../geometry/region { encloses }
import ../geometry/segment { Segment, chain, ring, segment }
import ../layout/draft { Draft }
import ../plan/plan { Metres, Plan, Road, to_float }
import ../rules/costs { Quantities }
import ../testing/generated_plans { known_varied_plan, varied_plan }
import ../testing/plans { priced_street, rectangle, road, wide_road }
import ../testing/shapes { points }

const pace = 0.02

// How far inside the field a spot is, which is negative for one that's outside.
fn depth_in_field(plan: Plan, spot: Point) -> F64 {
  gap = ring(plan.corners).map(side => side.distance_to(spot)).min() else panic("a field has sides")
  if encloses(plan.corners, spot) { gap } else { -gap }
}

// Where a road's centre line is at least so deep in the field, in metres along it.
fn spans_in_field(plan: Plan, road: Road, depth: F64) -> List<(F64, F64)> {
  line = road.centre_line()
  var spans = List<(F64, F64)>(), metres = 0.0
  while metres < line.length() {
    // Nothing can change sooner than this.
    spare = depth_in_field(plan, line.point_at(metres)) - depth
    next = min(metres + max(spare.abs(), pace), line.length())
    if spare >= 0.0 {
      if edit spans.last() is some(last) and last.1 == metres {
        last.1 = next
      } else {
        spans.push((metres, next))
      }
    }

    metres = next
  }

  spans
}

// Where the stream meets a road's centre line, in metres along it. A place where a bend of the
// stream only touches the line may go either way, so `reach` says how near is enough.
fn fords(plan: Plan, road: Road, reach: F64) -> List<F64> {
  line = road.centre_line()
  var found = List<F64>()
  for water in chain(plan.stream) {
    (here, there) = (line.leftward(water.from), line.leftward(water.to))
    if min(here, there) > reach or max(here, there) < -reach { continue }
    share = if here == there { 0.0 } else { (here / (here - there)).clamp(0, 1) }
    found.push(line.along(water.from + (water.to - water.from) * share))
  }

  found.sorted()
}

// The spots on a road's centre line at those of some places that are in a span.
fn spots_in(road: Road, places: [F64], start: F64, end: F64) -> List<Point> {
  places.filter(it => start <= it <= end).map(it => road.centre_line().point_at(it))
}

// How many spots there are, leaving out each that's within a gap of an earlier one.
fn count_apart(spots: [Point], gap: F64) -> Int {
  var count = 0
  for i, spot in spots {
    if spots[..i].all(earlier => earlier.distance_to(spot) > gap) { count += 1 }
  }

  count
}

// The earlier roads that run at under so many degrees to one of the plan's.
fn forerunners(plan: Plan, index: Size, degrees: F64) -> List<Road> {
  heading = plan.roads[index].centre_line().direction()
  plan.roads[..index].filter(
    it => it.centre_line().direction().dot(heading).abs() > (degrees * pi / 180.0).cos()
  )
}

// Whether a spot is within a road's width and between its ends, give or take a margin.
fn is_within(road: Road, spot: Point, margin: F64) -> Bool {
  line = road.centre_line()
  line.leftward(spot).abs() <= to_float(road.width) / 2.0 + margin
    and -margin <= line.along(spot) <= line.length() + margin
}

// It's sure to be paved if the way from it to a metre of the centre line is all in the field.
fn is_surely_paved(plan: Plan, road: Road, spot: Point) -> Bool {
  if not is_within(road, spot, -pace) { return false }
  foot = road.centre_line().nearest_to(spot)
  depth_in_field(plan, foot) > 1.0
    and ring(plan.corners).all(side => side.gap_to(segment(spot, foot)).length() > 0.001)
}

// The metres of a span on which the middle of each pace passes a test.
fn metres_where(line: Segment, start: F64, end: F64, passes: fn(Point) -> Bool) -> F64 {
  count = ((end - start) / pace).ceil().to_int_clamped()
  stride = (end - start) / F64(count)
  var metres = 0.0
  for i in 0..count {
    if passes(line.point_at(start + (F64(i) + 0.5) * stride)) { metres += stride }
  }

  metres
}

// A line within 5 cm of the boundary may go either way, and a scrap of under a metre isn't paved.
fn check_charges(plan: Plan) {
  var least_metres = 0.0, most_metres = 0.0, sure = List<Point>(), possible = List<Point>()
  for index, road in plan.roads {
    (near, nearer) = (forerunners(plan, index, 30), forerunners(plan, index, 29.9))
    for (start, end) in spans_in_field(plan, road, pace).filter(it => it.1 - it.0 >= 1.0) {
      least_metres += end - start - metres_where(road.centre_line(), start, end, spot => {
        near.any(earlier => is_within(earlier, spot, pace))
      })

      sure += spots_in(road, fords(plan, road, -1e-6), start + pace, end - pace)
    }

    for (start, end) in spans_in_field(plan, road, -0.05 - pace).filter(it => it.1 - it.0 >= 1.0) {
      most_metres += end - start - metres_where(road.centre_line(), start, end, spot => {
        nearer.any(earlier => is_surely_paved(plan, earlier, spot))
      })

      possible += spots_in(road, fords(plan, road, 1e-6), start - pace, end + pace)
    }
  }

  charged = Draft(plan).quantities
  expect least_metres.round() <= F64(charged.road_metres) <= most_metres.round()
  expect count_apart(sure, 0.1) <= charged.culverts <= count_apart(possible, 1e-6)
}

test "what's charged for is the new road that's in the field, and its crossings of the stream" (
  seed: u32,
  is_on_grid: Bool,
) {
  set_time_limit(120s)
  check_charges(varied_plan(seed, is_on_grid) else return)
}

test "a stream that runs right along a road doesn't cross it on the way" {
  check_charges(known_varied_plan(4957, is_on_grid: true))
}

test "a road that drifts off a side isn't charged for, just because it ends beside the next" {
  check_charges(known_varied_plan(8269, is_on_grid: true))
}

test "a road needs the same culverts if it's drawn in two parts, which meet or overlap" (
  seed: u32,
  overlap: u8,
) {
  set_time_limit(120s)
  plan = varied_plan(seed, false) else return
  (whole, line) = (plan.roads[0], plan.roads[0].centre_line())
  ford = fords(plan, whole, 0).first_where(it => 0.0 < it < line.length()) else return
  if depth_in_field(plan, line.point_at(ford)) < 2.0 or not 2.0 < ford < line.length() - 2.0 {
    return
  }

  parts = [
    Road { ..whole, to: line.point_at(min(ford + F64(overlap), line.length())) },
    Road { ..whole, from: line.point_at(ford) },
  ]

  expect Draft(Plan { ..plan, roads: parts }).quantities.culverts
    == Draft(Plan { ..plan, roads: [whole] }).quantities.culverts
}

// Road A runs 100 m east from the entrance, and Road B is another. Both are 9 m wide.
fn metres_with(from: (F64, F64), to: (F64, F64)) -> Int {
  roads = [road((0, 50), (100, 50)), road(from, to)]
  Draft(rectangle(point(0, 50), roads)).quantities.road_metres
}

test "a road that's drawn over another is paid for once" {
  expect metres_with((60, 50), (150, 50)) == 150
  expect metres_with((60, 53), (150, 53)) == 150
}

test "a road that's drawn half a metre off another adds no metres, but has its own culvert" {
  stream = points([(75, -5), (75, 105)])
  doubled = priced_street(others: [road((0, 50.5), (150, 50.5))])
  (two, one) = (Draft(Plan { ..doubled, stream }), Draft(Plan { ..priced_street(), stream }))
  expect two.quantities == Quantities { road_metres: 150, culverts: 2, plots: 20 }
  expect two.bill.total == 10_020_000
  expect one.quantities.culverts == 1 and one.bill.total == 9_900_000
}

test "a road is on another's paving up to its kerb, and between its ends" {
  expect metres_with((60, 54.5), (150, 54.5)) == 150 and metres_with((60, 54.6), (150, 54.6)) == 190
  expect metres_with((150, 50), (60, 50)) == 150 and metres_with((20, 50), (80, 50)) == 100

  // The outside of this bend is paved for a metre past Road A's end.
  expect metres_with((100, 50), (136, 65)) == 100 + 39
}

// Each of these is 60 m long. At 29°, the first 9.3 m are on Road A.
test "a junction at 30° or more is charged in full" {
  expect metres_with((20, 50), (72.48, 79.09)) == 151
  expect metres_with((20, 50), (71.96, 80)) == 160
  expect metres_with((20, 30), (20, 90)) == 160
}

test "metres that are on two earlier roads are let off once" {
  roads = [
    wide_road((0, 50), (80, 50)), wide_road((40, 52), (120, 52)), wide_road((20, 51), (150, 51)),
  ]
  expect Draft(rectangle(point(0, 50), roads)).quantities.road_metres == 150
}

test "a road that's outside the field has no paving to run on" {
  roads = [wide_road((0, -2), (150, -2)), wide_road((0, 2), (150, 2))]
  expect Draft(rectangle(point(0, 2), roads)).quantities.road_metres == 150
}

test "a road that's just outside a side, and is drawn twice, is paid for once" {
  along = wide_road((0, -0.04), (150, -0.04))
  expect Draft(rectangle(point(0, 2), [along, along])).quantities.road_metres == 150
}

test "roads that fan out from one another are charged for just their new metres" (seed: u32) {
  set_time_limit(120s)
  var rng = random.new(seed), roads: List<Road> = [wide_road((0, 50), (100, 50))]
  for i in 1..4 {
    trunk = roads[rng.below(i)].centre_line()
    (ahead, left) = (trunk.direction(), trunk.direction().turned_left())
    from = trunk.point_at(trunk.length() * rng.float()) + left * (12.0 * rng.float() - 6.0)
    angle = (rng.float() - 0.5) * [0.0, 0.2, 1.4][rng.below(3)] + pi * F64(rng.below(2))
    to = from + (ahead * angle.cos() + left * angle.sin()) * (10.0 + 70.0 * rng.float())
    roads.push(Road { from, to, width: Metres.units(30 + rng.below(100)) })
  }

  check_charges(rectangle(point(0, 50), roads))
}

test "drawing any road again, whole or in part and either way round, adds no metres" (
  seed: u32,
  is_on_grid: Bool,
) {
  set_time_limit(120s)
  plan = varied_plan(seed, is_on_grid) else return
  var rng = random.new(seed)
  draft = Draft(plan)
  wholes = plan.roads.flat_map(first => [first, Road { from: first.to, to: first.from }])
  parts = draft.layout.pavings.map(paving => paving.line).map(line => Road {
    from: line.point_at(line.length() * rng.float()),
    to: line.middle(),
    width: 3,
  })

  expect Draft(Plan { ..plan, roads: plan.roads + parts + wholes }).quantities.road_metres
    == draft.quantities.road_metres
}

// The first road drifts 9 cm off the side, so none of it is paved. The second keeps within 5 cm.
test "a road is charged for if it's drawn along one that was never paved" {
  roads = [wide_road((0, 0), (150, -0.09)), wide_road((0, 0), (50, -0.03))]
  expect Draft(rectangle(point(0, 2), roads)).quantities.road_metres == 50
}
