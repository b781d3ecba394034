// A road that the boundary leaves short of its width is narrow, and serves nothing there. Unless a
// test says otherwise, each road is meant to be 9 m wide.
import math { pi }
import random
import ../geometry/point { Point, point }
import ../geometry/segment { Segment, chain, segment }
import ../layout/advice { warnings, width_words }
import ../layout/draft { Draft }
import ../layout/layout { Layout }
import ../plan/field
import ../plan/plan { Plan, Road, road_name, to_float }
import ../roads/joins { connect }
import ../roads/narrows { Narrow }
import ../roads/paving { Paving }
import ../roads/stretches { stretches_of }
import ../testing/generated_plans {
  Draw, awkward_plans, known_varied_plan, plans_of_each_kind, varied_plan,
}
import ../testing/generous_road_tape { generous_width_at }
import ../testing/plans { necked, rectangle, road, strip }
import ../testing/readings { area_used, pavings_in, reached_in, stretches_in }
import ../testing/shapes { heading_at, points, turned }
import ../testing/strict_road_tape { cutting_sides, strict_width_at }

// The plots that count, the square metres of road, and the metres of it that are paid for.
fn outcome(plan: Plan) -> (Int, Int, Int) {
  draft = Draft(plan)
  (draft.plots().size, area_used(draft, :roads), draft.quantities.road_metres)
}

test "a road that's partly over the boundary keeps its land and its cost, but serves no plot" {
  expect outcome(strip(road_north: 0)) == (0, 900, 200)
  expect outcome(strip(road_north: 2)) == (0, 1300, 200)
}

test "up to a tenth of a metre may be outside" {
  expect outcome(strip(road_north: 4.5)) == (13, 1800, 200)
  expect outcome(strip(road_north: 4.4)) == (13, 1780, 200)
  expect outcome(strip(road_north: 4.39)) == (0, 1778, 200)
}

test "a road serves the plots before a neck, and none beyond it" {
  expect outcome(necked()) == (10, 1270, 150)
  expect Draft(necked()).plots().all(plot => plot.parcel.land.corners().all(spot => spot.x < 70.01))
}

test "a side that a road meets at 45° may cut it off at a slant" {
  plan = Plan {
    corners: points([(0, 0), (150, 0), (150, 100), (0, 100)]),
    entrance: point(20, 0),
    roads: [road((20, 0), (120, 100))],
  }

  expect outcome(plan) == (18, 1273, 141)
}

// No roads lead through a gap in the field that's too narrow for them.

// A neighbour's land comes in from the south and from the north, and leaves a gap of 1 m to 5 m at
// about 60 m east. Roads run up to it, through it and across it.
fn gapped_plan(seed: u32) -> Plan {
  var rng = random.new(seed)
  south = 28.0 + rng.float() * 10.0
  north = south + 1.0 + rng.float() * 4.0
  (east, lean) = (61.0 + rng.float() * 6.0, F64(rng.below(3) - 1) * 9.0)
  corners = points([
    (0, 0), (60.0 + lean, 0), (60, south), (east, south), (east + lean, 0), (130, 0),
    (130, 70), (east, 70), (east, north), (60, north), (60, 70), (0, 70),
  ])

  spots = List
    .filled_by(4, _ => point(52.0 + rng.float() * 22.0, 26.0 + rng.float() * 18.0))
    .map(spot => if rng.below(2) == 0 { field.nearest_on_boundary(corners, spot) } else { spot })
  roads = [
    Road { from: point(0, 35), to: if rng.below(3) == 0 { point(130, 35) } else { spots[0] } },
    Road { from: spots[1], to: point(130, 35) },
    Road { from: spots[2], to: spots[rng.below(4)] },
  ]

  Plan { corners, entrance: point(0, 35), roads }
}

fn check_far_side_is_cut_off(plan: Plan) {
  stretches = stretches_in(plan)
  network = connect(stretches, plan)
  expect network.reaches(0)
  for index, stretch in stretches {
    expect not (network.reaches(index) and max(stretch.line.from.x, stretch.line.to.x) > 100.0)
  }
}

test "no roads lead through a gap that's narrower than they are" (seeds: [u32; 20]) {
  set_time_limit(120s)
  for seed in seeds { check_far_side_is_cut_off(gapped_plan(seed)) }
}

test "the outside of a bend doesn't lead through a gap" {
  check_far_side_is_cut_off(gapped_plan(3926))
}

test "a stub that's laid across a gap doesn't lead through it" {
  check_far_side_is_cut_off(gapped_plan(each(2619, 2672, 45_246, 63_568, 256_957)))
}

test "two roads that meet at the tip of a corner don't lead through a gap of 6.7 m" {
  corners = points([
    (0, 0), (63, 0), (65, 50), (84, 0), (130, 0), (130, 100), (79, 100), (60, 54.5), (75, 100),
    (0, 100),
  ])

  roads = [road((0, 50), (65, 50)), road((65, 50), (110, 80))]
  check_far_side_is_cut_off(Plan { corners, entrance: point(0, 50), roads })
}

// Two wedges of a neighbour's land leave a gap of 1 m to 8.5 m between their tips, which lies in
// any direction. Two roads meet at one tip, or within a metre of it.
fn tipped_plan(seed: u32) -> Plan? {
  var rng = random.new(seed)
  (tip, angle) = (point(65, 50), pi * (0.1 + 0.8 * rng.float()))
  other_tip = tip + heading_at(angle) * (1.0 + 7.5 * rng.float())
  (south, north) = (45.0 + 30.0 * rng.float(), 45.0 + 30.0 * rng.float())
  corners = points([(0, 0), (south, 0)])
    + [tip]
    + points([(south + 1.0 + 20.0 * rng.float(), 0), (130, 0), (130, 100)])
    + [point(north + 1.0 + 20.0 * rng.float(), 100), other_tip]
    + points([(north, 100), (0, 100)])
  meeting = tip + point(rng.float() - 0.5, rng.float() - 0.5) * [0.0, 0.1, 2.0][rng.below(3)]
  (west, east) = (point(20, 30.0 + 40.0 * rng.float()), point(110, 10.0 + 80.0 * rng.float()))
  roads =
    [(point(0, 50), west), (west, meeting), (meeting, east)].map(((from, to)) => Road { from, to })
  Plan { corners: try field.Corners.of(corners), entrance: point(0, 50), roads }
}

test "no roads lead through a gap by meeting in it" (seeds: [u32; 20]) {
  set_time_limit(120s)
  for seed in seeds { check_far_side_is_cut_off(tipped_plan(seed) else continue) }
}

test "a wide road may lead onto a lane that fits through a gap" {
  corners = points([
    (0, 0), (63, 0), (65, 47), (67, 0), (130, 0), (130, 100), (67, 100), (65, 53), (63, 100),
    (0, 100),
  ])

  roads = [road((0, 50), (58, 50)), road((58, 50), (130, 50), width: 6)]
  plan = Plan { corners, entrance: point(0, 50), roads }
  expect reached_in(plan) == [true, true]
}

// A road that the boundary only cuts off isn't narrow, even beside a corner.

const plain_width = "Road A is 9.0 m wide."

// A field with one road, which starts at the entrance.
fn one_road(corners: [(F64, F64)], from: (F64, F64), to: (F64, F64)) -> Draft {
  Draft(Plan { corners: points(corners), entrance: point(from.0, from.1), roads: [road(from, to)] })
}

const yard = [(0.0, 0.0), (150.0, 0.0), (150.0, 100.0), (0.0, 100.0)]

fn plots_and_width(draft: Draft) -> (Int, Text) { (draft.plots().size, width_words(draft, 0)) }

test "a road goes straight in beside a slight bend in the boundary" {
  draft = one_road([(0, 3), (75, 0), (150, 3), (150, 100), (0, 100)], (73, 0.08), (73, 100))
  expect plots_and_width(draft) == (14, plain_width) and area_used(draft, :roads) == 899
}

test "a road starts beside a corner, and both its sides cut it off" {
  draft = one_road(yard, (2, 0), (100, 80))
  expect plots_and_width(draft) == (15, plain_width) and area_used(draft, :roads) == 1128
}

test "a road leaves beside a corner" {
  draft = one_road(yard, (48, 0), (158, 110))
  expect plots_and_width(draft) == (16, plain_width) and warnings(draft) == []
}

test "a further side at under 30° still makes a road narrow" {
  expect plots_and_width(one_road(yard, (0, 50), (150, 97)))
    == (19, "Road A has 7.6 m of its 9.0 m width in the field, at its narrowest.")
}

test "a lane that's narrower than the road is still no way in" {
  corners = [(0.0, 10.0), (73, 10), (73, 0), (77, 0), (77, 10), (150, 10), (150, 110), (0, 110)]
  expect plots_and_width(one_road(corners, (75, 0), (75, 110)))
    == (0, "Road A has 4.0 m of its 9.0 m width in the field, at its narrowest.")
}

test "a road that starts a few centimetres outside the field is only cut off" {
  start = each(-0.04, -0.05, -0.06, -0.09, -0.1)
  draft = Draft(rectangle(point(75, 0), [road((75, start), (95, 90))]))
  expect plots_and_width(draft) == (13, plain_width) and warnings(draft) == []
}

// A field's front, from (0, 0) to the east if `hand` is 1, or to the west if it's -1. Every side is
// at 30° or more to north, and the last ends `reach` metres out.
fn jagged_front(edit rng: random.Rng, hand: F64, reach: F64) -> List<Point> {
  var corners = List<Point>(), last = point(0, 0)
  while last.x.abs() < reach - 1e-9 {
    left = reach - last.x.abs()
    stride = 0.2 + rng.float() * 3.0
    angle = (rng.float() - 0.5) * 2.0 * pi / 3.0
    last += point(hand, angle.tan()) * (if stride > left - 0.2 { left } else { stride })
    corners.push(last)
  }

  corners
}

// A road runs north from the front, which it ends at, stops just short of or leaves by. The plan
// may then be turned, and drawn the other way round.
fn fronted_plan(edit rng: random.Rng, front: [Point], entrance: Point) -> Plan {
  angle = rng.float() * 2.0 * pi
  corners = turned(front + points([(20, 70), (-20, 70)]), angle)
  north = heading_at(angle).turned_left()
  (near, far) = (north * [0.0, 0.8, -2.0, -15.0][rng.below(4)], north * 60.0)
  Plan {
    corners: if rng.below(2) == 0 { corners } else { corners.reversed() },
    entrance: turned([entrance], angle)[0],
    roads: [
      if rng.below(2) == 0 { Road { from: near, to: far } } else { Road { from: far, to: near } },
    ],
  }
}

// The road's least width, and whether the most of it can be reached from the entrance.
fn survey(plan: Plan) -> (F64, Bool) {
  [paving] = pavings_in(plan) else panic("there's one road")
  stretches = stretches_of(paving)
  main = stretches.find_where(it => it.line.length() > 25.0) else panic("that's in the open")
  (paving.narrows.map(it => it.width).min() else 9.0, connect(stretches, plan).reaches(main))
}

test "a road ends at a side from every centimetre, between 1 m short of it and 1 m past it" {
  angle = each(30.0, 45.0, 77.0, 90.0, 150.0) * pi / 180.0
  (gate, inward) = (point(75, 0), heading_at(angle))
  var missed = List<Int>()
  for centimetres in -100..=100 {
    (near, far) = (gate + inward * (F64(centimetres) / 100.0), gate + inward * 60.0)
    for way in [Road { from: near, to: far }, Road { from: far, to: near }] {
      if survey(rectangle(gate, [way])) != (9.0, true) { missed.push(centimetres) }
    }
  }

  expect missed == []
}

fn check_cut_off_road(seed: u32) {
  var rng = random.new(seed)
  (west, east) = (jagged_front(edit rng, -1, 8), jagged_front(edit rng, 1, 8))
  front = west.reversed() + [point(0, 0)] + east
  across = (rng.float() - 0.5) * 8.8
  entrance = chain(front)
    .filter_map(side => side.crossing(segment(point(across, -20), point(across, 20))))[0]
  expect survey(fronted_plan(edit rng, front, entrance)) == (9.0, true)
}

test "a road that's only cut off has its width, and an entrance anywhere across its end" (
  seed: u32,
) {
  check_cut_off_road(seed)
}

test "an entrance connects where two sides are within a hair of being in line" {
  check_cut_off_road(15_638_022)
}

test "a side along a road makes it narrow, whatever cuts it off on the way there" (seed: u32) {
  var rng = random.new(seed)
  offset = 0.3 + rng.float() * 4.0
  (west, east) = (jagged_front(edit rng, -1, 8), jagged_front(edit rng, 1, offset))
  front = west.reversed() + [point(0, 0)] + east + points([(offset, 25), (20, 25)])
  mirrored = front.map(spot => point(-spot.x, spot.y)).reversed()
  (width, is_reached) =
    survey(fronted_plan(edit rng, if seed % 2 == 0 { front } else { mirrored }, point(0, 0)))
  expect width.is_near(4.5 + offset, 0.001) and not is_reached
}

// No road is said to be wider than it is.

// The least width that a road has, going every half metre along a line.
fn taped_width(plan: Plan, road: Road, line: Segment) -> F64 {
  var least = to_float(road.width)
  for step in 0..(line.length() * 2.0).floor().to_int_clamped() {
    least = min(least, generous_width_at(plan, road, line.point_at(F64(step) / 2.0 + 0.2371)))
  }

  least
}

fn check_width_of_ways_in(plan: Plan, layout: Layout) {
  for index in Set.of(layout.allotment.plots.flat_map(plot => plot.way_in)) {
    stretch = layout.site.stretches[index]
    road = plan.roads[stretch.road]
    expect taped_width(plan, road, stretch.line) > to_float(road.width) - 0.11
  }
}

// The least width that a road is said to have, which is its full width unless there's a warning.
fn stated_width(draft: Draft, road: Size) -> F64 {
  warning = warnings(draft).first_where(it => it.starts_with("{road_name(road)} has "))
    else return to_float(draft.plan.roads[road].width)
  warning.words().list()[3].to_float() else panic("that's the width")
}

fn check_stated_widths(draft: Draft) {
  for paving in draft.layout.pavings {
    taped = taped_width(draft.plan, draft.plan.roads[paving.road], paving.line)
    stated = stated_width(draft, paving.road)
    expect stated < taped + 0.002 or stated == paving.width and taped > paving.width - 0.102
  }
}

fn check_road_widths(draft: Draft) {
  check_width_of_ways_in(draft.plan, draft.layout)
  check_stated_widths(draft)
}

test "roads of any width have what's said of them, wherever they end" (
  seed: u32,
  is_on_grid: Bool,
) {
  set_time_limit(120s)
  check_road_widths(Draft(varied_plan(seed, is_on_grid) else return))
}

test "roads have the width that's said, in any field, by any standards and after any drags" (
  draw: Draw,
) {
  set_time_limit(120s)
  for plan in plans_of_each_kind(draw) { check_road_widths(Draft(plan)) }
}

test "roads have the width that's said, in the awkward plans" {
  for plan in awkward_plans() { check_road_widths(Draft(plan)) }
}

// Nor is any said to be narrower than it is, since a road that's called narrow loses its plots.

fn spread_over(narrow: Narrow, count: Size) -> List<F64> {
  stride = (narrow.end - narrow.start) / F64(count)
  List.filled_by(count, i => narrow.start + (F64(i) + 0.4713) * stride)
}

fn check_narrow(plan: Plan, paving: Paving, narrow: Narrow) {
  (road, cuts) = (plan.roads[paving.road], cutting_sides(plan, paving.line))
  marks = ([narrow.start, narrow.end] + plan.corners.map(corner => paving.line.along(corner)))
    .flat_map(mark => [mark - 1e-5, mark + 1e-5])
    .filter(mark => narrow.start < mark < narrow.end)
  for metres in marks + spread_over(narrow, 20) {
    expect strict_width_at(plan, paving, cuts, metres) < to_float(road.width) - 0.1
  }

  // The least width is nearly always at a mark, so the search seldom goes further.
  search = marks + spread_over(narrow, 10_000)
  expect search.any(metres => strict_width_at(plan, paving, cuts, metres) < narrow.width + 0.01)

  // A strip past where the road was drawn only matters if a plot could front it.
  if road.width < plan.standards.min_frontage {
    for metres in [narrow.start, narrow.end] {
      expect road.centre_line().distance_to(paving.line.point_at(metres)) < 0.001
    }
  }
}

fn check_narrows(plan: Plan) {
  for paving in pavings_in(plan) {
    for narrow in paving.narrows { check_narrow(plan, paving, narrow) }
  }
}

test "a road is narrow wherever it's said to be, and as narrow as it's said to be" (
  seeds: [u32; 20],
  is_on_grid: Bool,
) {
  set_time_limit(120s)
  for seed in seeds { check_narrows(varied_plan(seed, is_on_grid) else continue) }
}

test "a tip that's beside one side of an inner corner doesn't hide the other" {
  check_narrows(known_varied_plan(19_748, is_on_grid: true))
}

test "a road that grazes an inner corner is narrow there" {
  check_narrows(known_varied_plan(each(2048, 4_055_364_169), is_on_grid: true))
}

test "a road that only touches an outer corner is outside the field, and not narrow" {
  check_narrows(known_varied_plan(42_892, is_on_grid: true))
}
