// The rules, checked on the shapes that are drawn, for fields and roads of every kind.
import math { pi }
import random
import ./geometry/band { lengthened }
import ./geometry/point { Point, point }
import ./geometry/polygon { signed_area }
import ./geometry/region { encloses }
import ./geometry/segment { Segment, chain, ring, segment }
import ./editing/grips
import ./helpers { taped_tail }
import ./layout/advice { warnings }
import ./layout/draft { Draft }
import ./layout/layout { Layout, lay_out }
import ./plan/field
import ./plan/plan { Plan, Road, Standards, road_letter, to_float }
import ./rules/allotment { Parcel }
import ./rules/ground { square_metre }

// A star of up to 11 corners. On a coarse grid, roads often meet, overlap or lie along a side.
fn odd_plan(seed: u32, is_on_grid: Bool) -> Plan? {
  var rng = random.new(seed)
  step = if is_on_grid { 15.0 } else { 0.01 }
  count = 3 + rng.below(9)
  corners = List.filled_by(count, i => {
    angle = (F64(i) + rng.float() * 0.8) * 2.0 * pi / F64(count)
    rounded(point(angle.cos(), angle.sin()) * (30.0 + rng.float() * 90.0), step)
  })

  spots =
    List.filled_by(14, _ => rounded(point(rng.float() - 0.5, rng.float() - 0.5) * 200.0, step))
  entrance = (corners[0] + corners[1]) / 2.0
  var roads: List<Road> = [Road { from: entrance, to: spots[0] }]
  for i in 0..rng.below(5) {
    roads.push(Road { from: spots[rng.below(i + 2)], to: spots[4 + i], width: 6 })
  }

  Plan {
    corners: try field.Corners.of(corners),
    entrance,
    roads,
    stream: spots[9..13].list(),
    bank_width: 4,
    water_point: spots[13],
    standards: Standards { plot_area: 300 + rng.below(400) },
  }
}

fn rounded(spot: Point, step: F64) -> Point {
  point((spot.x / step).round(), (spot.y / step).round()) * step
}

fn check_areas(plan: Plan, layout: Layout) {
  pieces = layout.ground.pieces.filter(piece => piece.owner != :outside)
  expected = signed_area(plan.corners).abs()
  expect pieces.sum(piece => piece.shape.area()).is_near(expected, 0.01)
  expect (F64(layout.ground.field_area) / F64(square_metre)).is_near(expected, 0.01)
  for piece in pieces {
    expect piece.shape.area().is_near(F64(piece.area) / F64(square_metre), 0.01)
  }
}

// No plot is listed twice, or the plots' line in the account would fall short of their number.
fn check_account(draft: Draft) {
  expect draft.account.entries[0].area == draft.plots().size * draft.plan.standards.plot_area
  expect draft.rejects().all(reject => reject.fault != :wrong_size and not reject.parcel.has_tail)
}

// The odd steps keep these spots off the boundaries, though one may be within a hair of them.
fn check_each_spot_is_drawn_once(plan: Plan, layout: Layout) {
  for i in 0..60 {
    spot = point(F64(i % 8) * 29.3137 - 103.7713, F64(i / 8) * 27.1931 - 98.1357)
    holders = layout.ground.pieces.count(
      piece => piece.owner != :outside
        and piece.shape.fences().all(fence => fence.excess(spot) < 0.0)
    )
    expect holders == if encloses(plan.corners, spot) { 1 } else { 0 }
  }
}

// This goes by the land that the roads were given, and knows nothing of stretches or routes.
fn check_way_in(plan: Plan, layout: Layout) {
  from_gate = layout.ground.land_of(:road).patches().filter(patch => patch.contains(plan.gate()))
  for plot in layout.allotment.plots {
    frontage = from_gate.sum(patch => plot.parcel.land.contact_with(patch))
    expect frontage > 9.99 and frontage > to_float(plot.frontage.length) - 0.01
  }
}

// Whether a spot is beyond a side that a road meets at 30° or more, close to where it meets it.
fn is_cut_off_at_a_slant(plan: Plan, road: Road, spot: Point) -> Bool {
  line = lengthened(road.centre_line(), 1, 1)
  ring(plan.corners).any(side => {
    meeting = side.gap_to(line)
    meeting.length() < 0.05
      and side.direction().cross(line.direction()).abs() > 0.499
      and meeting.from.distance_to(spot) < to_float(road.width) + 1.0
      and field.outward(plan.corners, side).dot(spot - side.from) > -0.05
  })
}

// Follows the boundary from each side that a road meets at 30° or more, toward each of its edges.
// This gives the further sides that are at 30° or more too, and that keep heading the same way.
fn further_sides(plan: Plan, road: Road) -> List<Segment> {
  line = lengthened(road.centre_line(), 1, 1)
  var found = List<Segment>()
  for sides in [ring(plan.corners), ring(plan.corners).reversed()] {
    for i, met in sides {
      sine = line.direction().cross(met.direction())
      if met.gap_to(line).length() >= 0.05 or sine.abs() < 0.499 { continue }
      for step in 1..sides.size {
        next = sides[(i + step) % sides.size]
        if line.direction().cross(next.direction()) * sine / sine.abs() < 0.499 { break }
        found.push(next)
      }
    }
  }

  found
}

// Whether a spot is straight out beyond one of those, and close to it.
fn is_cut_off_further_on(plan: Plan, road: Road, spot: Point) -> Bool {
  reach = road.centre_line().direction() * (2.0 * to_float(road.width))
  further_sides(plan, road).any(side => {
    side.crossing(segment(spot - reach, spot + reach)) is not none
      and field.outward(plan.corners, side).dot(spot - side.from) > -0.05
  })
}

// The parts of a line that are over a neighbour's land.
fn trespasses(plan: Plan, line: Segment) -> List<Segment> {
  crossings = ring(plan.corners).filter_map(side => line.crossing(side))
  chain([line.from] + crossings.sorted_by(spot => line.along(spot)) + [line.to])
    .filter(part => not encloses(plan.corners, part.middle()))
}

// Lays a tape across a road every half metre along a line, and gives the least that's ours.
fn taped_width(plan: Plan, road: Road, line: Segment) -> F64 {
  width = to_float(road.width)
  half = line.direction().turned_left() * (width / 2.0)
  var least = width
  for step in 0..(line.length() * 2.0).floor().to_int_clamped() {
    spot = line.point_at(F64(step) / 2.0 + 0.2371)
    lost = trespasses(plan, segment(spot - half, spot + half))
      .filter(part => not is_cut_off_at_a_slant(plan, road, part.middle()))
      .filter(part => not is_cut_off_further_on(plan, road, part.middle()))
    least = min(least, width - lost.sum(part => part.length()))
  }

  least
}

fn check_width_of_ways_in(plan: Plan, layout: Layout) {
  for index in Set.of(layout.allotment.plots.flat_map(plot => plot.way_in)) {
    stretch = layout.site.stretches[index]
    road = plan.roads[stretch.road]
    expect taped_width(plan, road, stretch.line) > to_float(road.width) - 0.11
  }
}

// The least width that a road is said to have, which is its full width unless there's a warning.
fn stated_width(draft: Draft, road: Size) -> F64 {
  warning = warnings(draft).first_where(it => it.starts_with("Road {road_letter(road)} has "))
    else return to_float(draft.plan.roads[road].width)
  warning.words().list()[3].to_float() else panic("that's the width")
}

fn check_stated_widths(draft: Draft) {
  for paving in draft.layout.pavings {
    taped = taped_width(draft.plan, draft.plan.roads[paving.road], paving.line)
    stated = stated_width(draft, paving.road)
    expect stated < taped + 0.002 or stated == paving.width and taped > paving.width - 0.102
  }
}

fn check_plot(plan: Plan, parcel: Parcel) {
  land = parcel.land
  expect land.patches().size == 1
  expect land.area().is_near(F64(plan.standards.plot_area), 0.05)
  expect taped_tail(land) <= 5.0
  house = parcel.house else panic("a plot has room for a house")
  expect land.within(house.fences()).area().is_near(80, 0.05)
  for side in land.sides() {
    expect house.edges().all(wall => wall.gap_to(side).length() > 1.49)
  }
}

fn check_layout(plan: Plan) {
  draft = Draft(plan)
  layout = draft.layout
  check_account(draft)
  check_areas(plan, layout)
  check_each_spot_is_drawn_once(plan, layout)
  check_way_in(plan, layout)
  check_width_of_ways_in(plan, layout)
  check_stated_widths(draft)
  for plot in layout.allotment.plots { check_plot(plan, plot.parcel) }
  for reject in layout.allotment.rejects {
    if reject.parcel.house is not none { check_plot(plan, reject.parcel) }
  }
}

test "any field is divided by the rules" (seed: u32, is_on_grid: Bool) {
  set_time_limit(120s)
  check_layout(odd_plan(seed, is_on_grid) else return)
}

test "any drags leave a plan that's divided by the rules" (
  drags: [(u8, i8, i8); 4],
  is_narrow: Bool,
) {
  set_time_limit(120s)
  var plan = odd_plan(if is_narrow { 3 } else { 1 }, false) else panic("that's a field")
  for (which, east, north) in drags {
    handles = grips.handles(plan, 0.3)
    handle = handles[Int(which) % handles.size]
    var moved = copy plan
    to = handle.spot + point(F64(east), F64(north))
    grips.drag(edit moved, handle.grip, handle.spot, to, 0.3) catch _ { continue }
    plan = moved
  }

  check_layout(plan)
}

test "a slice that had scraps to leave out still keeps its house inside" {
  check_layout(odd_plan(8, false) else panic("that's a field"))
}

test "frontage is measured in full where two roads' edges are all but in line" {
  check_layout(odd_plan(15925, false) else panic("that's a field"))
}

test "a sliver along a side that's not quite straight doesn't make a tail of a corner" {
  check_layout(odd_plan(2800, false) else panic("that's a field"))
}

test "the odd fields have plenty of plots to check" {
  plots = List
    .filled_by(25, seed => odd_plan(u32(seed), false))
    .sum(plan => plan.map(it => lay_out(it).allotment.plots.size) else 0)
  expect plots > 100
}
