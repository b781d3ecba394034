// What's said of each road's width, checked with a tape against the field's boundary.
import ./geometry/band { lengthened }
import ./geometry/point { Point }
import ./geometry/region { encloses }
import ./geometry/segment { Segment, chain, ring, segment }
import ./layout/advice { warnings }
import ./layout/draft { Draft }
import ./layout/layout { Layout }
import ./plan/field
import ./plan/plan { Plan, Road, road_name, to_float }
import ./testing/generated_plans { Draw, awkward_plans, plans_of_each_kind, varied_plan }

// Whether a spot is beyond a side that a road meets at 30° or more, close to where it meets it.
fn is_cut_off_at_a_slant(plan: Plan, road: Road, spot: Point) -> Bool {
  line = lengthened(road.centre_line(), 1, 1)
  ring(plan.corners).any(side => {
    meeting = side.gap_to(line)
    meeting.length() < 0.05
      and side.direction().cross(line.direction()).abs() > 0.499
      and meeting.from.distance_to(spot) < to_float(road.width) + 1.0
      and field.outward(plan.corners, side).dot(spot - side.from) > -0.05
  })
}

// Follows the boundary from each side that a road meets at 30° or more, toward each of its edges.
// This gives the further sides that are at 30° or more too, and that keep heading the same way.
fn further_sides(plan: Plan, road: Road) -> List<Segment> {
  line = lengthened(road.centre_line(), 1, 1)
  var found = List<Segment>()
  for sides in [ring(plan.corners), ring(plan.corners).reversed()] {
    for i, met in sides {
      sine = line.direction().cross(met.direction())
      if met.gap_to(line).length() >= 0.05 or sine.abs() < 0.499 { continue }
      for step in 1..sides.size {
        next = sides[(i + step) % sides.size]
        if line.direction().cross(next.direction()) * sine / sine.abs() < 0.499 { break }
        found.push(next)
      }
    }
  }

  found
}

// Whether a spot is straight out beyond one of those, and close to it.
fn is_cut_off_further_on(plan: Plan, road: Road, spot: Point) -> Bool {
  reach = road.centre_line().direction() * (2.0 * to_float(road.width))
  further_sides(plan, road).any(side => {
    side.crossing(segment(spot - reach, spot + reach)) is not none
      and field.outward(plan.corners, side).dot(spot - side.from) > -0.05
  })
}

// The parts of a line that are over a neighbour's land.
fn trespasses(plan: Plan, line: Segment) -> List<Segment> {
  crossings = ring(plan.corners).filter_map(side => line.crossing(side))
  chain([line.from] + crossings.sorted_by(spot => line.along(spot)) + [line.to])
    .filter(part => not encloses(plan.corners, part.middle()))
}

// Lays a tape across a road at a spot on its centre line, and gives how much of it is ours.
pub fn width_at(plan: Plan, road: Road, spot: Point) -> F64 {
  width = to_float(road.width)
  half = road.centre_line().direction().turned_left() * (width / 2.0)
  lost = trespasses(plan, segment(spot - half, spot + half))
    .filter(part => not is_cut_off_at_a_slant(plan, road, part.middle()))
    .filter(part => not is_cut_off_further_on(plan, road, part.middle()))
  width - lost.sum(part => part.length())
}

// The least width that a road has, going every half metre along a line.
fn taped_width(plan: Plan, road: Road, line: Segment) -> F64 {
  var least = to_float(road.width)
  for step in 0..(line.length() * 2.0).floor().to_int_clamped() {
    least = min(least, width_at(plan, road, line.point_at(F64(step) / 2.0 + 0.2371)))
  }

  least
}

fn check_width_of_ways_in(plan: Plan, layout: Layout) {
  for index in Set.of(layout.allotment.plots.flat_map(plot => plot.way_in)) {
    stretch = layout.site.stretches[index]
    road = plan.roads[stretch.road]
    expect taped_width(plan, road, stretch.line) > to_float(road.width) - 0.11
  }
}

// The least width that a road is said to have, which is its full width unless there's a warning.
fn stated_width(draft: Draft, road: Size) -> F64 {
  warning = warnings(draft).first_where(it => it.starts_with("{road_name(road)} has "))
    else return to_float(draft.plan.roads[road].width)
  warning.words().list()[3].to_float() else panic("that's the width")
}

fn check_stated_widths(draft: Draft) {
  for paving in draft.layout.pavings {
    taped = taped_width(draft.plan, draft.plan.roads[paving.road], paving.line)
    stated = stated_width(draft, paving.road)
    expect stated < taped + 0.002 or stated == paving.width and taped > paving.width - 0.102
  }
}

fn check_road_widths(draft: Draft) {
  check_width_of_ways_in(draft.plan, draft.layout)
  check_stated_widths(draft)
}

test "roads of any width have what's said of them, wherever they end" (
  seed: u32,
  is_on_grid: Bool,
) {
  set_time_limit(120s)
  check_road_widths(Draft(varied_plan(seed, is_on_grid) else return))
}

test "roads have the width that's said, in any field, by any standards and after any drags" (
  draw: Draw,
) {
  set_time_limit(120s)
  for plan in plans_of_each_kind(draw) { check_road_widths(Draft(plan)) }
}

test "roads have the width that's said, in the awkward plans" {
  for plan in awkward_plans() { check_road_widths(Draft(plan)) }
}
