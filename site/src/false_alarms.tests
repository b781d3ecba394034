// A road that's called narrow loses its plots, so it had better be. road_widths.tests gives a road
// the benefit of any doubt. This tape lets off only what the rule plainly does.
import ./geometry/band { lengthened }
import ./geometry/region { encloses }
import ./geometry/segment { Segment, chain, ring, segment }
import ./plan/field
import ./plan/plan { Plan, to_float }
import ./roads/narrows { Narrow }
import ./roads/paving { Paving }
import ./testing/generated_plans { known_varied_plan, varied_plan }
import ./testing/readings { pavings_in }

// Whether a line heads out of the field by a side. It isn't enough to graze an inner corner.
fn leads_out(plan: Plan, line: Segment, side: Segment) -> Bool {
  meeting = lengthened(line, 1, 1).crossing(side) else return false
  onward = 0.25.copysign(line.direction().dot(field.outward(plan.corners, side)))
  beyond = meeting + line.direction() * onward
  not encloses(plan.corners, beyond) and ring(plan.corners).all(it => it.distance_to(beyond) > 0.1)
}

// The sides that a line ends at, at 30° or more, and the steep ones that follow on from them.
fn cutting_sides(plan: Plan, line: Segment) -> List<Segment> {
  var found = List<Segment>()
  for sides in [ring(plan.corners), ring(plan.corners).reversed()] {
    for i, met in sides {
      if not leads_out(plan, line, met) { continue }
      way = 1.0.copysign(line.direction().cross(met.direction()))
      for next in sides[i..] + sides[..i] {
        if line.direction().cross(next.direction()) * way < 0.5 { break }
        found.push(next)
      }
    }
  }

  found
}

// The widest unbroken lane that's in the field or only cut off, so many metres along a paving.
fn lane_at(plan: Plan, paving: Paving, cuts: [Segment], metres: F64) -> F64 {
  middle = paving.line.point_at(metres)
  half = paving.line.direction().turned_left() * (to_float(plan.roads[paving.road].width) / 2.0)
  tape = segment(middle - half, middle + half)
  crossings = ring(plan.corners).filter_map(side => tape.crossing(side))
  free_ends = [tape.from, tape.to] + cuts.filter_map(side => tape.crossing(side))
  var widest = 0.0, lane = 0.0
  for part in chain([tape.from] + crossings.sorted_by(spot => tape.along(spot)) + [tape.to]) {
    is_cut_off = free_ends.has(part.from) and free_ends.has(part.to)
    lane = if is_cut_off or encloses(plan.corners, part.middle()) {
      lane + part.length()
    } else {
      0.0
    }

    widest = max(widest, lane)
  }

  widest
}

fn spread_over(narrow: Narrow, count: Size) -> List<F64> {
  stride = (narrow.end - narrow.start) / F64(count)
  List.filled_by(count, i => narrow.start + (F64(i) + 0.4713) * stride)
}

fn check_narrow(plan: Plan, paving: Paving, narrow: Narrow) {
  (road, cuts) = (plan.roads[paving.road], cutting_sides(plan, paving.line))
  marks = ([narrow.start, narrow.end] + plan.corners.map(corner => paving.line.along(corner)))
    .flat_map(mark => [mark - 1e-5, mark + 1e-5])
    .filter(mark => narrow.start < mark < narrow.end)
  for metres in marks + spread_over(narrow, 20) {
    expect lane_at(plan, paving, cuts, metres) < to_float(road.width) - 0.1
  }

  // The least width is nearly always at a mark, so the search seldom goes further.
  search = marks + spread_over(narrow, 10_000)
  expect search.any(metres => lane_at(plan, paving, cuts, metres) < narrow.width + 0.01)

  // A strip past where the road was drawn only matters if a plot could front it.
  if road.width < plan.standards.min_frontage {
    for metres in [narrow.start, narrow.end] {
      expect road.centre_line().distance_to(paving.line.point_at(metres)) < 0.001
    }
  }
}

fn check_narrows(plan: Plan) {
  for paving in pavings_in(plan) {
    for narrow in paving.narrows { check_narrow(plan, paving, narrow) }
  }
}

test "a road is narrow wherever it's said to be, and as narrow as it's said to be" (
  seeds: [u32; 20],
  is_on_grid: Bool,
) {
  set_time_limit(120s)
  for seed in seeds { check_narrows(varied_plan(seed, is_on_grid) else continue) }
}

test "a tip that's beside one side of an inner corner doesn't hide the other" {
  check_narrows(known_varied_plan(19_748, is_on_grid: true))
}

test "a road that grazes an inner corner is narrow there" {
  check_narrows(known_varied_plan(each(2048, 4_055_364_169), is_on_grid: true))
}

test "a road that only touches an outer corner is outside the field, and not narrow" {
  check_narrows(known_varied_plan(42_892, is_on_grid: true))
}
