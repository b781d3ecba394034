// A tape for a road's width that gives the road the benefit of any doubt. A road that it finds
// narrow surely is. strict_road_tape.tests errs the other way, so keep the two apart.
import ../geometry/band { lengthened }
import ../geometry/point { Point }
import ../geometry/region { encloses }
import ../geometry/segment { Segment, chain, ring, segment }
import ../plan/field
import ../plan/plan { Plan, Road, to_float }

// Whether a spot is beyond a side that a road meets at 30° or more, close to where it meets it.
fn is_cut_off_at_a_slant(plan: Plan, road: Road, spot: Point) -> Bool {
  line = lengthened(road.centre_line(), 1, 1)
  ring(plan.corners).any(side => {
    meeting = side.gap_to(line)
    meeting.length() < 0.05
      and side.direction().cross(line.direction()).abs() > 0.499
      and meeting.from.distance_to(spot) < to_float(road.width) + 1.0
      and field.outward(plan.corners, side).dot(spot - side.from) > -0.05
  })
}

// Follows the boundary from each side that a road meets at 30° or more, toward each of its edges.
// This gives the further sides that are at 30° or more too, and that keep heading the same way.
fn further_sides(plan: Plan, road: Road) -> List<Segment> {
  line = lengthened(road.centre_line(), 1, 1)
  var found = List<Segment>()
  for sides in [ring(plan.corners), ring(plan.corners).reversed()] {
    for i, met in sides {
      sine = line.direction().cross(met.direction())
      if met.gap_to(line).length() >= 0.05 or sine.abs() < 0.499 { continue }
      for step in 1..sides.size {
        next = sides[(i + step) % sides.size]
        if line.direction().cross(next.direction()) * sine / sine.abs() < 0.499 { break }
        found.push(next)
      }
    }
  }

  found
}

// Whether a spot is straight out beyond one of those, and close to it.
fn is_cut_off_further_on(plan: Plan, road: Road, spot: Point) -> Bool {
  reach = road.centre_line().direction() * (2.0 * to_float(road.width))
  further_sides(plan, road).any(side => {
    side.crossing(segment(spot - reach, spot + reach)) is not none
      and field.outward(plan.corners, side).dot(spot - side.from) > -0.05
  })
}

// The parts of a line that are over a neighbour's land.
fn trespasses(plan: Plan, line: Segment) -> List<Segment> {
  crossings = ring(plan.corners).filter_map(side => line.crossing(side))
  chain([line.from] + crossings.sorted_by(spot => line.along(spot)) + [line.to])
    .filter(part => not encloses(plan.corners, part.middle()))
}

// Lays a tape across a road at a spot on its centre line, and gives how much of it is ours.
pub fn generous_width_at(plan: Plan, road: Road, spot: Point) -> F64 {
  width = to_float(road.width)
  half = road.centre_line().direction().turned_left() * (width / 2.0)
  lost = trespasses(plan, segment(spot - half, spot + half))
    .filter(part => not is_cut_off_at_a_slant(plan, road, part.middle()))
    .filter(part => not is_cut_off_further_on(plan, road, part.middle()))
  width - lost.sum(part => part.length())
}
