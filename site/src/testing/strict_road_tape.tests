// A tape for a road's width that lets off only what the rule plainly does. A road that it finds
// whole surely is. generous_road_tape.tests errs the other way, so keep the two apart.
import ../geometry/band { lengthened }
import ../geometry/region { encloses }
import ../geometry/segment { Segment, chain, ring, segment }
import ../plan/field
import ../plan/plan { Plan, to_float }
import ../roads/paving { Paving }

// Whether a line heads out of the field by a side. It isn't enough to graze an inner corner.
fn leads_out(plan: Plan, line: Segment, side: Segment) -> Bool {
  meeting = lengthened(line, 1, 1).crossing(side) else return false
  onward = 0.25.copysign(line.direction().dot(field.outward(plan.corners, side)))
  beyond = meeting + line.direction() * onward
  not encloses(plan.corners, beyond) and ring(plan.corners).all(it => it.distance_to(beyond) > 0.1)
}

// The sides that a line ends at, at 30° or more, and the steep ones that follow on from them.
pub fn cutting_sides(plan: Plan, line: Segment) -> List<Segment> {
  var found = List<Segment>()
  for sides in [ring(plan.corners), ring(plan.corners).reversed()] {
    for i, met in sides {
      if not leads_out(plan, line, met) { continue }
      way = 1.0.copysign(line.direction().cross(met.direction()))
      for next in sides[i..] + sides[..i] {
        if line.direction().cross(next.direction()) * way < 0.5 { break }
        found.push(next)
      }
    }
  }

  found
}

// The widest unbroken lane that's in the field or only cut off, so many metres along a paving.
pub fn strict_width_at(plan: Plan, paving: Paving, cuts: [Segment], metres: F64) -> F64 {
  middle = paving.line.point_at(metres)
  half = paving.line.direction().turned_left() * (to_float(plan.roads[paving.road].width) / 2.0)
  tape = segment(middle - half, middle + half)
  crossings = ring(plan.corners).filter_map(side => tape.crossing(side))
  free_ends = [tape.from, tape.to] + cuts.filter_map(side => tape.crossing(side))
  var widest = 0.0, lane = 0.0
  for part in chain([tape.from] + crossings.sorted_by(spot => tape.along(spot)) + [tape.to]) {
    is_cut_off = free_ends.has(part.from) and free_ends.has(part.to)
    lane = if is_cut_off or encloses(plan.corners, part.middle()) {
      lane + part.length()
    } else {
      0.0
    }

    widest = max(widest, lane)
  }

  widest
}
