// A road that's drawn along an earlier one isn't built twice, so it isn't paid for twice.
import ../geometry/band { band }
import ../geometry/footprint { Footprint }
import ../geometry/polygon { trimmed_line }
import ../geometry/region { outside_spans }
import ../geometry/segment { Segment }
import ../geometry/tolerances { noise }
import ../plan/field { slack }
import ../plan/plan { Plan }
import ../plan/road_rules { steep }
import ./paving { Paving }

// The length of a paving's centre line that runs along no road with an earlier letter.
pub fn new_metres(paving: Paving, pavings: [Paving], plan: Plan) -> F64 {
  spans = pavings
    .filter(other => other.road < paving.road)
    .flat_map(earlier => spans_along(paving.line, earlier, plan))
  outside_spans(paving.line, spans).sum(part => part.length())
}

// Where a line runs on a paving, between its road's ends and at under 30° to it. These are in
// metres along the line.
fn spans_along(line: Segment, paving: Paving, plan: Plan) -> List<(F64, F64)> {
  if line.direction().cross(paving.line.direction()).abs() >= steep { return [] }

  // A centre line that's right on a kerb is on the paving, whichever way the arithmetic goes.
  road = band(plan.roads[paving.road].centre_line(), paving.width + noise)
  on_road = trimmed_line(line, road.fences()) else return []

  // A road along a side may have its centre line just outside the field, and so off its surface.
  leeway = Footprint { heading: paving.line.direction(), width: 2.0 * slack, depth: 2.0 * slack }
  paving.surface.parts
    .filter_map(part => trimmed_line(on_road, leeway.swept_over(part.corners)))
    .map(part => (line.along(part.from), line.along(part.to)))
}
