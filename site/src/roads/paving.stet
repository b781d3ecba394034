// The land that each road takes.
import ../geometry/band { band, lengthened }
import ../geometry/point { Point }
import ../geometry/region { Region }
import ../geometry/segment { Segment }
import ../plan/plan { Plan, to_float }
import ./ends { End, ends_of }
import ./in_field { parts_in_field }
import ./narrows { Narrow, find_narrows }

// A part of a road that's in the field. It takes land and is paid for, however narrow it is.
pub data Paving {
  road: Size,
  line: Segment,
  width: F64,
  surface: Region,
  ends: List<End>,
  narrows: List<Narrow>,
}

// It's along a part of one of the plan's roads that's in the field, and has that road's width.
pub spec fn is_planned(paving: Paving, plan: Plan) -> Bool {
  road = plan.roads.get(paving.road) else return false
  identical(paving.width, to_float(road.width))
    and any line in parts_in_field(plan.corners, road.centre_line()) {
      identical(paving.line, line)
    }
}

pub fn pave(plan: Plan, field_land: Region) -> List<Paving> {
  claim every paving in result { is_planned(paving, plan) }

  var pavings = List<Paving>()
  for index, road in plan.roads {
    width = to_float(road.width)
    lines = parts_in_field(plan.corners, road.centre_line())
    for i, line in lines {
      (ahead, behind) = ends_of(plan, line, width)
      paved = lengthened(line, behind.run_on, ahead.run_on)
      surface = land_along(line, field_land.within(band(paved, width).fences())) else continue
      before = measured_past(plan, behind, width, if i > 0 { lines[i - 1].to } else { road.from })
      after = measured_past(plan, ahead, width, lines.get(i + 1)?.from else road.to)
      ends: List<End> = [ahead, behind]
      narrows = find_narrows(plan, line, ends, lengthened(line, before, after), width, surface)
      pavings.push(Paving { road: index, line, width, surface, ends, narrows })
    }
  }

  pavings
}

// A band can overhang another arm of the field, which isn't part of its road. But the line may
// cross a slit that's too fine to part it, or run just outside a side.
fn land_along(line: Segment, under_band: Region) -> Region? {
  patches = under_band.patches()
  met = patches.filter(patch => patch.meets(line))
  if met.is_empty() { return patches.max_by(patch => patch.area()) }
  Region { parts: met.flat_map(patch => patch.parts) }
}

// A paving can run on beside an inner corner of the field, after its centre line has left. That
// strip is measured as far as the road goes on outside, or all the way if a plot could front it.
fn measured_past(plan: Plan, end: End, width: F64, outside_until: Point) -> F64 {
  if not end.is_at_boundary { return 0.0 }
  if width >= to_float(plan.standards.min_frontage) { return width }
  min(width, end.line.to.distance_to(outside_until))
}
