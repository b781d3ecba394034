// Where the boundary leaves a road short of its width.
import ../geometry/band { band, lengthened }
import ../geometry/point { point }
import ../geometry/polygon { HalfPlane, trimmed_line }
import ../geometry/region { Region }
import ../geometry/segment { Segment, segment }
import ../geometry/tolerances { measuring_error, noise }
import ../plan/field
import ../plan/plan { Plan, to_float }
import ../plan/road_rules { allowance }
import ./ends { End }

// `start` and `end` are in metres along a road, and `width` is the least that it has between them.
pub data Narrow { start: F64, end: F64, width: F64 }

// A piece of the boundary that runs through a road, with the field on its left. Its x is along the
// road, and its y is to the left of the centre line.
data Bite { edge: Segment, is_excused: Bool }

// `line` is a part of a centre line that's in the field, and `surface` is the land paved for it.
// That's measured along `extent`, which may go on past the line's ends.
pub fn find_narrows(
  plan: Plan,
  line: Segment,
  ends: [End],
  extent: Segment,
  width: F64,
  surface: Region,
) -> List<Narrow> {
  bites = find_bites(plan, line, ends, extent, width, surface)
  marks = find_marks(bites, width)
  least = width - allowance - measuring_error
  var narrows = List<Narrow>()

  // From one mark to the next, the width changes evenly.
  for i in 1..marks.size {
    (start, end) = (marks[i - 1], marks[i])
    if end - start < noise { continue }
    (first, last) = lanes_between(bites, width, start, end).max_by(lane => lane.0 + lane.1)
      else panic("the field is on the inside of both kerbs")
    if min(first, last) >= least { continue }
    turning = start + (end - start) * (least - first) / (last - first)
    add_narrow(edit narrows, Narrow {
      start: if first < least { start } else { turning },
      end: if last < least { end } else { turning },
      width: max(min(first, last), 0.0),
    })
  }

  narrows
}

// The places where a bite starts or ends, or where one lane becomes wider than another.
fn find_marks(bites: [Bite], width: F64) -> List<F64> {
  tips = bites.flat_map(bite => [bite.edge.from.x, bite.edge.to.x]).sorted()
  var swaps = List<F64>()
  for i in 1..tips.size {
    (start, end) = (tips[i - 1], tips[i])
    if end - start < noise { continue }
    lanes = lanes_between(bites, width, start, end)
    for lane in lanes {
      for other in lanes {
        (lead, lag) = (lane.0 - other.0, other.1 - lane.1)
        if lead > measuring_error and lag > measuring_error {
          swaps.push(start + (end - start) * lead / (lead + lag))
        }
      }
    }
  }

  (tips + swaps).sorted()
}

fn add_narrow(edit narrows: List<Narrow>, narrow: Narrow) {
  if edit narrows.last() is some(last) and narrow.start - last.end < measuring_error {
    (last.end, last.width) = (narrow.end, min(last.width, narrow.width))
  } else {
    narrows.push(narrow)
  }
}

fn find_bites(
  plan: Plan,
  line: Segment,
  ends: [End],
  extent: Segment,
  width: F64,
  surface: Region,
) -> List<Bite> {
  // A side that a road stops against may be up to a centimetre into it.
  fences = band(lengthened(extent, -0.01, -0.01), width).fences()
  field.sides_anticlockwise(plan.corners).filter_map(side => {
    var part = try trimmed_line(side, fences)
    if surface.distance_to(part.middle()) > 0.01 { return none }

    // Past a side that it slips out by, a road is outside the field, and not just narrow.
    for end in ends {
      if end.slips_out() {
        part = try trimmed_line(part, [HalfPlane.up_to(end.line.to, end.line.direction())])
      }
    }

    from = point(line.along(part.from), line.leftward(part.from))
    to = point(line.along(part.to), line.leftward(part.to))
    is_scrap = max(from.y.abs(), to.y.abs()) > width / 2.0 - measuring_error
      and part.length() < to_float(plan.standards.min_frontage)
    is_excused = ends.any(end => end.cutting_sides.has(side) or end.excuses(part, is_scrap))
    Bite { edge: segment(from, to), is_excused }
  })
}

// The width of each unbroken lane of the field, at two neighbouring marks. One that's cut off at a
// slant is taken to be whole on that side.
fn lanes_between(bites: [Bite], width: F64, start: F64, end: F64) -> List<(F64, F64)> {
  middle = (start + end) / 2.0
  here = bites
    .filter(bite => (bite.edge.from.x < middle) != (bite.edge.to.x < middle))
    .sorted_by(bite => offset_at(bite.edge, middle))
  right_kerb = segment(point(start, -width / 2.0), point(end, -width / 2.0))
  left_kerb = segment(point(end, width / 2.0), point(start, width / 2.0))
  var lanes = List<(F64, F64)>()
  for counted in [here, here.filter(bite => not bite.is_excused)] {
    edges = [right_kerb] + counted.map(bite => bite.edge) + [left_kerb]
    for i in 1..edges.size {
      (right, left) = (edges[i - 1], edges[i])
      if right.from.x > right.to.x or left.from.x < left.to.x { continue }
      lanes.push(
        (
          offset_at(left, start) - offset_at(right, start),
          offset_at(left, end) - offset_at(right, end),
        )
      )
    }
  }

  lanes
}

fn offset_at(edge: Segment, along: F64) -> F64 {
  edge.from.y + (edge.to.y - edge.from.y) * (along - edge.from.x) / (edge.to.x - edge.from.x)
}
