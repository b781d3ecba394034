// Where the boundary leaves a road short of its width.
import ../geometry/band { band, lengthened }
import ../geometry/point { point }
import ../geometry/polygon { HalfPlane, trimmed_line }
import ../geometry/region { Region }
import ../geometry/segment { Segment, segment }
import ../plan/field { slack }
import ../plan/plan { Plan, to_float }
import ../plan/road_rules { allowance, end_reach, steep }

// A millimetre, for the arithmetic.
const give = 0.001

// `start` and `end` are in metres along a road, and `width` is the least that it has between them.
pub data Narrow { start: F64, end: F64, width: F64 }

// A piece of the boundary that runs through a road, with the field on its left. Its x is along the
// road, and its y is to the left of the centre line.
data Bite { edge: Segment, is_excused: Bool }

// `line` is a part of a centre line that's in the field, and `surface` is the land paved for it.
// That's measured along `extent`, which may go on past the line's ends.
pub fn find_narrows(
  plan: Plan,
  line: Segment,
  extent: Segment,
  width: F64,
  surface: Region,
) -> List<Narrow> {
  bites = find_bites(plan, line, extent, width, surface)
  marks = find_marks(bites, width)
  least = width - allowance - give
  var narrows = List<Narrow>()

  // From one mark to the next, the width changes evenly.
  for i in 1..marks.size {
    (start, end) = (marks[i - 1], marks[i])
    if end - start < 1e-6 { continue }
    (first, last) = lanes_between(bites, width, start, end).max_by(lane => lane.0 + lane.1)
      else panic("the field is on the inside of both kerbs")
    if min(first, last) >= least { continue }
    turning = start + (end - start) * (least - first) / (last - first)
    add_narrow(edit narrows, Narrow {
      start: if first < least { start } else { turning },
      end: if last < least { end } else { turning },
      width: max(min(first, last), 0.0),
    })
  }

  narrows
}

// The places where a bite starts or ends, or where one lane becomes wider than another.
fn find_marks(bites: [Bite], width: F64) -> List<F64> {
  ends = bites.flat_map(bite => [bite.edge.from.x, bite.edge.to.x]).sorted()
  var swaps = List<F64>()
  for i in 1..ends.size {
    (start, end) = (ends[i - 1], ends[i])
    if end - start < 1e-6 { continue }
    lanes = lanes_between(bites, width, start, end)
    for lane in lanes {
      for other in lanes {
        (lead, lag) = (lane.0 - other.0, other.1 - lane.1)
        if lead > give and lag > give { swaps.push(start + (end - start) * lead / (lead + lag)) }
      }
    }
  }

  (ends + swaps).sorted()
}

fn add_narrow(edit narrows: List<Narrow>, narrow: Narrow) {
  if edit narrows.last() is some(last) and narrow.start - last.end < give {
    (last.end, last.width) = (narrow.end, min(last.width, narrow.width))
  } else {
    narrows.push(narrow)
  }
}

fn find_bites(
  plan: Plan,
  line: Segment,
  extent: Segment,
  width: F64,
  surface: Region,
) -> List<Bite> {
  sides = field.sides_anticlockwise(plan.corners)
  ends = [Ending(sides, line), Ending(sides, line.reversed())]

  // A side that a road stops against may be up to a centimetre into it.
  fences = band(lengthened(extent, -0.01, -0.01), width).fences()
  sides.filter_map(side => {
    var part = try trimmed_line(side, fences)
    if surface.distance_to(part.middle()) > 0.01 { return none }

    // Past a side that it slips out by, a road is outside the field, and not just narrow.
    for end in ends {
      if end.slips_out() {
        part = try trimmed_line(part, [HalfPlane.up_to(end.line.to, end.line.direction())])
      }
    }

    from = point(line.along(part.from), line.leftward(part.from))
    to = point(line.along(part.to), line.leftward(part.to))
    is_scrap = max(from.y.abs(), to.y.abs()) > width / 2.0 - give
      and part.length() < to_float(plan.standards.min_frontage)
    is_excused = ends.any(end => end.cuts.has(side) or end.excuses(part, is_scrap))
    Bite { edge: segment(from, to), is_excused }
  })
}

// The ground on the field's side of each side that a line meets steeply at its ends.
pub fn mouths_of(plan: Plan, line: Segment) -> List<HalfPlane> {
  sides = field.sides_anticlockwise(plan.corners)
  [Ending(sides, line), Ending(sides, line.reversed())].flat_map(
    end => end.exits.filter(exit => end.is_steep(exit)).map(HalfPlane.left_of)
  )
}

// The parts of the boundary that cut across the ends of a line's road.
pub fn cuts_of(plan: Plan, line: Segment, width: F64) -> List<Segment> {
  sides = field.sides_anticlockwise(plan.corners)
  road = band(lengthened(line, width, width), width).fences()
  [Ending(sides, line), Ending(sides, line.reversed())].flat_map(
    end => end.cuts.filter_map(side => trimmed_line(side, road))
  )
}

// The far end of a line, and the sides that it leaves the field by. At a corner there are two.
data Ending {
  line: Segment,
  exits: List<Segment> = [],
  cuts: List<Segment> = [],  // Each steep exit, and the steep sides that follow on from it.
}

fn Ending.new(sides: [Segment], line: Segment) -> Ending {
  ahead = segment(line.to, line.point_at(line.length() + end_reach))
  var ending = Ending { line }
  for i, side in sides {
    if ending.slant(side) <= 0.0 or side.gap_to(ahead).length() >= slack { continue }
    ending.exits.push(side)
    if not ending.is_steep(side) { continue }
    ending.cuts.push(side)

    // A side that turns back from the road's edge has a negative slant, so it isn't steep.
    others = sides[i + 1..] + sides[..i]
    for way_round in [others, others.reversed()] {
      for next in way_round {
        if not ending.is_steep(next) { break }
        ending.cuts.push(next)
      }
    }
  }

  ending
}

// The sine of the angle at which the line heads out through a side, or in if it's negative.
fn Ending.slant(self, side: Segment) -> F64 { @line.direction().cross(side.direction()) }

fn Ending.is_steep(self, side: Segment) -> Bool { @slant(side) >= steep }

// Whether it leaves by a side that it has been running beside, and so is narrow by then.
fn Ending.slips_out(self) -> Bool {
  @exits.any(exit => {
    not @is_steep(exit)
      and min(@line.along(exit.from), @line.along(exit.to)) < @line.length() - slack
  })
}

// Besides its cuts, a road may be cut off by the boundary on or beyond the line of a steep exit.
// That has to be steep too, or only close off a scrap by the kerb that's too short to front a plot.
fn Ending.excuses(self, part: Segment, is_scrap: Bool) -> Bool {
  is_beyond_exit = @exits.any(exit => {
    @is_steep(exit) and max(exit.leftward(part.from), exit.leftward(part.to)) < slack
  })

  is_beyond_exit and (@is_steep(part) or is_scrap and @slant(part) > 0.0)
}

// The width of each unbroken lane of the field, at two neighbouring marks. One that's cut off at a
// slant is taken to be whole on that side.
fn lanes_between(bites: [Bite], width: F64, start: F64, end: F64) -> List<(F64, F64)> {
  middle = (start + end) / 2.0
  here = bites
    .filter(bite => (bite.edge.from.x < middle) != (bite.edge.to.x < middle))
    .sorted_by(bite => offset_at(bite.edge, middle))
  right_kerb = segment(point(start, -width / 2.0), point(end, -width / 2.0))
  left_kerb = segment(point(end, width / 2.0), point(start, width / 2.0))
  var lanes = List<(F64, F64)>()
  for counted in [here, here.filter(bite => not bite.is_excused)] {
    edges = [right_kerb] + counted.map(bite => bite.edge) + [left_kerb]
    for i in 1..edges.size {
      (right, left) = (edges[i - 1], edges[i])
      if right.from.x > right.to.x or left.from.x < left.to.x { continue }
      lanes.push(
        (
          offset_at(left, start) - offset_at(right, start),
          offset_at(left, end) - offset_at(right, end),
        )
      )
    }
  }

  lanes
}

fn offset_at(edge: Segment, along: F64) -> F64 {
  edge.from.y + (edge.to.y - edge.from.y) * (along - edge.from.x) / (edge.to.x - edge.from.x)
}
