// What happens at each end of a road's line in the field. It may stop in the open, bend onto
// another road, or meet the boundary.
import ../geometry/band { band, lengthened, mitre }
import ../geometry/polygon { HalfPlane, trimmed_line }
import ../geometry/segment { Segment, ring, segment }
import ../plan/field { Corners, is_in_field, slack }
import ../plan/plan { Plan, to_float }
import ../plan/road_rules { allowance, end_reach, steep }

pub data End {
  // The line, heading toward this end.
  line: Segment,
  is_at_boundary: Bool,
  // How far the surface goes past it, to meet a slanting boundary or to fill a bend.
  run_on: F64,
  // The sides that the line leaves the field by. At a corner there are two.
  exits: List<Segment>,
  // The sides that may cut the road off: each steep exit, and the steep sides that follow on.
  cutting_sides: List<Segment>,
  // The parts of those sides that lie across the road.
  cuts: List<Segment>,
  // The field's side of each steep exit. The surface beyond one isn't whole, so it leads nowhere.
  mouths: List<HalfPlane>,
  // The start of a bend whose outer corner is off our land. The surface beyond it isn't whole.
  cut_bend: HalfPlane?,
}

// The end that a line heads for, and then the one that it comes from.
pub fn ends_of(plan: Plan, line: Segment, width: F64) -> (End, End) {
  road = band(lengthened(line, width, width), width).fences()
  (far_end(plan, line, width, road), far_end(plan, line.reversed(), width, road))
}

// `road` fences in all that could be paved for the line.
fn far_end(plan: Plan, line: Segment, width: F64, road: [HalfPlane]) -> End {
  sides = field.sides_anticlockwise(plan.corners)
  exits = exits_of(line, sides)
  cutting_sides = cutting_sides_from(exits, line, sides)
  is_at_boundary = ends_at_boundary(plan.corners, line)
  run_on = if is_at_boundary { width } else { bend_past(plan, line) }
  End {
    line,
    is_at_boundary,
    run_on,
    exits,
    cutting_sides,
    cuts: cutting_sides.filter_map(side => trimmed_line(side, road)),
    mouths: exits.filter(exit => is_steep(line, exit)).map(HalfPlane.left_of),
    cut_bend: if is_at_boundary { none } else { cut_bend(plan.corners, line, width, run_on) },
  }
}

// The sine of the angle at which a line heads out through a side, or in if it's negative.
fn slant(line: Segment, side: Segment) -> F64 { line.direction().cross(side.direction()) }

fn is_steep(line: Segment, side: Segment) -> Bool { slant(line, side) >= steep }

// This looks far enough ahead to be clear of a steep side that's only just within reach.
fn ends_at_boundary(corners: Corners, line: Segment) -> Bool {
  not is_in_field(corners, line.point_at(line.length() + end_reach + slack / steep))
}

fn exits_of(line: Segment, sides: [Segment]) -> List<Segment> {
  ahead = segment(line.to, line.point_at(line.length() + end_reach))
  sides.filter(side => slant(line, side) > 0.0 and side.gap_to(ahead).length() < slack)
}

fn cutting_sides_from(exits: [Segment], line: Segment, sides: [Segment]) -> List<Segment> {
  var found = List<Segment>()
  for i, side in sides {
    if not exits.has(side) or not is_steep(line, side) { continue }
    found.push(side)

    // A side that turns back from the road's edge has a negative slant, so it isn't steep.
    others = sides[i + 1..] + sides[..i]
    for way_round in [others, others.reversed()] {
      for next in way_round {
        if not is_steep(line, next) { break }
        found.push(next)
      }
    }
  }

  found
}

// The metres past a line that it takes to fill the outside of a bend, if another road starts there.
fn bend_past(plan: Plan, line: Segment) -> F64 {
  var mitres = List<F64>()
  for road in plan.roads {
    for next in [road.centre_line(), road.centre_line().reversed()] {
      is_itself = next.direction().dot(line.direction()) < -0.999
      if next.from.distance_to(line.to) < slack and not is_itself {
        mitres.push(mitre(line, next, to_float(road.width)))
      }
    }
  }

  mitres.min() else 0.0
}

fn cut_bend(corners: Corners, line: Segment, width: F64, run_on: F64) -> HalfPlane? {
  if run_on < slack { return none }
  corner = segment(line.to, line.point_at(line.length() + run_on))
  fences = band(lengthened(corner, 0, -slack / 2.0), width - allowance).fences()
  if ring(corners).all(side => trimmed_line(side, fences) is none) { return none }
  HalfPlane.up_to(line.to, line.direction())
}

// Whether it leaves by a side that it has been running beside, and so is narrow by then.
pub fn End.slips_out(self) -> Bool {
  @exits.any(exit => {
    not is_steep(@line, exit)
      and min(@line.along(exit.from), @line.along(exit.to)) < @line.length() - slack
  })
}

// Besides its cutting sides, a road may be cut off by the boundary on or beyond the line of a steep
// exit. That has to be steep too, or only close off a scrap by the kerb that's too short to front a
// plot.
pub fn End.excuses(self, part: Segment, is_scrap: Bool) -> Bool {
  is_beyond_exit = @exits.any(exit => {
    is_steep(@line, exit) and max(exit.leftward(part.from), exit.leftward(part.to)) < slack
  })

  is_beyond_exit and (is_steep(@line, part) or is_scrap and slant(@line, part) > 0.0)
}
