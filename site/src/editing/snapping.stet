// Drawing by hand is loose, but a road has to really meet what it's meant to. So a road's end
// jumps to anything that's within `reach` metres of it.
import ../geometry/point { Point, point }
import ../geometry/segment { Segment, ring, segment }
import ../plan/plan { Plan }
import ../plan/road_rules { steep }

pub data Magnets { spots: List<Point>, lines: List<Segment>, reach: F64 }

// `moving` is the road that's being dragged, which mustn't snap to itself.
pub fn Magnets.new(plan: Plan, moving: Int?, reach: F64) -> Magnets {
  var spots: List<Point> = [plan.gate()]
  var lines = ring(plan.corners)
  for index, road in plan.roads {
    if index == moving { continue }
    spots.extend([road.from, road.to])
    lines.push(road.centre_line())
  }

  Magnets { spots, lines, reach }
}

fn Magnets.spot_near(self, spot: Point) -> Point? {
  @spots.filter(each => each.distance_to(spot) < @reach).min_by(each => each.distance_to(spot))
}

fn Magnets.line_near(self, spot: Point) -> Segment? {
  @lines.filter(line => line.distance_to(spot) < @reach).min_by(line => line.distance_to(spot))
}

pub fn Magnets.catch_spot(self, spot: Point) -> Point? {
  if @spot_near(spot) is some(found) { return found }
  @line_near(spot)?.nearest_to(spot)
}

// The end of a road whose other end is fixed. It also lines up with other roads and the field's
// sides, or stands square to them, since that makes plots with square corners.
pub fn Magnets.catch_end(self, fixed: Point, spot: Point) -> Point {
  if @spot_near(spot) is some(found) { return found }
  aimed = @squared(fixed, spot) else spot
  line = @line_near(aimed) else return aimed
  heading = (aimed - fixed).unit()

  // Where a road runs along the line, it's only rounding that decides where the two cross.
  if heading.cross(line.direction()).abs() < 0.01 { return line.nearest_to(aimed) }
  probe = heading * (3.0 * @reach)
  crossing = line.crossing(segment(aimed - probe, aimed + probe))
  if crossing is some(end) and not @leaves_corner(heading, spot, end) { return end }
  line.nearest_to(aimed)
}

// Whether a road that's drawn along a side to a corner would end out of that corner's reach.
fn Magnets.leaves_corner(self, heading: Point, spot: Point, end: Point) -> Bool {
  @lines
    .filter(side => heading.cross(side.direction()).abs() < steep)
    .flat_map(side => [side.from, side.to])
    .any(corner => corner.distance_to(spot) < @reach <= corner.distance_to(end))
}

fn Magnets.squared(self, fixed: Point, spot: Point) -> Point? {
  // The roads come last among the lines, and are tried first.
  for line in reverse @lines {
    for heading in [line.direction(), line.direction().turned_left()] {
      if heading.cross(spot - fixed).abs() < @reach / 2.0 {
        return fixed + heading * heading.dot(spot - fixed)
      }
    }
  }

  none
}

// The small extra shift that makes one end of a whole road meet something.
pub fn Magnets.pull_on(self, line: Segment) -> Point {
  pulls = [line.from, line.to].filter_map(end => @catch_spot(end).map(caught => caught - end))
  pulls.min_by(pull => pull.length()) else point(0, 0)
}
