// A tail is a part of a plot that's under 2 m wide for more than 5 m of its length.
//
// Land is wide enough wherever a 2 m square can be laid on it. A piece that no square covers is
// taken for a tail if it's 10 m round or more, as any that's over 5 m long is, however it bends.
import ../geometry/footprint { Footprint }
import ../geometry/hairlines { length_round, patches_with_hairlines }
import ../geometry/point { Point }
import ../geometry/region { Region }
import ../geometry/segment { Segment }
import ../geometry/thinness { is_solid }
import ../geometry/tolerances { play, touching, waver }

pub const tail_width = 2
pub const tail_length = 5

// A ribbon along a winding boundary has dozens of sides, and trying them all would hold up a drag.
const most_headings = 4

// The square is tried along the sides that a thin piece lies against, starting with the longest.
pub fn find_tails(land: Region) -> List<Region> {
  sides = land.sides().sorted_by(side => -side.length())
  is_plain = land.parts.all(is_solid)
    and not sides.any(side => sides.any(other => may_make_tail(side, other)))
  if is_plain { return [] }
  solid = Region { parts: land.solid_parts() }

  // The sides can be a millimetre inside these, which would leave slivers that no square covers.
  edges = land.outer_edges()
  var tails: List<Region> = [land], tried = List<Point>()
  for side in sides {
    if tried.size == most_headings { break }
    heading = side.direction()
    if tried.any(other => (other.dot(heading) * other.cross(heading)).abs() < 1e-9) { continue }
    if not tails.any(tail => tail.meets(side)) { continue }
    tried.push(heading)
    square = Footprint { heading, width: F64(tail_width) - play, depth: F64(tail_width) - play }
    places = square.places(solid, edges)
    tails = tails
      .flat_map(tail => patches_with_hairlines(uncovered(tail, square, places)))
      .filter(is_long)
  }

  tails
}

// Whether two sides could keep a square out of more than a blunt corner. In most plots none could.
fn may_make_tail(side: Segment, other: Segment) -> Bool {
  facing = -side.direction().dot(other.direction())
  is_corner = min(side.to.distance_to(other.from), other.to.distance_to(side.from)) < waver
  facing > (if is_corner { 0.7 } else { 0.0 })
    and side.gap_to(other).length() < 1.5 * F64(tail_width)
}

// The land that a square doesn't cover from any of its places. A hairline along a side is outside
// the edges that hold the square in, so it only has to be touched.
fn uncovered(land: Region, square: Footprint, places: Region) -> Region {
  bare = outside_sweep(land, square, places)
  hairlines = Region { parts: bare.parts.filter(part => not is_solid(part)) }
  larger = Footprint {
    ..square,
    width: square.width + 2.0 * touching,
    depth: square.depth + 2.0 * touching,
  }

  Region { parts: bare.solid_parts() + outside_sweep(hairlines, larger, places).parts }
}

fn outside_sweep(land: Region, square: Footprint, places: Region) -> Region {
  var bare = land
  for place in places.parts { bare = bare.without(square.swept_over(place.corners)) }
  bare
}

fn is_long(piece: Region) -> Bool { length_round(piece) > 2.0 * F64(tail_length) - waver }
