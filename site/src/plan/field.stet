// The field's boundary.
import ../geometry/point { Point, point }
import ../geometry/polygon { signed_area }
import ../geometry/region { encloses }
import ../geometry/segment { Segment, ring }

const max_corners = 100
const min_area = 100.0

// Nothing on a plan is further than this from its origin, east or north.
const reach = 5000.0

// Places are kept to the centimetre, so two that are meant to meet may be a little apart.
pub const slack = 0.05

pub type Place = Point where it.x.abs() <= reach and it.y.abs() <= reach

pub fn nearest_place(spot: Point) -> Place {
  point(spot.x.clamp(-reach, reach), spot.y.clamp(-reach, reach)).to_centimetre()
}

pub table Flaw     | message: Str {
  too_few_corners  | "A field needs at least three corners."
  too_many_corners | "A field can have up to 100 corners."
  too_far          | "A corner is over 5 km away. Check the numbers and their units."
  repeated_corner  | "Two corners are in the same place."
  crossed_sides    | "The field's sides can't cross or touch each other."
  too_small        | "The field has to cover at least 100 m²."
}

// The corners in order round the field, in either direction.
pub type Corners = List<Point> where flaw_in(it) is none

// Corners are C1, C2 and so on, in the order of the list.
pub fn corner_name(index: Size) -> Text { "C{index + 1}" }

pub fn flaw_in(corners: [Point]) -> Flaw? {
  if corners.size < 3 { return :too_few_corners }
  if corners.size > max_corners { return :too_many_corners }
  if corners.any(corner => Place.of(corner) is none) { return :too_far }
  sides = ring(corners)
  if sides.any(side => side.length() < 0.1) { return :repeated_corner }
  if any_sides_touch(sides) { return :crossed_sides }
  if signed_area(corners).abs() < min_area { return :too_small }
  none
}

fn any_sides_touch(sides: [Segment]) -> Bool {
  for later in 2..sides.size {
    // The last side is a neighbour of the first.
    first = if later == sides.size - 1 { 1 } else { 0 }
    if sides[first..later - 1].any(side => side.gap_to(sides[later]).length() < 0.05) {
      return true
    }
  }

  false
}

pub fn nearest_side(corners: Corners, spot: Point) -> Segment {
  ring(corners).min_by(side => side.distance_to(spot)) else panic("a field has sides")
}

pub fn nearest_on_boundary(corners: Corners, spot: Point) -> Point {
  nearest_side(corners, spot).nearest_to(spot)
}

// A spot on the boundary is in the field, and so is one that's only the slack outside it.
pub fn is_in_field(corners: Corners, spot: Point) -> Bool {
  encloses(corners, spot) or nearest_side(corners, spot).distance_to(spot) < slack
}

// The sides, each with the field on its left.
pub fn sides_anticlockwise(corners: Corners) -> List<Segment> {
  if signed_area(corners) > 0.0 { ring(corners) } else { ring(corners.reversed()) }
}

// The direction that leads straight out of the field through one of its sides.
pub fn outward(corners: Corners, side: Segment) -> Point {
  left = side.direction().turned_left()
  if signed_area(corners) > 0.0 { -left } else { left }
}
