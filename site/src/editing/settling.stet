// A road that's drawn along a side would be half on a neighbour's land. So it settles just inside
// the field, with its outer edge on that side.
import ../geometry/point { Point }
import ../geometry/region { encloses }
import ../geometry/segment { Segment, segment }
import ../plan/field { Corners, slack }
import ../plan/road_rules { allowance, steep }
import ./snapping { Magnets }

// Keeping a place to the centimetre moves it by less than this.
const rounding = 0.0075

// With no reach, nothing settles.
pub fn settled(corners: Corners, magnets: Magnets, line: Segment, width: F64) -> Segment {
  if magnets.reach == 0.0 { return line }
  side = field.sides_anticlockwise(corners)
      .filter(
        each => lies_along(line, each, width, magnets.reach)
          and has_room(corners, line, each, width)
      )
      .min_by(each => (-beside(line, each).length().round(), each.leftward(line.middle()).abs()))
    else return line
  course = course_along(side, width)
  segment(
    settled_end(corners, magnets, course, line.reversed(), width),
    settled_end(corners, magnets, course, line, width),
  )
}

// The centre line of a road that has settled against a side.
pub fn course_along(side: Segment, width: F64) -> Segment {
  shift = side.direction().turned_left() * (width / 2.0)
  segment(side.from + shift, side.to + shift)
}

// The part of a side that a line is abreast of.
fn beside(line: Segment, side: Segment) -> Segment {
  segment(side.nearest_to(line.from), side.nearest_to(line.to))
}

// Both ends have an edge over the side's line, or within reach of it. It isn't enough to brush
// past.
fn lies_along(line: Segment, side: Segment, width: F64, reach: F64) -> Bool {
  furthest = width / 2.0 + min(reach, width / 2.0)
  [line.from, line.to].all(end => side.leftward(end).abs() <= furthest)
    and line.direction().cross(side.direction()).abs() < steep
    and beside(line, side).length() >= min(width, line.length() / 2.0)
}

// A neck that's narrower than the road has no place for it to settle.
fn has_room(corners: Corners, line: Segment, side: Segment, width: F64) -> Bool {
  inward = side.direction().turned_left()
  encloses(corners, beside(line, side).middle() + inward * (width - allowance))
}

// Where a line's far end goes.
fn settled_end(
  corners: Corners,
  magnets: Magnets,
  course: Segment,
  line: Segment,
  width: F64,
) -> Point {
  if is_on(course, line.to.to_centimetre()) { return line.to }
  rounded_onto(course, slid_onto(corners, course, magnets, line, width))
}

// A spot on a course is rounded toward the side, since the slightest gap would part the road from
// an entrance there.
pub fn rounded_onto(course: Segment, spot: Point) -> Point {
  if is_on(course, spot.to_centimetre()) { return spot }
  spot - course.direction().turned_left() * rounding
}

fn is_on(course: Segment, spot: Point) -> Bool { -2.0 * rounding < course.leftward(spot) < 1e-6 }

// A line's far end slides along a road or a side that it meets, or else goes straight across.
fn slid_onto(
  corners: Corners,
  course: Segment,
  magnets: Magnets,
  line: Segment,
  width: F64,
) -> Point {
  spot = course.point_at(course.along(line.to))
  half = course.direction().turned_left() * (width / 2.0)
  met = magnets.lines
    .filter(other => {
      other.distance_to(line.to) < magnets.reach
        or other.crossing(segment(spot - half, spot + half)) is not none
    })
    .sorted_by(other => other.distance_to(line.to))

  ahead = if course.direction().dot(line.direction()) > 0.0 {
    course.direction()
  } else {
    -course.direction()
  }

  probe = ahead * (2.0 * (width + magnets.reach))
  for other in met {
    if other.direction().cross(ahead).abs() < steep { continue }
    if other.crossing(segment(spot - probe, spot + probe)) is some(crossing) { return crossing }
  }

  // An end that's just past a slight outward corner stops abreast of it, or it would be narrow.
  abreast = course.nearest_to(spot)
  kerb = spot - half + half.unit() * (allowance - 2.0 * rounding)
  if abreast.distance_to(spot) < magnets.reach and not encloses(corners, kerb) { return abreast }

  // An end that was at the entrance or another road's end goes a little past it, to be sure of it.
  is_held = magnets.spots.any(held => held.distance_to(line.to) < slack)
  if is_held { spot + ahead * 0.02 } else { spot }
}
