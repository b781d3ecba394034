// Whether there's room for a house on a piece of land.
import ../geometry/point { Point }
import ../geometry/polygon { HalfPlane, Polygon }
import ../geometry/region { Region }
import ../geometry/segment { Segment }
import ../plan/plan { Standards, to_float }

// A house that fits exactly would have nowhere to stand, without a millimetre to spare.
const give = 0.001

// Finds a place that keeps the setback on every side. The house is tried square to the road, and
// then square to the land's two longest sides.
pub fn find_room(land: Region, road_heading: Point, standards: Standards) -> Polygon? {
  (width, depth) = (to_float(standards.house_width), to_float(standards.house_depth))
  margin = 2.0 * to_float(standards.setback) - give
  sides = land.sides().sorted_by(side => -side.length())
  for direction in [road_heading] + sides.first_items(2).map(side => side.direction()) {
    for heading in [direction, direction.turned_left()] {
      yard = Yard { heading, width: width + margin, depth: depth + margin }
      var clear = Region { parts: land.solid_parts() }
      for side in sides { clear = clear.without(yard.too_near(side)) }
      if clear.middle() is some(middle) { return Polygon.rectangle(middle, heading, width, depth) }
    }
  }

  none
}

// A house together with its setback.
data Yard { heading: Point, width: F64, depth: F64 }

// Fences in all the places for the yard's middle from which the yard would cross a side.
fn Yard.too_near(self, side: Segment) -> List<HalfPlane> {
  var fences = List<HalfPlane>()
  for axis in [side.direction().turned_left(), @heading, @heading.turned_left()] {
    for outward in [axis, -axis] {
      overhang =
        (@width * outward.dot(@heading).abs() + @depth * outward.cross(@heading).abs()) / 2.0
      limit = max(outward.dot(side.from), outward.dot(side.to)) + overhang
      fences.push(HalfPlane { outward, limit })
    }
  }

  fences
}
