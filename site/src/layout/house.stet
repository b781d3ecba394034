// Whether there's room for a house on a piece of land.
import ../geometry/footprint { Footprint }
import ../geometry/polygon { Polygon }
import ../geometry/region { Region }
import ../geometry/segment { Segment }
import ../geometry/tolerances { measuring_error }
import ../plan/plan { Standards, to_float }
import ../plan/road_rules { drive_width }
import ../roads/stretches { Stretch }

// Finds a place that keeps the setback on every side, and that can be driven to from a road. The
// house is tried square to the road, and then square to the land's two longest sides.
pub fn find_room(land: Region, road: Stretch, standards: Standards) -> Polygon? {
  (width, depth) = (to_float(standards.house_width), to_float(standards.house_depth))

  // A house that fits exactly would otherwise have nowhere to stand.
  margin = 2.0 * to_float(standards.setback) - measuring_error
  sides = land.sides().sorted_by(side => -side.length())
  reachable = drivable(land, sides, road)
  for direction in [road.line.direction()] + sides.first_items(2).map(side => side.direction()) {
    for heading in [direction, direction.turned_left()] {
      yard = Footprint { heading, width: width + margin, depth: depth + margin }
      if yard.places(reachable, sides).middle() is some(middle) {
        return Polygon.rectangle(middle, heading, width, depth)
      }
    }
  }

  none
}

// Everywhere that a drive could lead from the road. A square as wide as the drive is slid over the
// land, and these are the places for its middle.
fn drivable(land: Region, sides: [Segment], road: Stretch) -> Region {
  // It's a centimetre narrower, so that a drive of just the right width leaves it a solid track.
  size = F64(drive_width) - 0.01
  square = Footprint { heading: road.line.direction(), width: size, depth: size }
  patches = square.places(Region { parts: land.solid_parts() }, sides).patches()
  from_road = patches.filter(patch => {
    patch.corners().any(corner => road.surface.distance_to(corner) < size / 2.0 + 0.01)
  })

  Region { parts: from_road.flat_map(patch => patch.parts) }
}
