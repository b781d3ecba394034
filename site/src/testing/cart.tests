// A slow search for pinches, to check layout/pinches.stet by. Keep the two apart.
import ../geometry/point { Bounds, Point, point }
import ../geometry/region { Region }
import ../geometry/segment { Segment }

// Whether a round cart 2 m across can get from each place where it can stand to every other. It's
// pushed over a 10 cm grid, and is let off 7 cm a side as it moves, so it's sure to find any track.
pub fn can_get_round(land: Region) -> Bool {
  solid = Region { parts: land.solid_parts() }
  (sides, corners) = (land.sides(), solid.corners())
  is_convex = sides.all(side => corners.all(corner => side.leftward(corner) > -1e-6))
  if is_convex { return true }
  bounds = Bounds.around(corners)
  columns = (bounds.size().x * 10.0).to_int_clamped() + 2
  rows = (bounds.size().y * 10.0).to_int_clamped() + 2
  spots = List.filled_by(
    columns * rows,
    i => bounds.low + point(F64(i % columns), F64(i / columns)) * 0.1,
  )
  var is_seen = List.filled(spots.size, false), yards = 0
  for first, spot in spots {
    if is_seen[first] or not (is_clear(spot, sides, 1) and solid.contains(spot)) { continue }
    yards += 1
    var waiting: List<Int> = [first]
    while waiting.pop() is some(at) {
      if is_seen[at] or not is_clear(spots[at], sides, 0.929) { continue }
      is_seen[at] = true
      waiting.extend([at - 1, at + 1, at - columns, at + columns])
    }
  }

  yards <= 1
}

fn is_clear(spot: Point, sides: [Segment], radius: F64) -> Bool {
  sides.all(side => side.distance_to(spot) >= radius)
}
