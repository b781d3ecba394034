// Short ways to write a shape, to turn it and to read it back.
import ../geometry/point { Bounds, Point, point }
import ../geometry/region { Region }

pub fn points(pairs: [(F64, F64)]) -> List<Point> { pairs.map(((x, y)) => point(x, y)) }

pub fn block(west: F64, south: F64, east: F64, north: F64) -> Region {
  Region.inside(points([(west, south), (east, south), (east, north), (west, north)]))
}

// The direction that's so many radians anticlockwise from east.
pub fn heading_at(angle: F64) -> Point { point(angle.cos(), angle.sin()) }

// A shape, turned so many radians anticlockwise about the origin.
pub fn turned(corners: [Point], angle: F64) -> List<Point> {
  east = heading_at(angle)
  corners.map(spot => east * spot.x + east.turned_left() * spot.y)
}

// A shape's west, south, east and north edges, to a tenth of a metre.
pub fn edges_of(corners: [Point]) -> Text {
  box = Bounds.around(corners)
  [box.low.x, box.low.y, box.high.x, box.high.y].map(edge => "{edge.round_to(1) + 0.0}").join(" ")
}
