// Short ways to write shapes.
import ../geometry/point { Point, point }
import ../geometry/region { Region }

pub fn points(pairs: [(F64, F64)]) -> List<Point> { pairs.map(((x, y)) => point(x, y)) }

pub fn block(west: F64, south: F64, east: F64, north: F64) -> Region {
  Region.inside(points([(west, south), (east, south), (east, north), (west, north)]))
}
