import json { Json }

// A place or a direction on flat ground, in metres. x runs east and y runs north.
pub data Point is Json { x: F64, y: F64 }
pub Point is vector

pub fn point(x: F64, y: F64) -> Point { Point { x, y } }

pub fn Point.dot(self, other: Point) -> F64 { @x * other.x + @y * other.y }

// This is positive if `other` points to the left of this direction.
pub fn Point.cross(self, other: Point) -> F64 { @x * other.y - @y * other.x }

pub fn Point.length(self) -> F64 { @dot(self).sqrt() }
pub fn Point.distance_to(self, other: Point) -> F64 { (other - self).length() }
pub fn Point.turned_left(self) -> Point { point(-@y, @x) }
pub fn Point.to_centimetre(self) -> Point { point(@x.round_to(2), @y.round_to(2)) }

// A direction with no length is taken to point east, so that nothing downstream is ever NaN.
pub fn Point.unit(self) -> Point {
  if @length() == 0.0 { point(1, 0) } else { self / @length() }
}

// The smallest upright rectangle round some points.
pub data Bounds { low: Point, high: Point }

pub fn Bounds.around(points: [Point]) -> Bounds {
  var low = points[0], high = points[0]
  for each in points {
    low = point(min(low.x, each.x), min(low.y, each.y))
    high = point(max(high.x, each.x), max(high.y, each.y))
  }

  Bounds { low, high }
}

pub fn Bounds.size(self) -> Point { @high - @low }
pub fn Bounds.middle(self) -> Point { (@low + @high) / 2.0 }

pub fn Bounds.is_within(self, gap: F64, other: Bounds) -> Bool {
  @low.x - gap <= other.high.x
    and other.low.x - gap <= @high.x
    and @low.y - gap <= other.high.y
    and other.low.y - gap <= @high.y
}
