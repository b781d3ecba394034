import ./point { Point }

// A straight line between two points.
pub data Segment { from: Point, to: Point }

pub fn segment(from: Point, to: Point) -> Segment { Segment { from, to } }

// The segments from each point to the next.
pub fn chain(points: [Point]) -> List<Segment> {
  List.filled_by(max(points.size - 1, 0), i => segment(points[i], points[i + 1]))
}

// A chain that ends by going back to its first point.
pub fn ring(points: [Point]) -> List<Segment> {
  List.filled_by(points.size, i => segment(points[i], points[(i + 1) % points.size]))
}

pub fn Segment.length(self) -> F64 { @from.distance_to(@to) }
pub fn Segment.direction(self) -> Point { (@to - @from).unit() }
pub fn Segment.middle(self) -> Point { (@from + @to) / 2.0 }
pub fn Segment.reversed(self) -> Segment { segment(@to, @from) }
pub fn Segment.point_at(self, metres: F64) -> Point { @from + @direction() * metres }

// How far along the segment a spot is, and how far to its left. Either can be negative.
pub fn Segment.along(self, spot: Point) -> F64 { @direction().dot(spot - @from) }
pub fn Segment.leftward(self, spot: Point) -> F64 { @direction().cross(spot - @from) }

pub fn Segment.nearest_to(self, spot: Point) -> Point {
  @point_at(@along(spot).clamp(0.0, @length()))
}

pub fn Segment.distance_to(self, spot: Point) -> F64 { @nearest_to(spot).distance_to(spot) }

// Where two segments cross. Two that are in line may seem to, anywhere, because of rounding.
pub fn Segment.crossing(self, other: Segment) -> Point? {
  (start, end) = (@leftward(other.from), @leftward(other.to))
  if start == end or start * end > 0.0 { return none }
  spot = other.from + (other.to - other.from) * (start / (start - end))
  if @distance_to(spot) < 1e-7 { spot } else { none }
}

// The shortest way from this segment to another, which has no length if they cross.
pub fn Segment.gap_to(self, other: Segment) -> Segment {
  if @crossing(other) is some(spot) { return segment(spot, spot) }
  gaps = [
    segment(@from, other.nearest_to(@from)),
    segment(@to, other.nearest_to(@to)),
    segment(@nearest_to(other.from), other.from),
    segment(@nearest_to(other.to), other.to),
  ]
  gaps.min_by(gap => gap.length()) else panic("there are four gaps")
}
