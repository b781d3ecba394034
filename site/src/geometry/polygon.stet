// Convex polygons. Every shape on the plan is made of these, since a straight cut through one
// leaves just two more.
import ./point { Bounds, Point }
import ./segment { Segment, ring }
import ./tolerances { hair }

// All the ground on one side of a straight line. `outward` has a length of 1.
pub data HalfPlane { outward: Point, limit: F64 }

// The ground that's no further in a direction than a given spot is.
pub fn HalfPlane.up_to(spot: Point, direction: Point) -> HalfPlane {
  outward = direction.unit()
  HalfPlane { outward, limit: outward.dot(spot) }
}

pub fn HalfPlane.left_of(edge: Segment) -> HalfPlane {
  HalfPlane.up_to(edge.from, (edge.from - edge.to).turned_left())
}

pub fn HalfPlane.opposite(self) -> HalfPlane { HalfPlane { outward: -@outward, limit: -@limit } }

// How far outside it a spot is, which is negative for one that's inside.
pub fn HalfPlane.excess(self, spot: Point) -> F64 { @outward.dot(spot) - @limit }

// The part of a line that's inside all the fences, if there's any.
pub fn trimmed_line(line: Segment, fences: [HalfPlane]) -> Segment? {
  var part = line
  for fence in fences {
    (here, there) = (fence.excess(part.from), fence.excess(part.to))
    if min(here, there) >= 0.0 { return none }
    if max(here, there) <= 0.0 { continue }
    crossing = part.from + (part.to - part.from) * (here / (here - there))
    if here > 0.0 { part.from = crossing } else { part.to = crossing }
  }

  part
}

pub type Position = inside | outside | across

// The corners go anticlockwise.
pub type Polygon { pub readonly corners: List<Point>, pub readonly bounds: Bounds }

pub fn Polygon.new(take corners: List<Point>) -> Polygon {
  bounds = Bounds.around(corners)
  Polygon { corners, bounds }
}

// `heading` is the direction of its length, and has a length of 1.
pub fn Polygon.rectangle(middle: Point, heading: Point, length: F64, width: F64) -> Polygon {
  (ahead, left) = (heading * (length / 2.0), heading.turned_left() * (width / 2.0))
  Polygon([
    middle - ahead - left,
    middle + ahead - left,
    middle + ahead + left,
    middle - ahead + left,
  ])
}

// The area inside a ring of corners, which needn't be convex. It's negative if they go clockwise.
pub fn signed_area(corners: [Point]) -> F64 {
  var doubled = 0.0
  for i in 2..corners.size {
    doubled += (corners[i - 1] - corners[0]).cross(corners[i] - corners[0])
  }

  doubled / 2.0
}

pub fn Polygon.area(self) -> F64 { signed_area(@corners) }
pub fn Polygon.edges(self) -> List<Segment> { ring(@corners) }

// The half-planes whose overlap is this polygon.
pub fn Polygon.fences(self) -> List<HalfPlane> { @edges().map(HalfPlane.left_of) }

// The average of the corners, which is always inside.
pub fn Polygon.middle(self) -> Point {
  var total = Point { x: 0, y: 0 }
  for corner in @corners { total += corner }
  total / F64(@corners.size)
}

pub fn Polygon.contains(self, spot: Point) -> Bool {
  @fences().all(fence => fence.excess(spot) <= hair)
}

pub fn Polygon.position(self, fence: HalfPlane) -> Position {
  if @corners.all(corner => fence.excess(corner) <= hair) { return :inside }
  if @corners.all(corner => fence.excess(corner) >= -hair) { return :outside }
  :across
}

// The part on a fence's inside, for a polygon that lies across it.
pub fn Polygon.trimmed(self, fence: HalfPlane) -> Polygon {
  var kept = List<Point>()
  for i, corner in @corners {
    next = @corners[(i + 1) % @corners.size]
    (here, there) = (fence.excess(corner), fence.excess(next))
    if here <= hair { kept.push(corner) }
    if min(here, there) < -hair and max(here, there) > hair {
      kept.push(corner + (next - corner) * (here / (here - there)))
    }
  }

  Polygon(kept)
}

// The part that's inside all the fences, if there's any.
pub fn Polygon.within(self, fences: [HalfPlane]) -> Polygon? {
  var part = self
  for fence in fences {
    match part.position(fence) {
      :inside => {}
      :outside => return none
      :across => part = part.trimmed(fence)
    }
  }

  part
}

// All that `within` leaves out. A polygon that the fences miss comes back whole.
pub fn Polygon.without(self, fences: [HalfPlane]) -> List<Polygon> {
  if @within(fences) is none { return [self] }
  var rest = self, offcuts = List<Polygon>()
  for fence in fences {
    if rest.position(fence) != :across { continue }
    offcuts.push(rest.trimmed(fence.opposite()))
    rest = rest.trimmed(fence)
  }

  offcuts
}
