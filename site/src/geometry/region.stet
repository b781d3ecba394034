// Land of any shape, held as convex parts that don't overlap.
import ./point { Bounds, Point, point }
import ./polygon { HalfPlane, Polygon }
import ./segment { Segment, ring, segment }
import ./thinness { is_solid }
import ./tolerances { least_break, overlapping, touching }

pub data Region { parts: List<Polygon> = [] }

// The land inside a ring of corners that doesn't cross itself.
pub fn Region.inside(corners: [Point]) -> Region {
  bounds = Bounds.around(corners)
  sheet = Polygon.rectangle(bounds.middle(), point(1, 0), bounds.size().x, bounds.size().y)

  // Once no side runs through a part, each part is all in or all out.
  parts = Region { parts: [sheet] }.parts_between(ring(corners))
  Region { parts: parts.filter(part => encloses(corners, part.middle())) }
}

// The same land, in parts that none of some lines runs through.
pub fn Region.parts_between(take self, lines: [Segment]) -> List<Polygon> {
  var parts = take @parts
  for line in lines { parts = parts.flat_map(part => cut_along(part, line)) }
  parts
}

fn cut_along(part: Polygon, side: Segment) -> List<Polygon> {
  fence = HalfPlane.left_of(side)
  ends = [HalfPlane.up_to(side.to, side.direction()), HalfPlane.up_to(side.from, -side.direction())]
  if part.within(ends)?.position(fence) != :across { return [part] }
  [part.trimmed(fence), part.trimmed(fence.opposite())]
}

// Whether a spot is inside a ring of corners, which it is if a walk east leaves the ring last.
pub fn encloses(corners: [Point], spot: Point) -> Bool {
  crossings = ring(corners).count(side => {
    goes_north = side.to.y > spot.y
    goes_north != (side.from.y > spot.y) and goes_north == (side.leftward(spot) > 0.0)
  })

  crossings % 2 == 1
}

pub fn Region.area(self) -> F64 { @parts.sum(part => part.area()) }
pub fn Region.contains(self, spot: Point) -> Bool { @parts.any(part => part.contains(spot)) }
pub fn Region.corners(self) -> List<Point> { @parts.flat_map(part => part.corners) }

// A spot that's well inside, unless the region is empty.
pub fn Region.middle(self) -> Point? {
  largest = try @parts.max_by(part => part.area())
  centre = Bounds.around(@corners()).middle()
  if @contains(centre) { centre } else { largest.middle() }
}

// How far away a spot that's outside the region is.
pub fn Region.distance_to(self, spot: Point) -> F64 {
  @parts.flat_map(part => part.edges()).map(edge => edge.distance_to(spot)).min()
    else F64.infinity()
}

pub fn Region.within(self, fences: [HalfPlane]) -> Region {
  Region { parts: @parts.filter_map(part => part.within(fences)) }
}

pub fn Region.without(self, fences: [HalfPlane]) -> Region {
  Region { parts: @parts.flat_map(part => part.without(fences)) }
}

pub fn Region.minus(take self, parts: [Polygon]) -> Region {
  var rest = self
  for part in parts { rest = rest.without(part.fences()) }
  rest
}

pub fn Region.solid_parts(self) -> List<Polygon> { @parts.filter(is_solid) }

// The separate pieces of land. Parts that only meet at a corner are separate, and hairlines are
// left out. That suits land that's to be used. To search land for faults, see hairlines.stet.
pub fn Region.patches(self) -> List<Region> { grouped(@solid_parts(), are_joined) }

// Gathers parts into pieces, each of which is one chain of links.
pub fn grouped(
  take parts: List<Polygon>,
  are_linked: fn(Polygon, Polygon) -> Bool,
) -> List<Region> {
  var waiting = parts, patches = List<Region>()
  while waiting.pop() is some(first) {
    var patch: List<Polygon> = [first], next = 0
    while next < patch.size {
      for i in reverse 0..waiting.size {
        if are_linked(patch[next], waiting[i]) { patch.push(waiting.remove(i)) }
      }

      next += 1
    }

    patches.push(Region { parts: patch })
  }

  patches
}

pub fn are_joined(a: Polygon, b: Polygon) -> Bool {
  if not a.bounds.is_within(touching, b.bounds) { return false }
  others = b.edges()
  a.edges().any(edge => others.any(other => shared_span(edge, other) is not none))
}

// The parts' edges that are on the outline, each with the land on its left.
pub fn Region.outer_edges(self) -> List<Segment> {
  parts = @solid_parts()
  parts.flat_map(part => {
    nearby = parts
      .filter(other => other.bounds.is_within(touching, part.bounds))
      .flat_map(other => other.edges())
    part.edges().flat_map(edge => bare_stretches(edge, nearby))
  })
}

// The straight sides of the outline, in no particular order.
pub fn Region.sides(self) -> List<Segment> {
  var sides = List<Segment>()
  for edge in @outer_edges() { add_side(edit sides, edge) }
  sides
}

// Adds a side, joined up with any that run on from it in a straight line.
fn add_side(edit sides: List<Segment>, side: Segment) {
  var whole = side
  if sides.find_where(other => runs_into(other, side)) is some(i) {
    whole.from = sides.swap_remove(i).from
  }

  if sides.find_where(other => runs_into(whole, other)) is some(i) {
    whole.to = sides.swap_remove(i).to
  }

  sides.push(whole)
}

fn runs_into(first: Segment, second: Segment) -> Bool {
  first.to.distance_to(second.from) < 2.0 * touching
    and segment(first.from, second.to).distance_to(first.to) < touching
}

// The length of boundary that two regions have in common.
pub fn Region.contact_with(self, other: Region) -> F64 {
  @edges_against(other).sum(edge => edge.length())
}

// The longest unbroken length of that boundary, which may go round a corner.
pub fn Region.unbroken_contact_with(self, other: Region) -> F64 {
  var waiting = @edges_against(other), longest = 0.0
  while waiting.pop() is some(first) {
    var run: List<Segment> = [first]
    while waiting.find_where(next => run.any(edge => are_end_to_end(edge, next))) is some(i) {
      run.push(waiting.swap_remove(i))
    }

    longest = max(longest, run.sum(edge => edge.length()))
  }

  longest
}

fn are_end_to_end(a: Segment, b: Segment) -> Bool {
  min(a.to.distance_to(b.from), b.to.distance_to(a.from)) < least_break
}

// The stretches of the outline that another region lies against.
fn Region.edges_against(self, other: Region) -> List<Segment> {
  theirs = other.parts
    .filter(part => @parts.any(mine => mine.bounds.is_within(touching, part.bounds)))
    .flat_map(part => part.edges())
  if theirs.is_empty() { return [] }
  var shared = List<Segment>()
  for edge in @outer_edges() {
    var from = edge.from
    for bare in bare_stretches(edge, theirs) {
      shared.push(segment(from, bare.from))
      from = bare.to
    }

    shared.push(segment(from, edge.to))
  }

  shared.filter(edge => edge.length() > 0.0)
}

// The stretches of an edge that none of the others lies against.
fn bare_stretches(edge: Segment, others: [Segment]) -> List<Segment> {
  outside_spans(edge, others.filter_map(other => shared_span(edge, other)))
}

// The stretches of an edge that are in none of some spans, which are in metres along it.
pub fn outside_spans(edge: Segment, spans: [(F64, F64)]) -> List<Segment> {
  var bare = List<Segment>(), reached = 0.0
  for (start, end) in spans.sorted_by(span => span.0) {
    if start > reached + touching {
      bare.push(segment(edge.point_at(reached), edge.point_at(start)))
    }

    reached = max(reached, end)
  }

  if edge.length() > reached + touching { bare.push(segment(edge.point_at(reached), edge.to)) }
  bare
}

// Where another edge lies against this one and runs the other way, in metres along this one.
fn shared_span(edge: Segment, other: Segment) -> (F64, F64)? {
  if (edge.to - edge.from).dot(other.to - other.from) >= 0.0 { return none }
  (start, end) = (max(edge.along(other.to), 0.0), min(edge.along(other.from), edge.length()))
  if end - start < touching { return none }
  if not [start, end].all(at => -touching < other.leftward(edge.point_at(at)) < overlapping) {
    return none
  }

  (start, end)
}

// Whether any of a segment is on this land or its edge.
pub fn Region.meets(self, line: Segment) -> Bool {
  @parts.any(part => {
    part.contains(line.from) or part.edges().any(edge => edge.gap_to(line).length() < touching)
  })
}
