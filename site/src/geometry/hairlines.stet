// Land that may be a millimetre wide, or less. A region's patches and sides can't follow that.
import ./band { band }
import ./polygon { Polygon, trimmed_line }
import ./region { Region, are_joined, grouped, outside_spans }
import ./segment { Segment, segment }
import ./thinness { is_solid, is_too_thin_to_join }
import ./tolerances { touching }

// Like its patches, but no part is left out, and one that's too thin to share an edge with the next
// only has to touch it. It's slower, so use it only where a hairline matters, as it does in a tail.
pub fn patches_with_hairlines(land: Region) -> List<Region> {
  grouped(land.parts, (a, b) => {
    are_joined(a, b) or (is_too_thin_to_join(a) or is_too_thin_to_join(b)) and touch(a, b)
  })
}

fn touch(a: Polygon, b: Polygon) -> Bool {
  if not a.bounds.is_within(touching, b.bounds) { return false }
  others = b.edges()
  a.edges().any(edge => others.any(other => edge.gap_to(other).length() < touching))
}

// A part that has no sides is walked out and back, except where it lies along another part.
pub fn length_round(land: Region) -> F64 {
  var length = land.sides().sum(side => side.length())
  var walked = land.solid_parts().flat_map(part => part.edges())
  for part in land.parts {
    if is_solid(part) { continue }
    line = spine_of(part)
    spans = walked.filter_map(other => span_beside(line, other))
    length += 2.0 * outside_spans(line, spans).sum(stretch => stretch.length())
    walked.push(line)
  }

  length
}

// The line between the two corners that are furthest apart.
fn spine_of(part: Polygon) -> Segment {
  lines = part.corners.flat_map(from => part.corners.map(to => segment(from, to)))
  lines.max_by(line => line.length()) else panic("a part has corners")
}

// Where a line runs along another, in metres along the first.
fn span_beside(line: Segment, other: Segment) -> (F64, F64)? {
  if line.direction().cross(other.direction()).abs() > 0.1 { return none }
  beside = try trimmed_line(line, band(other, 2.0 * touching).fences())
  (line.along(beside.from), line.along(beside.to))
}
