// Strips of land along a line, for roads and stream banks.
import ./polygon { Polygon }
import ./segment { Segment, segment }

pub fn band(line: Segment, width: F64) -> Polygon {
  Polygon.rectangle(line.middle(), line.direction(), line.length(), width)
}

pub fn lengthened(line: Segment, before: F64, after: F64) -> Segment {
  segment(line.point_at(-before), line.point_at(line.length() + after))
}

// How far a band has to run on past a bend to fill its outer corner. A hairpin is left blunt.
pub fn mitre(line: Segment, next: Segment, next_width: F64) -> F64 {
  (ahead, onward) = (line.direction(), next.direction())
  if ahead.dot(onward) <= 0.0 { return next_width / 2.0 }
  next_width / 2.0 * ahead.cross(onward).abs() / (1.0 + ahead.dot(onward))
}
