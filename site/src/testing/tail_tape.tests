// A slow search for tails, to check layout/tails.stet by. Keep the two apart.
import ../geometry/region { Region }
import ../geometry/segment { Segment, segment }

// The length of the longest part of some land that's under 2 m wide. A tape is laid square to the
// outline every 10 cm, and tapes that all but touch are in the same part.
pub fn taped_tail(land: Region) -> F64 {
  sides = land.sides()
  var tapes = sides.flat_map(side => short_tapes(side, sides)), longest = 0
  while tapes.pop() is some(first) {
    var part: List<Segment> = [first], next = 0
    while next < part.size {
      for i in reverse 0..tapes.size {
        if tapes[i].from.distance_to(part[next].from) > 4.2 { continue }
        if tapes[i].gap_to(part[next]).length() < 0.15 { part.push(tapes.swap_remove(i)) }
      }

      next += 1
    }

    longest = max(longest, part.size)
  }

  // Each part was taped from both its sides.
  F64(longest) / 10.0 / 2.0
}

fn short_tapes(side: Segment, sides: [Segment]) -> List<Segment> {
  inward = side.direction().turned_left()
  facing = sides.filter(other => {
    other.direction().dot(side.direction()) < 0.0 and other.gap_to(side).length() < 2.0
  })

  var tapes = List<Segment>()
  for step in 0..(side.length() * 10.0).floor().to_int_clamped() {
    spot = side.point_at((F64(step) + 0.5) / 10.0)
    tape = segment(spot, spot + inward * 1.999)
    ends = facing.filter_map(other => tape.crossing(other))
    if ends.min_by(end => end.distance_to(spot)) is some(end) { tapes.push(segment(spot, end)) }
  }

  tapes
}
