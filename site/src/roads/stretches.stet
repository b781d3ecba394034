// The parts of a paving that have their full width. A road that's narrow in the middle is two
// stretches, and each needs its own way in.
import ../geometry/point { Point }
import ../geometry/polygon { HalfPlane, trimmed_line }
import ../geometry/region { Region }
import ../geometry/segment { Segment, segment }
import ../plan/road_rules { allowance, least_part }
import ./ends { End }
import ./paving { Paving }

// No paving goes further past the end of its line than the widest road is wide.
const longest_run_on = 30.0

// Only a stretch gives frontage or a way through.
pub data Stretch {
  road: Size,
  line: Segment,
  width: F64,
  surface: Region,
  ends: List<End> = [],           // Its paving's, though it may stop short of them.
  narrow_ends: List<Point> = [],  // The ends of the line at which the road turns narrow.
}

pub fn Stretch.mouths(self) -> List<HalfPlane> { @ends.flat_map(end => end.mouths) }
pub fn Stretch.cuts(self) -> List<Segment> { @ends.flat_map(end => end.cuts) }
pub fn Stretch.cut_bends(self) -> List<HalfPlane> { @ends.filter_map(end => end.cut_bend) }

pub fn stretches_of(paving: Paving) -> List<Stretch> {
  claim every stretch in result {
    stretch.road == paving.road and identical(stretch.width, paving.width)
  }

  (line, narrows) = (paving.line, paving.narrows)
  whole = Stretch {
    road: paving.road,
    line,
    width: paving.width,
    surface: paving.surface,
    ends: paving.ends,
  }

  if narrows.is_empty() { return [whole] }
  var stretches = List<Stretch>()
  for i in 0..=narrows.size {
    (before, after) = (if i > 0 { narrows[i - 1].end } else { none }, narrows.get(i)?.start)

    // An end that isn't at a narrow keeps all that runs on past the line.
    (start, end) = (before else -longest_run_on, after else line.length() + longest_run_on)
    (from, to) = (max(start, 0.0), min(end, line.length()))
    if to - from < least_part { continue }
    stretches.push(Stretch {
      ..whole,
      line: segment(line.point_at(from), line.point_at(to)),
      surface: surface_between(paving, start, end),
      narrow_ends: [before, after].filter_map(at => at.map(metres => line.point_at(metres))),
    })
  }

  stretches
}

// The surface between two places, which are in metres along the line.
fn surface_between(paving: Paving, start: F64, end: F64) -> Region {
  line = paving.line
  paving.surface.within([
    HalfPlane.up_to(line.point_at(start), -line.direction()),
    HalfPlane.up_to(line.point_at(end), line.direction()),
  ])
}

// A stub is cut off, and is whole for less than its width. One that's laid across a neck may not be
// narrow, but it's no way along the neck.
pub fn Stretch.is_stub(self) -> Bool {
  if @mouths().is_empty() and @narrow_ends.is_empty() { return false }
  var start = 0.0, end = @line.length()
  for side in [-0.5, 0.5] {
    shift = @line.direction().turned_left() * (side * @width)
    kerb = trimmed_line(segment(@line.from + shift, @line.to + shift), @mouths()) else return true
    (start, end) = (max(start, @line.along(kerb.from)), min(end, @line.along(kerb.to)))
  }

  for cut in @cuts() {
    (from, to) = (@line.along(cut.from), @line.along(cut.to))
    if @line.direction().cross(cut.direction()) > 0.0 {
      end = min(end, min(from, to))
    } else {
      start = max(start, max(from, to))
    }
  }

  end - start < @width - allowance
}
