// Where a road's centre line is in the field. Nobody may drive over a neighbour's land, so a line
// that leaves the field and comes back is in two parts.
import ../geometry/region { encloses }
import ../geometry/segment { Segment, chain, ring }
import ../plan/field { Corners, slack }
import ../plan/road_rules { least_part }

pub fn parts_in_field(corners: Corners, line: Segment) -> List<Segment> {
  // The line is parted at each corner that it touches too, or that could pass for a part's middle.
  touches = corners.filter(it => line.distance_to(it) < slack).map(it => line.nearest_to(it))
  marks = touches + ring(corners).filter_map(side => line.crossing(side))
  var parts = List<Segment>()
  for part in chain([line.from] + marks.sorted_by(spot => line.along(spot)) + [line.to]) {
    if not encloses(corners, part.middle()) {
      // A tip that pokes out is left off, so that the road ends at the side which it leaves by.
      is_tip = min(line.from.distance_to(part.to), part.from.distance_to(line.to)) < least_part
      if is_tip or not is_along_a_side(corners, part) { continue }
    }

    if edit parts.last() is some(last) and last.to == part.from {
      last.to = part.to
    } else {
      parts.push(part)
    }
  }

  parts.filter(part => part.length() >= least_part)
}

fn is_along_a_side(corners: Corners, line: Segment) -> Bool {
  ring(corners)
    .any(side => side.distance_to(line.from) < slack and side.distance_to(line.to) < slack)
}
