// Where the roads really run. Nobody may drive over a neighbour's land, so a road that leaves the
// field and comes back is two stretches, and each needs its own way in.
import ../geometry/band { band, lengthened, mitre }
import ../geometry/point { Point }
import ../geometry/region { Region, encloses }
import ../geometry/segment { Segment, chain, ring }
import ../plan/field { Corners }
import ../plan/plan { Plan, to_float }
import ../rules/network { Joins, Network }

// Places are kept to the centimetre, so two that are meant to meet may be a little apart.
const slack = 0.05

pub data Stretch { road: Size, line: Segment, width: F64, surface: Region }

pub fn find_stretches(plan: Plan, field_land: Region) -> List<Stretch> {
  var stretches = List<Stretch>()
  for index, road in plan.roads {
    width = to_float(road.width)
    for line in parts_in_field(plan.corners, road.centre_line()) {
      paved = lengthened(line, run_on(plan, line.reversed(), width), run_on(plan, line, width))

      // A band can overhang another arm of the field, which isn't part of this road.
      patches = field_land.within(band(paved, width).fences()).patches()
      surface = patches.max_by(patch => (patch.meets(line), patch.area())) else continue
      stretches.push(Stretch { road: index, line, width, surface })
    }
  }

  stretches
}

// Two stretches are joined if the middle of one runs onto the other. It isn't enough to graze it.
pub fn connect(stretches: [Stretch], gate: Point) -> Network {
  Network(stretches.map(from => {
    var leads_to = List<Size>()
    for index, to in stretches {
      if from.line.gap_to(to.line).length() > from.width + to.width { continue }
      if from.surface.meets(to.line) or to.surface.meets(from.line) { leads_to.push(index) }
    }

    Joins { is_at_entrance: from.surface.contains(gate), leads_to }
  }))
}

fn parts_in_field(corners: Corners, line: Segment) -> List<Segment> {
  crossings =
    ring(corners).filter_map(side => line.crossing(side)).sorted_by(spot => line.along(spot))
  var parts = List<Segment>()
  for part in chain([line.from] + crossings + [line.to]) {
    if not is_in_field(corners, part.middle()) { continue }
    if edit parts.last() is some(last) and last.to == part.from {
      last.to = part.to
    } else {
      parts.push(part)
    }
  }

  parts.filter(part => part.length() >= 1.0)
}

fn is_in_field(corners: Corners, spot: Point) -> Bool {
  encloses(corners, spot) or field.nearest_side(corners, spot).distance_to(spot) < slack
}

// How far the surface goes past the end of a line, to meet a slanting boundary or to fill a bend.
fn run_on(plan: Plan, line: Segment, width: F64) -> F64 {
  if not is_in_field(plan.corners, line.point_at(line.length() + 1.0)) { return width }
  var mitres = List<F64>()
  for road in plan.roads {
    for next in [road.centre_line(), road.centre_line().reversed()] {
      is_itself = next.direction().dot(line.direction()) < -0.999
      if next.from.distance_to(line.to) < slack and not is_itself {
        mitres.push(mitre(line, next, to_float(road.width)))
      }
    }
  }

  mitres.min() else 0.0
}
