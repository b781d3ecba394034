// Whether there's room to get from one road to another, or in at the entrance. It isn't enough that
// they touch.
import math { pi }
import ../geometry/point { Point, point }
import ../geometry/polygon { HalfPlane, Polygon }
import ../geometry/region { Region, encloses }
import ../geometry/segment { Segment, ring }
import ../geometry/tolerances { measuring_error }
import ../plan/field { nearest_on_boundary, slack }
import ../plan/plan { Plan, to_float }
import ../plan/road_rules { allowance, drive_width }

// A vehicle is round, and needs as much room as a drive has, less what a road is let off.
const vehicle_width = F64(drive_width) - allowance

// Whether the vehicle fits on some land, with its middle at a spot.
pub fn can_stand(land: Region, spot: Point, heading: Point) -> Bool {
  square = Polygon.rectangle(spot, heading, vehicle_width, vehicle_width)
  land.within(square.fences()).area().is_near(square.area(), 1e-6)
}

// Whether the vehicle's middle can get from one line to another, with all of it on some land.
pub fn can_pass(land: Region, from: Segment, to: Segment) -> Bool {
  var places = Region { parts: land.solid_parts() }
  for side in land.sides() { places = places.without(maybe_too_near(side)) }
  places.patches().any(patch => patch.meets(from) and patch.meets(to))
}

// Fences in the places from which the vehicle would overlap a side. Round the side's ends, they're
// up to 3 cm too far out, so that no way is found where there's none.
fn maybe_too_near(side: Segment) -> List<HalfPlane> {
  (ahead, left) = (side.direction(), side.direction().turned_left())
  List.filled_by(16, i => {
    angle = F64(i) * pi / 8.0
    outward = ahead * angle.cos() + left * angle.sin()
    limit = max(outward.dot(side.from), outward.dot(side.to)) + vehicle_width / 2.0
    HalfPlane { outward, limit }
  })
}

// Whether enough of the boundary is paved, beside the entrance, for the vehicle to get in.
pub fn has_gateway(plan: Plan, surface: Region) -> Bool {
  around = Polygon.rectangle(plan.gate(), point(1, 0), 2.0 * vehicle_width, 2.0 * vehicle_width)
  paved = surface.within(around.fences()).outer_edges().filter(edge => {
    [edge.from, edge.middle(), edge.to].all(
      spot => nearest_on_boundary(plan.corners, spot).distance_to(spot) < slack
    )
  })

  paved.sum(edge => edge.length()) > vehicle_width - slack
}

// A place where two sides come close. The line across it parts the field in two, and `beyond` is
// the outline of one part. If that line is over a neighbour's land, it parts nothing.
pub data Neck { width: F64, beyond: List<Point> }

// The necks that are too narrow for one of the plan's roads.
pub fn find_necks(plan: Plan) -> List<Neck> {
  sides = ring(plan.corners)
  widest = plan.roads.map(road => to_float(road.width)).max() else return []
  var necks = List<Neck>()
  for later in 2..sides.size {
    // The last side is a neighbour of the first.
    for earlier in (if later == sides.size - 1 { 1 } else { 0 })..later - 1 {
      gap = sides[earlier].gap_to(sides[later])
      if gap.length() >= widest { continue }
      beyond = plan.corners[earlier + 1..later + 1] + [gap.to, gap.from]
      necks.push(Neck { width: gap.length(), beyond })
    }
  }

  necks
}

// Whether a road of some width would have to be narrow, to get from one spot to another.
pub fn Neck.bars(self, width: F64, from: Point, to: Point) -> Bool {
  @width < width - allowance - measuring_error and encloses(@beyond, from) != encloses(@beyond, to)
}
