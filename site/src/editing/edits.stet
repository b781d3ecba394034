// The changes that can be made to a plan's map. One that's refused fails, and says why.
import ../geometry/point { Point }
import ../geometry/segment { Segment, segment }
import ../plan/field { Corners, Place, corner_name, flaw_in, nearest_place }
import ../plan/plan { Plan, Road, Stream, max_roads, max_stream_points, road_name }

pub data Refusal { reason: Text }

const min_road_length = 5.0

// Something on the map that can be chosen, moved or removed.
pub type Part = corner(Size) | gate | road(Size) | stream_point(Size) | water_point

pub fn Part.title(self) -> Text {
  match self {
    :corner(index) => "Corner {corner_name(index)}"
    :gate => "Entrance"
    :road(index) => road_name(index)
    :stream_point(index) => "Stream point {index + 1}"
    :water_point => "Water point"
  }
}

pub fn set_corners(edit plan: Plan, corners: List<Point>) {
  if flaw_in(corners) is some(flaw) { fail Refusal { reason: flaw.message } }
  checked: Corners = corners
  carry_gate(edit plan, field.nearest_on_boundary(checked, plan.gate()))
  plan.corners = checked
}

pub fn move_corner(edit plan: Plan, index: Size, spot: Point) {
  var corners: List<Point> = copy plan.corners
  corners[index] = spot.to_centimetre()
  set_corners(edit plan, corners)
}

pub fn insert_corner(edit plan: Plan, index: Size, spot: Point) {
  var corners: List<Point> = copy plan.corners
  corners.insert(index, spot.to_centimetre())
  set_corners(edit plan, corners)
}

pub fn move_gate(edit plan: Plan, spot: Point) {
  carry_gate(edit plan, field.nearest_on_boundary(plan.corners, spot))
}

// A road that ends at the entrance is tied to it, and goes where it goes.
pub fn is_tied(end: Point, gate: Point) -> Bool { end.distance_to(gate) < 0.1 }

fn carry_gate(edit plan: Plan, spot: Point) {
  (old_gate, gate) = (plan.gate(), nearest_place(spot))
  roads = plan.roads.map(road => Road {
    ..road,
    from: if is_tied(road.from, old_gate) { gate } else { road.from },
    to: if is_tied(road.to, old_gate) { gate } else { road.to },
  })

  // A saved plan may have a road that's too short already, and that mustn't hold up other changes.
  for i, road in roads {
    if plan.roads[i].centre_line().length() >= min_road_length { check_length(road.centre_line()) }
  }

  plan.entrance = gate
  plan.roads = roads
}

pub fn add_road(edit plan: Plan, line: Segment) {
  if plan.roads.size >= max_roads {
    fail Refusal { reason: "A plan can have up to {max_roads} roads." }
  }

  (from, to) = road_ends(line)
  plan.roads.push(Road { from, to })
}

pub fn move_road(edit plan: Plan, index: Size, line: Segment) {
  (from, to) = road_ends(line)
  plan.roads[index] = Road { ..plan.roads[index], from, to }
}

fn road_ends(line: Segment) -> (Place, Place) {
  (from, to) = (nearest_place(line.from), nearest_place(line.to))
  check_length(segment(from, to))
  (from, to)
}

fn check_length(line: Segment) {
  if line.length() < min_road_length {
    fail Refusal { reason: "A road has to be at least 5 m long." }
  }
}

pub fn set_stream(edit plan: Plan, points: [Point]) {
  plan.stream = Stream.of(points.map(spot => Point { ..nearest_place(spot) }))
    else fail Refusal { reason: "A stream can have up to {max_stream_points} points." }
}

pub fn remove(edit plan: Plan, part: Part) {
  match part {
    :corner(index) => set_corners(edit plan, all_but(plan.corners, index))
    :gate => fail Refusal { reason: "The field needs an entrance. Drag it to move it." }
    :road(index) => _ = plan.roads.remove(index)
    :stream_point(_) if plan.stream.size == 2 => plan.stream = []
    :stream_point(index) => set_stream(edit plan, all_but(plan.stream, index))
    :water_point => plan.water_point = none
  }
}

fn all_but(points: [Point], index: Size) -> List<Point> { points[..index] + points[index + 1..] }
