// What can be taken hold of on the map, and what dragging it does to the plan.
import ../geometry/point { Point }
import ../geometry/segment { Segment, chain, ring, segment }
import ../layout/reserves { water_point_square }
import ../plan/field { nearest_place }
import ../plan/plan { Plan, to_float, usual_road_width }
import ./edits { Part, is_tied }
import ./joining { join_at_corners }
import ./settling { settled }
import ./snapping { Magnets }

// Distances on the screen, in pixels.
const gate_offset = 20.0
const snap_reach = 10.0
const elbow_room = 30.0

pub type Grip =
  | whole(Part)
  | road_start(Size)
  | road_end(Size)
  | new_corner(Size)
  | new_stream_point(Size)
  | new_road
  | new_stream
  | new_water_point

pub data Handle { grip: Grip, spot: Point }

// The small marks that can be dragged. `pixel` is the size of a pixel in metres.
pub fn handles(plan: Plan, pixel: F64) -> List<Handle> {
  var found = List<Handle>()
  for i, road in plan.roads {
    found.push(Handle { grip: :road_start(i), spot: road.from })
    found.push(Handle { grip: :road_end(i), spot: road.to })
  }

  for i, spot in plan.corners { found.push(Handle { grip: :whole(:corner(i)), spot }) }
  for i, spot in plan.stream { found.push(Handle { grip: :whole(:stream_point(i)), spot }) }

  // The middle of a side or a reach can be pulled out into a new point, if there's room for a mark.
  for (lines, is_stream) in [(ring(plan.corners), false), (chain(plan.stream), true)] {
    for i, line in lines {
      is_crowded = found.any(other => other.spot.distance_to(line.middle()) < elbow_room * pixel)
      grip: Grip = if is_stream { :new_stream_point(i + 1) } else { :new_corner(i + 1) }
      if not is_crowded { found.push(Handle { grip, spot: line.middle() }) }
    }
  }

  found
}

// Where the entrance's arrow is. It's outside the field, to keep clear of the road's own handle.
pub fn gate_mark(plan: Plan, pixel: F64) -> Point {
  plan.gate() + plan.way_out() * (gate_offset * pixel)
}

// What a press takes hold of. It may miss a handle by `reach` pixels.
pub fn grip_at(plan: Plan, spot: Point, pixel: F64, reach: F64) -> Grip? {
  marks = handles(plan, pixel) + [Handle { grip: :whole(:gate), spot: gate_mark(plan, pixel) }]
  nearest = try marks.min_by(handle => handle.spot.distance_to(spot))
  if nearest.spot.distance_to(spot) <= reach * pixel { return nearest.grip }
  if water_point_square(plan)?.contains(spot) == true { return :whole(:water_point) }

  index = try plan.roads.find_last_where(road => {
    road.centre_line().distance_to(spot) <= max(to_float(road.width) / 2.0, reach * pixel / 2.0)
  })

  :whole(:road(index))
}

// The part that a grip belongs to, in the plan that dragging it has made.
pub fn Grip.part(self, plan: Plan) -> Part {
  match self {
    :whole(part) => part
    :road_start(i) | :road_end(i) => :road(i)
    :new_corner(i) => :corner(i)
    :new_stream_point(i) => :stream_point(i)
    :new_road => :road(plan.roads.size - 1)
    :new_stream => :stream_point(1)
    :new_water_point => :water_point
  }
}

// Drags a grip from one spot to another. With a `pixel` of 0, nothing snaps.
pub fn drag(edit plan: Plan, grip: Grip, from: Point, to: Point, pixel: F64) {
  (shift, reach) = (to - from, snap_reach * pixel)
  match grip {
    :whole(part) => shift_part(edit plan, part, shift, reach)
    :road_start(i) => {
      road = plan.roads[i]
      start = Magnets(plan, i, reach).catch_end(road.to, road.from + shift)
      drop_road(edit plan, i, segment(start, road.to), reach)
    }
    :road_end(i) => {
      road = plan.roads[i]
      end = Magnets(plan, i, reach).catch_end(road.from, road.to + shift)
      drop_road(edit plan, i, segment(road.from, end), reach)
    }
    :new_corner(i) => edits.insert_corner(edit plan, i, to)
    :new_stream_point(i) => edits.set_stream(edit plan, plan.stream[..i] + [to] + plan.stream[i..])
    :new_road => {
      magnets = Magnets(plan, none, reach)
      start = magnets.catch_spot(from) else from
      line = segment(start, magnets.catch_end(start, to))
      edits.add_road(edit plan, settled(plan.corners, magnets, line, to_float(usual_road_width)))
      join_at_corners(edit plan, plan.roads.size - 1, reach)
    }
    :new_stream => edits.set_stream(edit plan, [from, to])
    :new_water_point => plan.water_point = nearest_place(to)
  }
}

fn shift_part(edit plan: Plan, part: Part, shift: Point, reach: F64) {
  match part {
    :corner(i) => edits.move_corner(edit plan, i, plan.corners[i] + shift)
    :gate => edits.move_gate(edit plan, plan.gate() + shift)
    :road(i) => shift_road(edit plan, i, shift, reach)
    :stream_point(i) => plan.stream[i] = nearest_place(plan.stream[i] + shift)
    :water_point => plan.water_point = plan.water_point.map(spot => nearest_place(spot + shift))
  }
}

// A road that's tied to the entrance swings about it.
fn shift_road(edit plan: Plan, index: Size, shift: Point, reach: F64) {
  (from, to) = (plan.roads[index].from, plan.roads[index].to)
  magnets = Magnets(plan, index, reach)
  line = if is_tied(from, plan.gate()) {
    segment(from, magnets.catch_end(from, to + shift))
  } else if is_tied(to, plan.gate()) {
    segment(magnets.catch_end(to, from + shift), to)
  } else {
    pull = shift + magnets.pull_on(segment(from + shift, to + shift))
    segment(from + pull, to + pull)
  }

  drop_road(edit plan, index, line, reach)
}

fn drop_road(edit plan: Plan, index: Size, line: Segment, reach: F64) {
  width = to_float(plan.roads[index].width)
  edits.move_road(edit plan, index, settled(plan.corners, Magnets(plan, index, reach), line, width))
  join_at_corners(edit plan, index, reach)
}
