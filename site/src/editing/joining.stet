// Two roads that settle along the sides of an inward corner stop abreast of it, and so short of
// each other. Roads that are drawn to the same corner are lengthened until they join.
import ../geometry/point { Point }
import ../geometry/region { Region }
import ../geometry/segment { Segment }
import ../plan/field { Corners, is_in_field, nearest_place, slack }
import ../plan/plan { Plan, Road, to_float, usual_road_width }
import ../roads/joins { connect }
import ../roads/paving { pave }
import ../roads/stretches { stretches_of }
import ./settling { course_along, rounded_onto }

// A road that ends on another goes this many metres onto it, to be sure of it.
const overlap = 0.5

// A road that runs along a side to a corner. Its course heads that way, and ends abreast of it.
data Approach { road: Road, side: Segment, course: Segment }

// `dragged` is the road that has just been drawn or moved. With no reach, nothing is lengthened.
pub fn join_at_corners(edit plan: Plan, dragged: Size, reach: F64) {
  if reach == 0.0 { return }
  sides = field.sides_anticlockwise(plan.corners)
  for i, side in sides {
    next = sides[(i + 1) % sides.size]
    for (own_side, other_side) in [(side, next), (next, side)] {
      for other in 0..plan.roads.size {
        a = approach(plan.roads[dragged], own_side, other_side, reach) else break
        b = approach(plan.roads[other], other_side, own_side, reach) else continue
        if other != dragged and joined(plan, a, b) is some(roads) {
          (plan.roads[dragged], plan.roads[other]) = roads
        }
      }
    }
  }
}

// None unless the road has settled along a side, and comes to its corner with the next.
fn approach(road: Road, side: Segment, next: Segment, reach: F64) -> Approach? {
  // Its width may have been changed since it was drawn.
  width = try [to_float(road.width), to_float(usual_road_width)].first_where(each => {
    [road.from, road.to].all(end => (side.leftward(end) - each / 2.0).abs() < slack)
  })

  line = course_along(side, width)
  course = if side.to == next.from { line } else { line.reversed() }
  end = if course.along(road.to) > course.along(road.from) { road.to } else { road.from }

  // A drag is loose, so it may stop a little short. In a sharp corner, the next side stops it
  // sooner.
  is_at_corner =
    past(course, end) >= -max(reach, width / 2.0) or next.distance_to(end) < width / 2.0
  is_beside = min(past(course, road.from), past(course, road.to)) < 0.0
  if is_at_corner and is_beside { Approach { road, side, course } } else { none }
}

// How far a spot is past the end of a line.
fn past(line: Segment, spot: Point) -> F64 { line.along(spot) - line.length() }

// The two roads once they're lengthened, or none if that wouldn't help.
fn joined(plan: Plan, a: Approach, b: Approach) -> (Road, Road)? {
  before = Trial(plan, a.road, b.road)
  if before.are_joined and before.narrows == 0 { return none }
  most_narrows = if before.are_joined { before.narrows - 1 } else { before.narrows }
  for (a_end, b_end) in proposed_ends(a, b) {
    one = a.lengthened(a_end, plan.corners) else continue
    another = b.lengthened(b_end, plan.corners) else continue
    after = Trial(plan, one, another)
    if after.are_joined and after.narrows <= most_narrows { return (one, another) }
  }

  none
}

// Pairs of spots for the two roads to come abreast of, with the best first.
fn proposed_ends(a: Approach, b: Approach) -> List<(Point, Point)> {
  var ends = List<(Point, Point)>()

  // The centre lines meet in a bend, unless unequal widths put that far back along one of them.
  if crossing_of(a.course, b.course) is some(bend)
      and past(a.course, bend) * past(b.course, bend) >= 0.0 {
    ends.push((bend, bend))
  }

  // At an outward corner, they may only need to reach it. Or a wide road goes on across a slimmer
  // one, and is cut off by the boundary.
  ends.push((a.course.to, b.course.to))
  if crossing_of(a.course, b.side) is some(edge) and b.side.distance_to(edge) < slack {
    ends.push((edge, b.course.from))
  }

  // One may run onto the other, which takes less room than a bend.
  (b_end, a_end) = b.run_onto(a)
  ends + [a.run_onto(b), (a_end, b_end)]
}

// Where this road would end if it ran just onto another, and how far that has to come to take it.
fn Approach.run_onto(self, other: Approach) -> (Point, Point) {
  is_in_line = other.side.leftward(@course.to) >= 0.0
  entry = if is_in_line { @course.to } else { crossing_of(@course, other.side) else @course.to }
  end = entry + @course.direction() * overlap
  (end, end + other.course.direction() * overlap)
}

// Where two lines would cross, if they went on for ever.
fn crossing_of(line: Segment, other: Segment) -> Point? {
  slant = line.direction().cross(other.direction())
  if slant.abs() < 1e-9 { none } else { line.point_at(other.leftward(line.from) / slant) }
}

// The road is never shortened, and this is none if it would leave the field.
fn Approach.lengthened(self, spot: Point, corners: Corners) -> Road? {
  (from, to) = (@course.along(@road.from), @course.along(@road.to))
  if max(from, to) >= @course.along(spot) { return @road }
  line = if @course.direction().dot(@side.direction()) > 0.0 { @course } else { @course.reversed() }
  end = nearest_place(rounded_onto(line, line.point_at(line.along(spot))))
  if not is_in_field(corners, end) { return none }
  if to > from { Road { ..@road, to: end } } else { Road { ..@road, from: end } }
}

// What the page would make of two roads, if they were the only ones.
data Trial { are_joined: Bool, narrows: Int }

fn Trial.new(plan: Plan, one: Road, another: Road) -> Trial {
  pair = Plan { ..plan, roads: [one, another] }
  pavings = pave(pair, Region.inside(plan.corners))
  stretches = pavings.flat_map(stretches_of)
  var are_joined = false
  for from, joins in connect(stretches, pair).joins {
    if joins.leads_to.any(to => stretches[to].road != stretches[from].road) { are_joined = true }
  }

  Trial { are_joined, narrows: pavings.sum(paving => paving.narrows.size) }
}
