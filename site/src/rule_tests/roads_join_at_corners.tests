// Roads that are drawn along two sides to the corner that they share.
import random
import ../editing/grips { drag }
import ../geometry/point { Point, point }
import ../geometry/segment { segment }
import ../layout/draft { Draft }
import ../layout/road_states { Reach, reach_of }
import ../plan/plan { Metres, Plan, Road }
import ../plan/sample { sample_plan }
import ../testing/plans { road }
import ../testing/shapes { heading_at, points }

// Each drag is between two corners, which are numbered from 1. Things snap from 2.5 m away.
fn with_drags(take plan: Plan, drags: [(Int, Int)]) -> Plan {
  for (from, to) in drags {
    (start, end) = (plan.corners[from - 1], plan.corners[to - 1])
    drag(edit plan, :new_road, start, end, 0.25)
  }

  plan
}

fn states(plan: Plan) -> List<Reach> {
  draft = Draft(plan)
  List.filled_by(plan.roads.size, road => reach_of(draft, road))
}

// A field of 150 m by 100 m, whose south side bends in at C2.
fn dented(depth: F64) -> Plan {
  corners = points([(0, 0), (75, depth), (150, 0), (150, 100), (0, 100)])
  Plan { corners, entrance: point(37.5, depth / 2.0) }
}

test "roads that are drawn to a slight inward corner join" {
  drags = each([(1, 2), (2, 3)], [(3, 2), (1, 2)])
  plan = with_drags(dented(3), drags)
  expect states(plan) == [:whole, :whole] and Draft(plan).plots().size >= 10
  expect states(with_drags(dented(20), drags)) == [:whole, :whole]
}

test "at a square inward corner, their centre lines meet" {
  corners = points([(0, 0), (150, 0), (150, 50), (75, 50), (75, 120), (0, 120)])
  plan = with_drags(Plan { corners, entrance: point(110, 50) }, [(3, 4), (4, 5)])
  expect plan.roads[0].to == point(70.5, 45.5) and plan.roads[1].from == point(70.5, 45.5)
  expect states(plan) == [:whole, :whole] and Draft(plan).plots().size >= 11
}

test "they join at the example's inward corner" {
  field = Plan { ..sample_plan(), entrance: point(75, 156), roads: [] }
  expect states(with_drags(field, [(8, 7), (7, 6)])) == [:whole, :whole]
}

// C2 has a side 80 m long on either hand, and `degrees` of field between them. Those sides end at
// square corners. The field is turned to any bearing, and may go clockwise.
fn cornered_field(edit rng: random.Rng, degrees: F64) -> List<Point> {
  (bearing, way) = (rng.float() * 360.0, if rng.below(2) == 0 { 1.0 } else { -1.0 })
  spread = min(degrees / 3.0, 45.0)
  far = 80.0 / spread.to_radians().cos()
  polar = [(80.0, degrees), (0.0, 0.0), (80.0, 0.0)]
    + List.filled_by(4, i => (far, spread + (degrees - 2.0 * spread) * F64(i) / 3.0))
  polar.map(((metres, angle)) => {
    turn = (bearing + way * angle).to_radians()
    (heading_at(turn) * metres).to_centimetre()
  })
}

// A hand misses by up to 3 pixels each way.
fn aimed_at(edit rng: random.Rng, spot: Point, pixel: F64) -> Point {
  spot + point(rng.float() - 0.5, rng.float() - 0.5) * (6.0 * pixel)
}

// Any corner from 31° to 340°, and often one that's nearly straight, with the entrance at either
// hand.
fn cornered_plan(edit rng: random.Rng) -> Plan {
  degrees = if rng.below(3) == 0 { 150.0 + 60.0 * rng.float() } else { 31.0 + 309.0 * rng.float() }
  corners = cornered_field(edit rng, degrees)
  Plan { corners, entrance: (corners[2 * rng.below(2)] * 0.6).to_centimetre() }
}

fn check_is_lengthened_at_most(before: Road, after: Road) {
  line = after.centre_line()
  expect [before.from, before.to].all(end => line.distance_to(end) < 0.03)
  expect before.width == after.width
}

test "roads that are drawn to any corner join, in either order and direction, at any zoom" (
  seed: u32,
) {
  var rng = random.new(seed)
  var plan = cornered_plan(edit rng), earlier = List<Road>()
  pixel = 0.05 + 0.55 * rng.float()
  for end in if rng.below(2) == 0 { [0, 2] } else { [2, 0] } {
    (far, near) =
      (aimed_at(edit rng, plan.corners[end], pixel), aimed_at(edit rng, point(0, 0), pixel))
    line = if rng.below(2) == 0 { segment(far, near) } else { segment(near, far) }
    earlier = plan.roads
    drag(edit plan, :new_road, line.from, line.to, pixel)
  }

  expect states(plan) == [:whole, :whole]
  check_is_lengthened_at_most(earlier[0], plan.roads[0])
}

test "so do roads of unequal widths, whose ends are dragged there" (seed: u32) {
  var rng = random.new(seed)
  var plan = cornered_plan(edit rng)
  for i, end in [0, 2] {
    (from, to) = (plan.corners[end], point(500, 500))
    plan.roads.push(Road { from, to, width: Metres.units(60 + rng.below(61)) })
    drag(edit plan, :road_end(i), to, aimed_at(edit rng, point(0, 0), 0.25), 0.25)
  }

  expect states(plan) == [:whole, :whole]
}

test "a road that's been made slimmer since it was drawn is joined too" {
  var plan = with_drags(dented(20), [(1, 2)])
  plan.roads[0].width = 6
  plan.entrance = point(112.5, 10)
  expect states(with_drags(plan, [(2, 3)])) == [:whole, :whole]
}

test "a road that stops well short of the corner is left as it is" {
  var plan = dented(20)
  drag(edit plan, :new_road, point(0, 0), point(67.5, 18), 0.25)
  expect with_drags(plan, [(2, 3)]).roads[0] == plan.roads[0]
}

// These two have settled on either side of a square inward corner, and don't join.
fn apart() -> Plan {
  Plan {
    corners: points([(0, 0), (150, 0), (150, 50), (75, 50), (75, 120), (0, 120)]),
    entrance: point(110, 50),
    roads: [road((150, 45.5), (75, 45.5)), road((70.5, 50), (70.5, 120))],
  }
}

test "nothing is lengthened by the arrow keys, or with Alt held" {
  var plan = apart()
  drag(edit plan, :whole(:road(1)), point(0, 0), point(0, -1), 0)
  expect plan.roads == [apart().roads[0], road((70.5, 49), (70.5, 119))]
}

test "no road is lengthened where the field has no room for them to join" {
  corners = points([(0, 0), (100, 0), (100, 48), (12, 50), (100, 52), (100, 100), (0, 100)])
  plan = with_drags(Plan { corners, entrance: point(56, 49) }, [(3, 4), (4, 5)])
  expect states(plan) == [:whole, :cut_off]
  expect plan.roads.all(each => min(each.from.x, each.to.x) > 11.0)
}

test "one road runs onto the other where there's no room for a bend" {
  corners = points([(0, 0), (150, 0), (150, 80), (125, 80), (75, 11), (25, 80), (0, 80)])
  plan = with_drags(Plan { corners, entrance: point(100, 45.5) }, [(4, 5), (5, 6)])
  expect states(plan) == [:whole, :whole]
}

test "in a corner that's sharper than 30°, they join before they turn narrow" {
  corners = points([(0, 0), (150, 0), (150, 55)])
  drags = each([(2, 1), (1, 3)], [(3, 1), (2, 1)])
  expect states(with_drags(Plan { corners, entrance: point(100, 0) }, drags)) == [:narrow, :narrow]
}
