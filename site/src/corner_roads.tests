// Roads that are drawn along two sides to the corner that they share.
import ./editing/grips { drag }
import ./geometry/point { Point, point }
import ./helpers { points }
import ./layout/advice { Reach, reach_of }
import ./layout/draft { Draft }
import ./plan/plan { Plan }
import ./plan/sample { sample_plan }

// Each drag is between two corners, which are numbered from 1. Things snap from 2.5 m away.
fn with_drags(take plan: Plan, drags: [(Int, Int)]) -> Plan {
  for (from, to) in drags {
    (start, end) = (plan.corners[from - 1], plan.corners[to - 1])
    drag(edit plan, :new_road, start, end, 0.25)
  }

  plan
}

fn states(plan: Plan) -> List<Reach> {
  draft = Draft(plan)
  List.filled_by(plan.roads.size, road => reach_of(draft, road))
}

// A field of 150 m by 100 m, whose south side bends in at C2.
fn dented(depth: F64) -> Plan {
  corners = points([(0, 0), (75, depth), (150, 0), (150, 100), (0, 100)])
  Plan { corners, entrance: point(37.5, depth / 2.0) }
}

test "roads that are drawn to a slight inward corner join" {
  drags = each([(1, 2), (2, 3)], [(3, 2), (1, 2)])
  plan = with_drags(dented(3), drags)
  expect states(plan) == [:whole, :whole] and Draft(plan).plots().size >= 10
  expect states(with_drags(dented(20), drags)) == [:whole, :whole]
}

test "at a square inward corner, their centre lines meet" {
  corners = points([(0, 0), (150, 0), (150, 50), (75, 50), (75, 120), (0, 120)])
  plan = with_drags(Plan { corners, entrance: point(110, 50) }, [(3, 4), (4, 5)])
  expect plan.roads[0].to == point(70.5, 45.5) and plan.roads[1].from == point(70.5, 45.5)
  expect states(plan) == [:whole, :whole] and Draft(plan).plots().size >= 11
}

test "they join at the example's inward corner" {
  field = Plan { ..sample_plan(), entrance: point(75, 156), roads: [] }
  expect states(with_drags(field, [(8, 7), (7, 6)])) == [:whole, :whole]
}
