import ../geometry/point { point }
import ../testing/plans { oblong, through_road, wide_road }
import ../testing/readings { pavings_in, stretches_in }
import ../testing/shapes { points }

test "a road is cut off at the boundary" {
  [stretch] = stretches_in(oblong([wide_road((-20, 35), (150, 35))])) else panic("there's one")
  expect stretch.line.length().is_near(100, 1e-6) and stretch.surface.area().is_near(1000, 1e-6)
}

test "a road that's outside the field, or has no length, is no road" {
  expect stretches_in(oblong([wide_road((0, -2), (90, -2)), wide_road((9, 9), (9, 9))])).is_empty()
}

test "a spike of the field that touches a road half way over a neighbour's land doesn't carry it" {
  gap = points([(60, 70), (60, 20), (50, 34.98), (40, 20), (40, 70)])
  corners = points([(0, 70), (0, 0), (100, 0), (100, 70)]) + gap
  plan = Plan { ..oblong([through_road]), corners }
  expect pavings_in(plan).map(it => it.line.length().round()) == [40, 40]
}

test "the outside of a bend is filled" {
  stretches = stretches_in(oblong([wide_road((0, 35), (60, 35)), wide_road((60, 35), (60, 60))]))
  expect stretches[0].surface.contains(point(64.9, 30.1))
  expect not stretches[0].surface.contains(point(65.1, 35))
}
