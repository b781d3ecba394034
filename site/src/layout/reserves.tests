import ../testing/plans { oblong, through_road, wide_road }
import ../testing/shapes { points }

test "the bank is kept on both sides of the stream, and round its bends" {
  bands = stream_bands(Plan { ..oblong([]), stream: points([(0, 20), (50, 20), (50, 70)]) })
  for (x, y) in [(20.0, 29.9), (20.0, 10.1), (59.9, 10.1)] {
    expect bands.any(each => each.contains(point(x, y)))
  }

  for (x, y) in [(20.0, 30.1), (20.0, 9.9), (60.1, 20.0)] {
    expect not bands.any(each => each.contains(point(x, y)))
  }
}

test "the water point is square to the nearest road" {
  roads = [wide_road((0, 60), (100, 60)), wide_road((0, 0), (40, 30))]
  square = water_point_square(Plan { ..oblong(roads), water_point: point(40, 10) })
    else panic("there's a water point")
  expect square.area().is_near(144, 1e-6)
  expect square.edges()[0].direction().distance_to(point(0.8, 0.6)) < 1e-9
}

test "a water point that's on a road, or nearly beside it, settles against the kerb" {
  for (north, settled) in [(36.0, 46.0), (48.9, 46.0), (49.1, 49.1), (22.0, 24.0)] {
    plan = Plan { ..oblong([through_road]), water_point: point(50, north) }
    expect (water_point_square(plan)?.middle().y else 0.0).is_near(settled, 1e-9)
  }
}
