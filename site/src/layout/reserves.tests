import ../helpers { oblong, points, road }

test "the bank is kept on both sides of the stream, and round its bends" {
  bands = stream_bands(Plan { ..oblong([]), stream: points([(0, 20), (50, 20), (50, 70)]) })
  for (x, y) in [(20.0, 29.9), (20.0, 10.1), (59.9, 10.1)] {
    expect bands.any(each => each.contains(point(x, y)))
  }

  for (x, y) in [(20.0, 30.1), (20.0, 9.9), (60.1, 20.0)] {
    expect not bands.any(each => each.contains(point(x, y)))
  }
}

test "the water point is square to the nearest road" {
  roads = [road((0, 60), (100, 60)), road((0, 0), (40, 30))]
  square = water_point_square(Plan { ..oblong(roads), water_point: point(40, 10) })
    else panic("there's a water point")
  expect square.area().is_near(144, 1e-6)
  expect square.edges()[0].direction().distance_to(point(0.8, 0.6)) < 1e-9
}
