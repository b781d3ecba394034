fn camera() -> Camera {
  Camera.fitting([point(0, 0), point(200, 0), point(0, 50)], point(500, 300), point(50, 50))
}

expect camera().view_box() == "-25 -100 250 150"
expect camera().spot_at(50, 200) == point(0, 0)
expect camera().scale_bar_metres() == 50

test "the ground stays under a pinch that moves" {
  var moved = camera()
  moved.follow(Motion { x: 80, y: 190, dx: 30, dy: -10, scale: 2 })
  expect moved.pixel == 0.25 and moved.spot_at(80, 190) == point(0, 0)
}
