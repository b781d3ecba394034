fn name_at(spot: Point) -> Label { Label { text: "B1000", spot, toward: point(0, 1) } }

test "a label with room is just beside its spot" {
  [placed] = place([name_at(point(5, 5))], [], 2) else panic("there's one label")
  expect placed.leader is none and placed.box.middle().distance_to(point(5, 28)) < 1e-9
}

test "a label keeps off a line" {
  wall = segment(point(-100, 10), point(100, 10))
  [placed] = place([name_at(point(0, 0))], strokes([wall], 1), 1) else panic("there's one label")
  expect placed.box.bounds.high.y <= 8.0 and placed.leader?.from == point(0, 0)
}

test "crowded labels stay apart, and in their frame" (spots: [(i8, i8); 30], is_heaped: Bool) {
  frame = Bounds { low: point(-200, -120), high: point(200, 120) }
  scale = if is_heaped { 0.01 } else { 0.9 }
  labels = spots.map(((east, north)) => name_at(point(F64(east), F64(north)) * scale))
  boxes = place(labels, [], 1, frame).map(placed => placed.box.bounds)
  expect boxes.size == 30
  for i, box in boxes {
    expect box.low.x >= -200.0 and box.high.x <= 200.0
    expect box.low.y >= -120.0 and box.high.y <= 120.0
    expect not boxes[..i].any(other => other.is_within(-0.001, box))
  }
}
