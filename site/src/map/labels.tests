fn name_at(spot: Point) -> Label { Label { text: "B1000", spot, toward: point(0, 1) } }

test "a label with room is just beside its spot" {
  [placed] = place([name_at(point(5, 5))], [], 2) else panic("there's one label")
  expect placed.leader is none and placed.box.middle().distance_to(point(5, 28)) < 1e-9
}

test "a label keeps off a line" {
  wall = segment(point(-100, 10), point(100, 10))
  [placed] = place([name_at(point(0, 0))], strokes([wall], 1), 1) else panic("there's one label")
  expect placed.box.bounds.high.y <= 8.0 and placed.leader?.from == point(0, 0)
}

test "crowded labels stay apart, and in their frame" (spots: [(i8, i8); 30], is_heaped: Bool) {
  frame = Bounds { low: point(-200, -120), high: point(200, 120) }
  scale = if is_heaped { 0.01 } else { 0.9 }
  labels = spots.map(((east, north)) => name_at(point(F64(east), F64(north)) * scale))
  boxes = place(labels, [], 1, frame).map(placed => placed.box.bounds)
  expect boxes.size == 30
  for i, box in boxes {
    expect box.low.x >= -200.0 and box.high.x <= 200.0
    expect box.low.y >= -120.0 and box.high.y <= 120.0
    expect not boxes[..i].any(other => other.is_within(-0.001, box))
  }
}

// A length for a side that runs north through the origin, with numbers so far to the east of it.
fn length_among(easts: [F64]) -> Placed {
  side = segment(point(0, -50), point(0, 50))
  spared = Spared { numbers: easts.map(east => number_box(19, point(east, 0), 1)) }
  place([Label.along(side, "35.00 m", point(1, 0))], strokes([side], 1), 1, spared: spared)[0]
}

test "a length stays beside its side, unless it has to slide over it to spare a number" {
  expect length_among([]).box.middle() == point(11.5, 0)
  expect length_among([-17, 28]).box.middle() == point(11.5, 0)
  expect length_among([-17, 17]).box.middle() == point(0, 0)
  expect length_among([13]).box.middle() == point(-2, 0)
  expect length_among([-17, 17]).leader is none
}

test "a name keeps off a number, and so does the line back to its beacon" {
  number = number_box(19, point(0, 12), 1)
  [placed] = place([name_at(point(0, 0))], [], 1, spared: Spared { numbers: [number] })
    else panic("there's one label")
  expect not placed.box.bounds.is_within(-0.001, number.bounds)
  expect placed.leader is some(line) and trimmed_line(line, number.fences()) is none
}

test "labels that can't get clear of the numbers go where they would have without them" {
  everywhere = Polygon.rectangle(point(0, 0), point(1, 0), 400, 400)
  names = [name_at(point(0, 0)), name_at(point(1, 0))]
  expect place(names, [], 1, spared: Spared { numbers: [everywhere] }) == place(names, [], 1)
}
