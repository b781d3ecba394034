import ../testing/shapes { block, points }

const origin = Mark { north: 0, east: 0 }

fn bearing(east: Int, north: Int) -> Text { origin.bearing_to(Mark { north, east }) }

expect [bearing(0, 5), bearing(5, 0), bearing(0, -5), bearing(-5, 0), bearing(-3, 4)]
  == ["0°00′", "90°00′", "180°00′", "270°00′", "323°08′"]

// These round to a whole turn, to just short of one, and to a whole degree.
expect [bearing(-1, 10_000), bearing(-2, 10_000), bearing(10_000, 1)]
  == ["0°00′", "359°59′", "90°00′"]

expect origin.length_to(Mark { north: 100, east: -100 }) == "1.41 m"

fn places(ring: MarkedRing) -> List<Point> { ring.marks.map(mark => mark.place()) }

test "a tie for the southernmost corner goes by the centimetre, and then to the west" {
  var stakes = Stakes([])
  land = Region.inside(points([(0, 0.004), (10, 0), (10, 5), (0, 5)]))
  expect stakes.mark_out(land).map(places) == [points([(0, 0), (0, 5), (10, 5), (10, 0)])]
}

// Where a block's south-west corner is marked, beside a block whose south-east corner is marked.
fn marked_beside(east_edge: F64, west: F64, south: F64) -> Point {
  var stakes = Stakes([])
  _ = stakes.mark_out(block(0, 0, east_edge, 5))
  stakes.mark_out(block(west, south, 20, 9))[0].marks[0].place()
}

test "corners within 2 cm share a mark" {
  expect marked_beside(10, 10.02, 0) == point(10, 0)
  expect marked_beside(10, 10.021, 0) == point(10.02, 0)
  expect marked_beside(10.004, 10.023, 0) == point(10, 0)
  expect marked_beside(10, 10.016, 0.016) == point(10.02, 0.02)
}

test "corners share a mark if they'd be listed under 2 cm apart" {
  expect marked_beside(9.996, 10.014, 0.014) == point(10, 0)
}

test "a field's corner keeps its own place" {
  var stakes = Stakes([point(10.01, 5.01)])
  expect places(stakes.mark_out(block(0, 0, 10, 5))[0])[2] == point(10.01, 5.01)
}

test "pieces come before holes, and each goes clockwise from the south" {
  var stakes = Stakes([])
  holes = block(6, 6, 8, 8).parts + block(2, 2, 4, 4).parts
  parts = block(0, 20, 5, 25).parts + block(0, 0, 10, 10).minus(holes).parts
  expect stakes.mark_out(Region { parts }).map(ring => (ring.is_left_out, places(ring))) == [
    (false, points([(0, 0), (0, 10), (10, 10), (10, 0)])),
    (false, points([(0, 20), (0, 25), (5, 25), (5, 20)])),
    (true, points([(2, 2), (2, 4), (4, 4), (4, 2)])),
    (true, points([(6, 6), (6, 8), (8, 8), (8, 6)])),
  ]
}

test "a slit is left out, though it has only two corners, unless it's a mere crack" {
  var stakes = Stakes([])
  slit = stakes.mark_out(block(0, 0, 10, 10).minus(block(2, 5, 8, 5.004).parts))[1..]
  expect slit.map(ring => (ring.is_left_out, places(ring))) == [(true, points([(2, 5), (8, 5)]))]
  expect stakes.mark_out(block(0, 0, 10, 10).minus(block(2, 5, 8, 5.0015).parts)).size == 1
}

test "a speck has no ring" {
  var stakes = Stakes([])
  expect stakes.mark_out(block(0, 0, 0.01, 0.01)).is_empty()
}
