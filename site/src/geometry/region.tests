import ../testing/shapes { block, points }

// A U that's 30 m wide and 20 m tall, with a notch of 10 m by 15 m in its top.
const u_corners = [
  point(0, 0), point(30, 0), point(30, 20), point(20, 20),
  point(20, 5), point(10, 5), point(10, 20), point(0, 20),
]

test "a ring with a notch is filled, whichever way round it goes" (is_clockwise: Bool) {
  land = Region.inside(if is_clockwise { u_corners.reversed() } else { u_corners.list() })
  expect land.area() == 450.0
  expect land.contains(point(5, 15)) and not land.contains(point(15, 15))
}

test "the outline has no seams, and a straight side is in one piece" {
  lengths = Region.inside(u_corners).sides().map(side => side.length()).sorted()
  expect lengths == [10.0, 10.0, 10.0, 15.0, 15.0, 20.0, 20.0, 30.0]
}

test "cutting off the bottom of a U leaves two patches" {
  land = Region.inside(u_corners)
  arms = land.without([HalfPlane.up_to(point(0, 8), point(0, 1))])
  expect land.patches().size == 1
  expect arms.patches().map(patch => patch.area()) == [120.0, 120.0]
}

test "land that only meets at a corner isn't joined" {
  both = Region { parts: block(0, 0, 5, 5).parts + block(5, 5, 9, 9).parts }
  expect both.patches().size == 2
}

test "contact is the length of shared boundary" {
  land = Region.inside(u_corners)
  expect land.contact_with(block(5, 20, 22, 25)) == 7.0
  expect land.contact_with(block(10, 5, 20, 9)) == 18.0
  expect land.contact_with(block(5, 20.1, 22, 25)) == 0.0
  expect land.contact_with(block(30, 20, 40, 30)) == 0.0
}

test "unbroken contact goes over seams and round corners, but not over a break" {
  land = Region.inside(u_corners)
  expect land.unbroken_contact_with(block(5, 20, 22, 25)) == 5.0
  expect land.unbroken_contact_with(block(10, 5, 20, 9)) == 18.0
  expect land.unbroken_contact_with(block(-5, -5, 35, 0)) == 30.0
  expect land.unbroken_contact_with(block(5, 20.1, 22, 25)) == 0.0
}

test "a thin part along the edge doesn't hide that side" {
  land = Region { parts: block(0, 0, 10, 10).parts + block(10, 0, 10.0015, 10).parts }
  expect land.sides().sum(side => side.length()).is_near(40, 0.01)
}

test "a tiny edge at a corner doesn't make one side of the two that meet there" {
  corners = points([(10, 0), (10, 10), (0, 10), (0, 0.0018), (0.0018, 0)])
  land = Region { parts: [Polygon(corners[4..] + corners[..4])] }
  expect land.sides().sum(side => side.length()).is_near(40, 0.01)
}

test "the sides go all round, whatever is shaved off the corners" (
  tenths_of_mm: [u8; 4],
  first: u8,
) {
  var corners = List<Point>()
  for i, side in ring(points([(0, 0), (10, 0), (10, 10), (0, 10)])) {
    (before, after) = (tenths_of_mm[i], tenths_of_mm[(i + 1) % 4])
    corners.push(side.point_at(F64(before % 50) / 1e4 + 1e-4))
    corners.push(side.point_at(10.0 - F64(after % 50) / 1e4 - 1e-4))
  }

  start = Int(first) % 8
  land = Region { parts: [Polygon(corners[start..] + corners[..start])] }
  expect land.sides().sum(side => side.length()).is_near(40, 0.05)
}
