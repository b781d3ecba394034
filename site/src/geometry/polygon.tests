import ./point { point }

const yard = Polygon.rectangle(point(5, 2), point(1, 0), 10, 4)

expect yard.corners == [point(0, 0), point(10, 0), point(10, 4), point(0, 4)]
expect yard.area() == 40.0 and yard.middle() == point(5, 2)
expect yard.contains(point(10, 4)) and not yard.contains(point(10.1, 4))
expect yard.within([HalfPlane.up_to(point(3, 0), point(1, 0))])?.area() == 12.0

test "a cut along an edge leaves the polygon whole" {
  fence = HalfPlane.up_to(point(10, 0), point(1, 0))
  expect yard.within([fence]) == yard and yard.without([fence]) == []
  expect yard.within([fence.opposite()]) is none and yard.without([fence.opposite()]) == [yard]
}

test "what's within some fences and what isn't add up" (cuts: List<(u8, u8, i8, i8)>) {
  fences = cuts.map(((x, y, east, north)) => {
    HalfPlane.up_to(point(F64(x % 11), F64(y % 5)), point(F64(east), F64(north)))
  })

  inside = yard.within(fences)?.area() else 0.0
  expect (inside + yard.without(fences).sum(part => part.area())).is_near(40.0, 1e-6)
}
