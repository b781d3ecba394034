import ../testing/shapes { block }

fn triangle() -> Ground {
  Ground(Region.inside([point(0, 0), point(40, 0), point(0, 40)]))
}

expect triangle().field_area == 800 * square_metre

test "only land that's in the field can be given" {
  var ground = triangle()
  ground.give(block(-10, 10, 90, 20), :road)
  expect ground.area_of(:road) == 250 * square_metre
  expect ground.area_of(:leftover) == 550 * square_metre
  expect ground.land_of(:leftover).patches().size == 2
}

test "land that's asked for twice stays with whoever had it first" {
  var ground = triangle()
  ground.give(block(0, 0, 10, 10), :plot(1))
  ground.give(block(6, 0, 16, 10), :plot(2))
  expect ground.area_of(:plot(1)) == 100 * square_metre
  expect ground.area_of(:plot(2)) == 60 * square_metre
  expect ground.land_of(:plot(1)).contains(point(8, 5))
  expect not ground.land_of(:plot(2)).contains(point(8, 5))
}
