import random
import ../plan/plan { Road }
import ../testing/plans { oblong, wide_road }
import ../testing/shapes { points }

// Road A runs east from the entrance. Anything within 4 m is caught.
fn magnets() -> Magnets { Magnets(oblong([wide_road((0, 35), (60, 35))]), none, 4) }

expect magnets().catch_spot(point(2, 37)) == point(0, 35)
expect magnets().catch_spot(point(58, 36)) == point(60, 35)
expect magnets().catch_spot(point(30, 38)) == point(30, 35)
expect magnets().catch_spot(point(30, 67)) == point(30, 70)
expect magnets().catch_spot(point(30, 40)) is none

test "a road isn't caught by itself" {
  expect Magnets(oblong([wide_road((0, 35), (60, 35))]), 0, 4).catch_spot(point(30, 38)) is none
}

test "a road that's nearly square is squared, and still meets the line it's near" {
  expect magnets().catch_end(point(30, 10), point(31, 22)) == point(30, 22)
  expect magnets().catch_end(point(30, 10), point(31, 33)) == point(30, 35)
  expect magnets().catch_end(point(30, 10), point(40, 22)) == point(40, 22)
}

expect magnets().pull_on(segment(point(30, 37), point(30, 60))) == point(0, -2)
expect magnets().pull_on(segment(point(30, 45), point(30, 60))) == point(0, 0)

test "an end that's drawn along a side or a road stays within reach of the pointer" (seed: u32) {
  var rng = random.new(seed)
  corners = points([(0, 0), (150, 90.0 * rng.float()), (100, 200), (-50, 150)])
    .map(corner => corner.to_centimetre())
  street = Road { from: point(0, 100), to: point(120, 100.0 + 40.0 * rng.float()).to_centimetre() }
  around = Magnets(Plan { corners, entrance: point(-25, 75), roads: [street] }, none, 4)
  for line in [segment(corners[0], corners[1]), street.centre_line()] {
    pointer = line.point_at(40.0 + 40.0 * rng.float()) + point(0, rng.float() - 0.5)
    expect around.catch_end(line.from, pointer).distance_to(pointer) < 4.0
  }
}
