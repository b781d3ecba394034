import math { pi }
import ../testing/shapes { block, heading_at, points }
import ./point { point }
import ./polygon { signed_area }
import ./segment { ring }

// Each ring's number of corners, and its area, which is negative for a hole.
fn shapes(land: Region) -> List<(Int, Int)> {
  rings_of(land, 0.02)
    .map(traced => (Int(traced.corners.size), signed_area(traced.corners).round().to_int_clamped()))
    .sorted()
}

fn joined(regions: [Region]) -> Region { Region { parts: regions.flat_map(land => land.parts) } }

expect shapes(Region {}).is_empty()
expect shapes(joined([block(0, 0, 10, 5), block(0, 5, 4, 8), block(4, 5, 10, 8)])) == [(4, 80)]
expect shapes(joined([block(0, 0, 10, 5), block(0, 5, 4, 8)])) == [(6, 62)]
expect shapes(block(0, 0, 10, 10).minus(block(2, 2, 4, 4).parts)) == [(4, -4), (4, 100)]

test "rings that only touch are kept apart" {
  expect shapes(joined([block(0, 0, 2, 2), block(2, 2, 5, 5)])) == [(4, 4), (4, 9)]
  diamond = Region.inside(points([(5, 0), (7, 2), (5, 4), (3, 2)]))
  expect shapes(block(0, 0, 10, 10).minus(diamond.parts)) == [(4, -8), (4, 100)]
}

fn bent_by(metres: F64) -> Region {
  Region.inside(points([(0, 0), (10, -metres), (20, 0), (20, 10), (0, 10)]))
}

test "a bend is a corner once it's over 2 cm off straight" {
  expect [0.019, 0.02, 0.021, -0.02, -0.021].map(metres => shapes(bent_by(metres))[0].0)
    == [4, 4, 5, 4, 5]
}

test "a curve keeps enough corners, though each of its bends is slight" {
  curve = List.filled_by(90, i => {
    angle = F64(i) * pi / 360.0
    heading_at(angle) * 100.0
  })

  [traced] = rings_of(Region.inside(curve + [point(0, 0)]), 0.02) else panic("it's in one piece")
  corners = traced.corners
  expect corners.size < 40
  expect curve.all(spot => ring(corners).any(side => side.distance_to(spot) <= 0.02))
}

test "a spike is followed to its tip, however thin it is" {
  [traced] = rings_of(joined([block(0, 0, 10, 10), block(10, 0, 13, 0.01)]), 0.02)
    else panic("it's in one piece")
  expect traced.corners.size == 5 and traced.corners.any(corner => corner.x.is_near(13, 1e-9))
}

test "so is a sliver that's under a millimetre wide, and has a loop of its own" {
  [traced] = rings_of(joined([block(0, 0, 10, 10), block(10, 5, 14, 5.0007)]), 0.02)
    else panic("it's in one piece")
  expect traced.corners.any(corner => corner.x.is_near(14, 1e-9))
}
