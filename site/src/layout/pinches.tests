import random
import ../testing/cart { can_get_round }
import ../testing/shapes { block, heading_at, points, turned }

// The area of each pocket, to a square metre, once the land has been turned some degrees.
fn pockets_of(corners: [(F64, F64)], degrees: u8) -> List<F64> {
  land = Region.inside(turned(points(corners), F64(degrees).to_radians()))
  find_pockets(land).map(pocket => pocket.area().round()).sorted()
}

// A plot of 15 m by 30 m, and a passage 1 m long from its east side to a square room.
fn with_room(gap: F64, size: F64) -> List<(F64, F64)> {
  east = 16.0 + size
  [(0, 30), (0, 0), (east, 0), (east, size), (16, size), (16, gap), (15, gap), (15, 30)]
}

// A plot of 30 m by 20 m, with a spike from its north side that stops short of its south side.
fn spiked(gap: F64) -> List<(F64, F64)> {
  [(0, 0), (30, 0), (30, 20), (21, 20), (20, gap), (19, 20), (0, 20)]
}

// Two blocks that overlap at a corner, which leaves a gap on the diagonal.
fn staggered(gap: F64) -> List<(F64, F64)> {
  near = 20.0 - gap / 2.0.sqrt()
  [(0, 0), (20, 0), (20, near), (30, near), (30, 30), (near, 30), (near, 20), (0, 20)]
}

test "a gap of under 2 m is a pinch, whatever its shape" (thinness: u8, degrees: u8) {
  gap = 1.999 - F64(thinness % 200) / 100.0
  for shape in [with_room(gap, 9), spiked(gap), staggered(gap)] {
    expect pockets_of(shape, degrees).size == 1
  }
}

test "a gap of 2 m or more isn't" (extra: u8, degrees: u8) {
  gap = 2.0 + F64(extra) / 100.0
  for shape in [with_room(gap, 9), spiked(gap), staggered(gap)] {
    expect pockets_of(shape, degrees) == []
  }
}

test "a hairline that's too short to be a tail is still no way round" (thinness: u8) {
  hairline = block(0, -0.0001 * F64(1 + thinness % 30), 23, 0)
  land = Region { parts: block(0, 0, 10, 10).parts + hairline.parts + block(13, 0, 23, 10).parts }
  expect find_pockets(land).size == 1
}

test "land behind a gap is a pocket only if the cart could stand in it" (degrees: u8) {
  expect pockets_of(with_room(0.5, 2), degrees).size == 1
  expect pockets_of(with_room(0.5, 1.99), degrees) == []
}

test "a sharp corner is no pocket, with or without its tip" (degrees: u8, tip: u8) {
  expect pockets_of([(0, 0), (60, 0), (60, 10)], degrees) == []
  expect pockets_of([(0, 0), (60, 0), (60, 10), (0, 0.01 + F64(tip) / 100.0)], degrees) == []
}

test "the pocket is all that's behind the gap, on its smaller side" (degrees: u8) {
  expect pockets_of(spiked(0.4), degrees) == [190.0]
}

test "a gap beside a hole is no pinch, if there's a way round the other side" {
  for (east, count) in [(18.0, 0), (18.1, 1)] {
    expect find_pockets(block(0, 0, 20, 40).minus(block(1, 10, east, 12).parts)).size == count
  }
}

test "land that only meets at a corner, or not at all, is in two" {
  for start in [20.0, 30.0] {
    both = Region { parts: block(0, 0, 20, 20).parts + block(start, 20, 40, 30).parts }
    expect find_pockets(both).size == 1
  }
}

// A star with some of its corners close to its middle.
fn jagged(seed: u32) -> Region {
  var rng = random.new(seed)
  count = 5 + rng.below(10)
  Region.inside(List.filled_by(count, i => {
    angle = (F64(i) + rng.float() * 0.8) * 2.0 * pi / F64(count)
    heading_at(angle) * (0.3 + rng.float() * [2.0, 14.0, 14.0][rng.below(3)])
  }))
}

test "a cart that's pushed round any shape gets everywhere, once the pockets are left out" (
  seed: u32,
) {
  land = jagged(seed)
  expect can_get_round((copy land).minus(find_pockets(land).flat_map(pocket => pocket.parts)))
}

test "plenty of the jagged shapes are pinched" {
  expect List.filled_by(200, seed => jagged(u32(seed))).count(land => not can_get_round(land)) > 20
}

expect find_pockets(Region {}).is_empty()
