import math { pi }
import ../geometry/polygon { Polygon }
import ../testing/shapes { points, turned }

// The area of each tail, to a tenth of a square metre, once the land has been turned some degrees.
fn tails_of(corners: [(F64, F64)], degrees: F64 = 0) -> List<F64> {
  land = Region.inside(turned(points(corners), degrees.to_radians()))
  find_tails(land).map(tail => tail.area().round_to(1)).sorted()
}

// A plot of 15 m by 30 m, and some more land that leaves its east side at the south end.
fn with_arm(arm: [(F64, F64)]) -> List<(F64, F64)> { [(15.0, 30.0), (0.0, 30.0), (0.0, 0.0)] + arm }

fn straight(width: F64, length: F64) -> List<(F64, F64)> {
  with_arm([(15.0 + length, 0), (15.0 + length, width), (15, width)])
}

// The lengths of these two are along their middles.
fn bent(width: F64, length: F64) -> List<(F64, F64)> {
  (east, north) = (15.0 + (length + width) / 2.0, (length + width) / 2.0)
  with_arm([(east, 0), (east, north), (east - width, north), (east - width, width), (15, width)])
}

fn bridged(width: F64, length: F64) -> List<(F64, F64)> {
  far = 15.0 + length
  with_arm([(far + 9.0, 0), (far + 9.0, 9), (far, 9), (far, width), (15, width)])
}

fn wedge(degrees: F64) -> List<(F64, F64)> {
  [(0, 0), (60, 0), (60, 60.0 * (degrees * pi / 180.0).tan())]
}

test "a strip under 2 m wide and over 5 m long is a tail, whatever its shape" (
  thinness: u8,
  extra: u8,
  degrees: u8,
) {
  (width, length) = (1.99 - F64(thinness % 199) / 100.0, 5.01 + F64(extra) / 10.0)
  for shape in [straight(width, length), bent(width, length), bridged(width, length)] {
    [area] = tails_of(shape, degrees: F64(degrees)) else panic("there's one tail")
    expect area.is_near(width * length, 0.06)
  }
}

test "an arm that's 2 m wide, or no more than 3 m long, is no tail" (size: u8, degrees: u8) {
  for (width, length) in [(2.0 + F64(size) / 100.0, 20.0), (1.99 - F64(size % 199) / 100.0, 3.0)] {
    for shape in [straight(width, length), bent(width, length), bridged(width, length)] {
      expect tails_of(shape, degrees: F64(degrees)) == []
    }
  }
}

test "a taper is a tail up to where it's 2 m wide, but an ordinary sharp corner isn't" (
  degrees: u8,
) {
  for angle in [27.0, 30.0, 45.0, 60.0] {
    expect tails_of(wedge(angle), degrees: F64(degrees)) == []
  }

  expect tails_of(wedge(22.5), degrees: F64(degrees)) == [4.6]
  expect tails_of(wedge(5), degrees: F64(degrees)) == [22.8]
}

test "a slanting arm is measured square to itself" {
  for (rise, count) in [(2.83, 0), (2.8, 1)] {
    expect tails_of(with_arm([(15, 0), (35, 20), (35, 20.0 + rise), (15, rise)])).size == count
  }
}

test "a strip that goes in steps is a tail, though no two of its sides are opposite" {
  lower = List.filled_by(9, i => (15.0 + F64((i + 1) / 2), F64(i / 2)))
  upper = lower.reversed().map(((east, north)) => (east, north + 2.0))
  expect tails_of(with_arm(lower + upper[1..])).size == 1
}

test "each tail is found, and the land between them is kept" {
  both = with_arm([(25, 0), (25, 1), (15, 1), (15, 20), (35, 20), (35, 21.5), (15, 21.5)])
  expect tails_of(both) == [10.0, 30.0]
}

// The tails of a plot of 15 m by 30 m, with some more convex parts, once it's been turned.
fn tails_with(parts: [List<(F64, F64)>], degrees: u8) -> List<Region> {
  (all, angle) = ([box(0, 0, 15, 30)] + parts, F64(degrees).to_radians())
  find_tails(Region { parts: all.map(part => Polygon(turned(points(part), angle))) })
}

fn box(west: F64, south: F64, east: F64, north: F64) -> List<(F64, F64)> {
  [(west, south), (east, south), (east, north), (west, north)]
}

// From 5 mm down to a fiftieth of a millimetre.
fn hair_width(thinness: u8) -> F64 { 0.005 / (1.0 + F64(thinness % 16).pow(2.0)) }

// Each sticks out of the plot by some length, and is cut into parts in a different way.
fn hairlines(width: F64, length: F64) -> List<List<List<(F64, F64)>>> {
  (middle, end) = (15.0 + length / 2.0, 15.0 + length)
  [
    [box(15, 0, end, width)],
    [box(0, -width, end, 0)],
    [box(15, 0, middle, width), box(middle, 0, end, width)],
    [box(15, 0, end, width), box(15, width, end, 2.0 * width)],
    [box(15, 0, middle, width), box(middle - width, width, middle, length / 2.0)],
    [box(15, 0, middle, 0.01), box(middle, 0, end, width)],
    [[(0, 0), (0, -4.0 * width), (end, 0)]],
  ]
}

test "a hairline is a tail once it's 5 m long, however thin it is and however it's cut up" (
  thinness: u8,
  extra: u8,
  degrees: u8,
) {
  for parts in hairlines(hair_width(thinness), 5.02 + F64(extra) / 10.0) {
    expect tails_with(parts, degrees).size == 1
  }

  for parts in hairlines(hair_width(thinness), 4.95 - F64(extra) / 60.0) {
    expect tails_with(parts, degrees).is_empty()
  }
}

test "a hairline that lies along a side, or in a seam, is no tail" (thinness: u8, degrees: u8) {
  edge = 15.0 + hair_width(thinness)
  expect tails_with([box(15, 0, edge, 30)], degrees).is_empty()
  expect tails_with([box(15, 0, edge, 30), box(edge, 0, 20, 30)], degrees).is_empty()
}

expect tails_of([(0, 0), (300, 0), (300, 1.5), (0, 1.5)]) == [450.0]
expect find_tails(Region {}).is_empty()
