import ../geometry/point { point }
import ../geometry/segment { segment }
import ../testing/shapes { block, points }

// A road runs along the south of each piece of land.
fn house_on(land: Region) -> Polygon? {
  line = segment(point(-50, -5), point(50, -5))
  find_room(
    land,
    Stretch { road: 0, line, width: 10, surface: block(-50, -10, 50, 0) },
    Standards {},
  )
}

// The usual house is 8 m by 10 m, so with its setback it needs 11 m by 13 m.
fn has_room(land: Region) -> Bool { house_on(land) is not none }

expect has_room(block(0, 0, 11, 13)) and has_room(block(0, 0, 13, 11))
expect not has_room(block(0, 0, 10.9, 90)) and not has_room(block(0, 0, 12.9, 12.9))

test "a house can stand in one arm of an L, but not across its bend" {
  wide_arm = points([(0, 0), (30, 0), (30, 11), (5, 11), (5, 40), (0, 40)])
  thin_arms = points([(0, 0), (30, 0), (30, 9), (9, 9), (9, 30), (0, 30)])
  house = house_on(Region.inside(wide_arm)) else panic("it fits")
  expect house.area().is_near(80, 1e-6)
  expect house.bounds.low.y.is_near(1.5, 0.01) and house.bounds.high.y.is_near(9.5, 0.01)
  expect not has_room(Region.inside(thin_arms))
}

test "a house is turned to suit land that slants away from the road" {
  expect has_room(Region.inside(points([(0, 0), (14, 0), (32, 24), (18, 24)])))
}

test "a house has to be joined to the road by land that's 3 m wide" {
  for (neck, is_wide_enough) in [(3.0, true), (2.9, false)] {
    parts = block(0, 0, 15, 4).parts + block(0, 4, neck, 10).parts + block(0, 10, 15, 30).parts
    expect has_room(Region { parts }) == is_wide_enough
  }
}
