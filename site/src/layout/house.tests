import ../geometry/point { point }
import ../helpers { block, points }

// The usual house is 8 m by 10 m, so with its setback it needs 11 m by 13 m.
fn has_room(land: Region) -> Bool { find_room(land, point(1, 0), Standards {}) is not none }

expect has_room(block(0, 0, 11, 13)) and has_room(block(0, 0, 13, 11))
expect not has_room(block(0, 0, 10.9, 90)) and not has_room(block(0, 0, 12.9, 12.9))

test "a house can stand in one arm of an L, but not across its bend" {
  wide_arm = points([(0, 0), (30, 0), (30, 11), (5, 11), (5, 40), (0, 40)])
  thin_arms = points([(0, 0), (30, 0), (30, 9), (9, 9), (9, 30), (0, 30)])
  house = find_room(Region.inside(wide_arm), point(1, 0), Standards {}) else panic("it fits")
  expect house.area().is_near(80, 1e-6)
  expect house.bounds.low.y.is_near(1.5, 0.01) and house.bounds.high.y.is_near(9.5, 0.01)
  expect not has_room(Region.inside(thin_arms))
}

test "a house is turned to suit land that slants away from the road" {
  expect has_room(Region { parts: [Polygon.rectangle(point(0, 0), point(0.6, 0.8), 30, 11.2)] })
}
