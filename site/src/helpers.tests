// Plans that are simple enough to work out by hand.
import ./geometry/point { Bounds, Point, point }
import ./geometry/region { Region }
import ./geometry/segment { Segment, segment }
import ./plan/plan { Length, Plan, Road, RoadWidth, Standards }
import ./rules/costs { Prices }

pub fn points(pairs: [(F64, F64)]) -> List<Point> { pairs.map(((x, y)) => point(x, y)) }

pub fn block(west: F64, south: F64, east: F64, north: F64) -> Region {
  Region.inside(points([(west, south), (east, south), (east, north), (west, north)]))
}

pub fn road(from: (F64, F64), to: (F64, F64), width: RoadWidth = 10) -> Road {
  Road { from: point(from.0, from.1), to: point(to.0, to.1), width }
}

// A field of 100 m by 70 m, with its entrance in the middle of the west side.
pub fn oblong(roads: List<Road>) -> Plan {
  Plan { corners: points([(0, 0), (100, 0), (100, 70), (0, 70)]), entrance: point(0, 35), roads }
}

// A field of 200 m by 40 m, with a 9 m road from its entrance in the west side to its east side.
pub fn strip(road_north: F64) -> Plan {
  Plan {
    corners: points([(0, 0), (200, 0), (200, 40), (0, 40)]),
    entrance: point(0, road_north),
    roads: [road((0, road_north), (200, road_north), width: 9)],
  }
}

// Two halves that are joined by a neck 1 m wide, with a 9 m road through it.
pub fn necked() -> Plan {
  Plan {
    corners: points([
      (0, 0), (70, 0), (70, 49.5), (80, 49.5), (80, 0), (150, 0),
      (150, 100), (80, 100), (80, 50.5), (70, 50.5), (70, 100), (0, 100),
    ]),
    entrance: point(0, 50),
    roads: [road((0, 50), (150, 50), width: 9)],
  }
}

// A field of 150 m by 100 m.
pub fn rectangle(entrance: Point, roads: List<Road>) -> Plan {
  Plan { corners: points([(0, 0), (150, 0), (150, 100), (0, 100)]), entrance, roads }
}

// That field, with a 9 m road from its entrance in the west side straight across to its east side.
pub fn high_street(north: F64, others: List<Road> = []) -> Plan {
  rectangle(point(0, north), [road((0, north), (150, north), width: 9)] + others)
}

// The street through the middle, with 20 members and prices. With no other roads, 22 plots count
// and the total is KSh 9,816,000.
pub fn priced_street(others: List<Road> = []) -> Plan {
  prices = Prices {
    land: 9_000_000,
    road_per_metre: 2800,
    per_culvert: 120_000,
    fees_per_plot: 18_000,
  }

  Plan { ..high_street(50, others: others), members: 20, prices }
}

// The only land is one plot's worth, with 5 m of kerb on one side of the water point and 7 m on the
// other.
pub fn round_the_water_point(min_frontage: Length) -> Plan {
  Plan {
    corners: points([(0, 0), (24, 0), (24, 39), (0, 39)]),
    entrance: point(0, 4.5),
    roads: [road((0, 4.5), (24, 4.5), width: 9)],
    water_point: point(11, 15),
    standards: Standards { plot_area: 576, min_frontage },
  }
}

// Whether a round cart 2 m across can get from each place where it can stand to every other. It's
// pushed over a 10 cm grid, and is let off 7 cm a side as it moves, so it's sure to find any track.
pub fn can_get_round(land: Region) -> Bool {
  solid = Region { parts: land.solid_parts() }
  (sides, corners) = (land.sides(), solid.corners())
  is_convex = sides.all(side => corners.all(corner => side.leftward(corner) > -1e-6))
  if is_convex { return true }
  bounds = Bounds.around(corners)
  columns = (bounds.size().x * 10.0).to_int_clamped() + 2
  rows = (bounds.size().y * 10.0).to_int_clamped() + 2
  spots = List.filled_by(
    columns * rows,
    i => bounds.low + point(F64(i % columns), F64(i / columns)) * 0.1,
  )
  var is_seen = List.filled(spots.size, false), yards = 0
  for first, spot in spots {
    if is_seen[first] or not (is_clear(spot, sides, 1) and solid.contains(spot)) { continue }
    yards += 1
    var waiting: List<Int> = [first]
    while waiting.pop() is some(at) {
      if is_seen[at] or not is_clear(spots[at], sides, 0.929) { continue }
      is_seen[at] = true
      waiting.extend([at - 1, at + 1, at - columns, at + columns])
    }
  }

  yards <= 1
}

fn is_clear(spot: Point, sides: [Segment], radius: F64) -> Bool {
  sides.all(side => side.distance_to(spot) >= radius)
}

// The length of the longest part of some land that's under 2 m wide. A tape is laid square to the
// outline every 10 cm, and tapes that all but touch are in the same part.
pub fn taped_tail(land: Region) -> F64 {
  sides = land.sides()
  var tapes = sides.flat_map(side => short_tapes(side, sides)), longest = 0
  while tapes.pop() is some(first) {
    var part: List<Segment> = [first], next = 0
    while next < part.size {
      for i in reverse 0..tapes.size {
        if tapes[i].from.distance_to(part[next].from) > 4.2 { continue }
        if tapes[i].gap_to(part[next]).length() < 0.15 { part.push(tapes.swap_remove(i)) }
      }

      next += 1
    }

    longest = max(longest, part.size)
  }

  // Each part was taped from both its sides.
  F64(longest) / 10.0 / 2.0
}

fn short_tapes(side: Segment, sides: [Segment]) -> List<Segment> {
  inward = side.direction().turned_left()
  facing = sides.filter(other => {
    other.direction().dot(side.direction()) < 0.0 and other.gap_to(side).length() < 2.0
  })

  var tapes = List<Segment>()
  for step in 0..(side.length() * 10.0).floor().to_int_clamped() {
    spot = side.point_at((F64(step) + 0.5) / 10.0)
    tape = segment(spot, spot + inward * 1.999)
    ends = facing.filter_map(other => tape.crossing(other))
    if ends.min_by(end => end.distance_to(spot)) is some(end) { tapes.push(segment(spot, end)) }
  }

  tapes
}

// One plot goes right round the water point.
pub fn with_an_island() -> Plan {
  Plan {
    corners: points([(0, 0), (60, 0), (60, 44), (0, 44)]),
    entrance: point(0, 4.5),
    roads: [road((0, 4.5), (60, 4.5), width: 9)],
    water_point: point(30, 26),
    standards: Standards { plot_area: 1956 },
  }
}

// Four plots of 15 m by 30 m, on a road that runs north-east.
pub fn slanting() -> Plan {
  Plan {
    corners: points([(23.4, 0), (71.4, 36), (48, 67.2), (0, 31.2)]),
    entrance: point(20.7, 3.6),
    roads: [road((20.7, 3.6), (68.7, 39.6), width: 9)],
  }
}

// It has the most plots that a plan can.
pub fn vast() -> Plan {
  streets = List.filled_by(10, i => {
    north = 40.0 + 80.0 * F64(i)
    road((5, north), (700, north), width: 9)
  })

  Plan {
    corners: points([(0, 0), (700, 0), (700, 800), (0, 800)]),
    entrance: point(5, 0),
    roads: [road((5, 0), (5, 800), width: 9)] + streets,
  }
}
