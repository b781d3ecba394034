// Plans that are simple enough to work out by hand.
import ../geometry/point { Point, point }
import ../plan/plan { Length, Plan, Road, RoadWidth, Standards, usual_road_width }
import ../rules/costs { Prices }
import ./shapes { points }

// Unless it's told otherwise, it's 9 m wide, as the page's roads are.
pub fn road(from: (F64, F64), to: (F64, F64), width: RoadWidth = usual_road_width) -> Road {
  Road { from: point(from.0, from.1), to: point(to.0, to.1), width }
}

// It's 10 m wide, which keeps the sums round.
pub fn wide_road(from: (F64, F64), to: (F64, F64)) -> Road { road(from, to, width: 10) }

// A field of 100 m by 70 m, with its entrance in the middle of the west side.
pub fn oblong(roads: List<Road>) -> Plan {
  Plan { corners: points([(0, 0), (100, 0), (100, 70), (0, 70)]), entrance: point(0, 35), roads }
}

// It runs from the oblong's entrance straight across, and has six plots of 15 m by 30 m on each
// side.
pub const through_road = wide_road((0, 35), (100, 35))

// A field of 200 m by 40 m, with a 9 m road from its entrance in the west side to its east side.
pub fn strip(road_north: F64) -> Plan {
  Plan {
    corners: points([(0, 0), (200, 0), (200, 40), (0, 40)]),
    entrance: point(0, road_north),
    roads: [road((0, road_north), (200, road_north))],
  }
}

// Two halves that are joined by a neck 1 m wide, with a 9 m road through it.
pub fn necked() -> Plan {
  Plan {
    corners: points([
      (0, 0), (70, 0), (70, 49.5), (80, 49.5), (80, 0), (150, 0),
      (150, 100), (80, 100), (80, 50.5), (70, 50.5), (70, 100), (0, 100),
    ]),
    entrance: point(0, 50),
    roads: [road((0, 50), (150, 50))],
  }
}

// A field of 150 m by 100 m.
pub fn rectangle(entrance: Point, roads: List<Road>) -> Plan {
  Plan { corners: points([(0, 0), (150, 0), (150, 100), (0, 100)]), entrance, roads }
}

// That field, with a 9 m road from its entrance in the west side straight across to its east side.
pub fn high_street(north: F64, others: List<Road> = []) -> Plan {
  rectangle(point(0, north), [road((0, north), (150, north))] + others)
}

// The street through the middle, with 20 members and prices. With no other roads, 22 plots count
// and the total is KSh 9,816,000.
pub fn priced_street(others: List<Road> = []) -> Plan {
  prices = Prices {
    land: 9_000_000,
    road_per_metre: 2800,
    per_culvert: 120_000,
    fees_per_plot: 18_000,
  }

  Plan { ..high_street(50, others: others), members: 20, prices }
}

// The only land is one plot's worth, with 5 m of kerb on one side of the water point and 7 m on the
// other.
pub fn round_the_water_point(min_frontage: Length) -> Plan {
  Plan {
    corners: points([(0, 0), (24, 0), (24, 39), (0, 39)]),
    entrance: point(0, 4.5),
    roads: [road((0, 4.5), (24, 4.5))],
    water_point: point(11, 15),
    standards: Standards { plot_area: 576, min_frontage },
  }
}

// One plot goes right round the water point.
pub fn with_an_island() -> Plan {
  Plan {
    corners: points([(0, 0), (60, 0), (60, 44), (0, 44)]),
    entrance: point(0, 4.5),
    roads: [road((0, 4.5), (60, 4.5))],
    water_point: point(30, 26),
    standards: Standards { plot_area: 1956 },
  }
}

// Four plots of 15 m by 30 m, on a road that runs north-east.
pub fn slanting() -> Plan {
  Plan {
    corners: points([(23.4, 0), (71.4, 36), (48, 67.2), (0, 31.2)]),
    entrance: point(20.7, 3.6),
    roads: [road((20.7, 3.6), (68.7, 39.6))],
  }
}

// It has the most plots that a plan can.
pub fn vast() -> Plan {
  streets = List.filled_by(10, i => {
    north = 40.0 + 80.0 * F64(i)
    road((5, north), (700, north))
  })

  Plan {
    corners: points([(0, 0), (700, 0), (700, 800), (0, 800)]),
    entrance: point(5, 0),
    roads: [road((5, 0), (5, 800))] + streets,
  }
}
