// Plans that are simple enough to work out by hand.
import ./geometry/point { Point, point }
import ./geometry/region { Region }
import ./plan/plan { Plan, Road, RoadWidth }

pub fn points(pairs: [(F64, F64)]) -> List<Point> { pairs.map(((x, y)) => point(x, y)) }

pub fn block(west: F64, south: F64, east: F64, north: F64) -> Region {
  Region.inside(points([(west, south), (east, south), (east, north), (west, north)]))
}

pub fn road(from: (F64, F64), to: (F64, F64), width: RoadWidth = 10) -> Road {
  Road { from: point(from.0, from.1), to: point(to.0, to.1), width }
}

// A field of 100 m by 70 m, with its entrance in the middle of the west side.
pub fn oblong(roads: List<Road>) -> Plan {
  Plan { corners: points([(0, 0), (100, 0), (100, 70), (0, 70)]), entrance: point(0, 35), roads }
}

// A field of 200 m by 40 m, with a 9 m road from its entrance in the west side to its east side.
pub fn strip(road_north: F64) -> Plan {
  Plan {
    corners: points([(0, 0), (200, 0), (200, 40), (0, 40)]),
    entrance: point(0, road_north),
    roads: [road((0, road_north), (200, road_north), width: 9)],
  }
}

// Two halves that are joined by a neck 1 m wide, with a 9 m road through it.
pub fn necked() -> Plan {
  Plan {
    corners: points([
      (0, 0), (70, 0), (70, 49.5), (80, 49.5), (80, 0), (150, 0),
      (150, 100), (80, 100), (80, 50.5), (70, 50.5), (70, 100), (0, 100),
    ]),
    entrance: point(0, 50),
    roads: [road((0, 50), (150, 50), width: 9)],
  }
}

// A field of 150 m by 100 m.
pub fn rectangle(entrance: Point, roads: List<Road>) -> Plan {
  Plan { corners: points([(0, 0), (150, 0), (150, 100), (0, 100)]), entrance, roads }
}
