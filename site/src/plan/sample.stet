// The made-up field that the page opens with.
import ../geometry/point { point }
import ../rules/costs { Prices }
import ./plan { Plan, Road }

pub fn sample_plan() -> Plan {
  Plan {
    name: "Umoja Savings Cooperative",
    members: 58,
    corners: [
      point(14, 6), point(112, 0), point(232, 22), point(286, 84), point(262, 186),
      point(172, 180), point(128, 160), point(22, 152), point(0, 84),
    ],
    entrance: point(124, 2.2),
    roads: [
      Road { from: point(124, 2.2), to: point(112.4, 118.74) },
      Road { from: point(22, 36.2), to: point(236, 57.6) },
      Road { from: point(16, 109.1), to: point(212, 128.7) },
    ],
    stream: [point(204, 200), point(226, 164), point(238, 126), point(266, 98), point(276, 52)],
    water_point: point(128, 130.85),
    prices: Prices {
      land: 14_500_000,
      road_per_metre: 2800,
      per_culvert: 120_000,
      fees_per_plot: 18_000,
      other: 650_000,
    },
  }
}
