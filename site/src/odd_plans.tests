// Generated plans, with fields and roads of every kind.
import math { pi }
import random
import ./geometry/point { Point, point }
import ./plan/field
import ./plan/plan { Plan, Road, Standards }

// A star of up to 11 corners. On a coarse grid, roads often meet, overlap or lie along a side.
pub fn odd_plan(seed: u32, is_on_grid: Bool) -> Plan? {
  var rng = random.new(seed)
  step = if is_on_grid { 15.0 } else { 0.01 }
  count = 3 + rng.below(9)
  corners = List.filled_by(count, i => {
    angle = (F64(i) + rng.float() * 0.8) * 2.0 * pi / F64(count)
    rounded(point(angle.cos(), angle.sin()) * (30.0 + rng.float() * 90.0), step)
  })

  spots =
    List.filled_by(14, _ => rounded(point(rng.float() - 0.5, rng.float() - 0.5) * 200.0, step))
  entrance = (corners[0] + corners[1]) / 2.0
  var roads: List<Road> = [Road { from: entrance, to: spots[0] }]
  for i in 0..rng.below(5) {
    roads.push(Road { from: spots[rng.below(i + 2)], to: spots[4 + i], width: 6 })
  }

  Plan {
    corners: try field.Corners.of(corners),
    entrance,
    roads,
    stream: spots[9..13].list(),
    bank_width: 4,
    water_point: spots[13],
    standards: Standards { plot_area: 300 + rng.below(400) },
  }
}

fn rounded(spot: Point, step: F64) -> Point {
  point((spot.x / step).round(), (spot.y / step).round()) * step
}
