// Generated plans, with fields and roads of every kind.
import math { pi }
import random
import ../editing/grips
import ../geometry/point { Point, point }
import ../plan/field
import ../plan/plan { Metres, Plan, Road, Standards }
import ./shapes { heading_at }

// A star of up to 11 corners. On a coarse grid, roads often meet, overlap or lie along a side.
pub fn odd_plan(seed: u32, is_on_grid: Bool) -> Plan? {
  var rng = random.new(seed)
  step = if is_on_grid { 15.0 } else { 0.01 }
  count = 3 + rng.below(9)
  corners = List.filled_by(count, i => {
    angle = (F64(i) + rng.float() * 0.8) * 2.0 * pi / F64(count)
    rounded(heading_at(angle) * (30.0 + rng.float() * 90.0), step)
  })

  spots =
    List.filled_by(14, _ => rounded(point(rng.float() - 0.5, rng.float() - 0.5) * 200.0, step))
  entrance = (corners[0] + corners[1]) / 2.0
  var roads: List<Road> = [Road { from: entrance, to: spots[0] }]
  for i in 0..rng.below(5) {
    roads.push(Road { from: spots[rng.below(i + 2)], to: spots[4 + i], width: 6 })
  }

  Plan {
    corners: try field.Corners.of(corners),
    entrance,
    roads,
    stream: spots[9..13].list(),
    bank_width: 4,
    water_point: spots[13],
    standards: Standards { plot_area: 300 + rng.below(400) },
  }
}

fn rounded(spot: Point, step: F64) -> Point {
  point((spot.x / step).round(), (spot.y / step).round()) * step
}

// An odd plan whose widths and standards vary too. Some of its roads end within a metre of the
// boundary, and most of those within a few centimetres, on either side of it.
pub fn varied_plan(seed: u32, is_on_grid: Bool) -> Plan? {
  plan = try odd_plan(seed, is_on_grid)
  var rng = random.new(Int(seed) + 1)
  var roads = List<Road>()
  for i, road in plan.roads {
    from = if i == 0 { off_by_a_little(edit rng, road.from) } else { road.from }
    edge = off_by_a_little(edit rng, field.nearest_on_boundary(plan.corners, road.to))
    to = if rng.below(3) == 0 { edge } else { road.to }
    roads.push(Road { from, to, width: metres_between(edit rng, 3, 14) })
  }

  Plan {
    ..plan,
    corners: if rng.below(2) == 0 { plan.corners } else { plan.corners.reversed() },
    roads,
    bank_width: metres_between(edit rng, 1, 10),
    water_point_size: metres_between(edit rng, 1, 30),
    standards: Standards {
      plot_area: plan.standards.plot_area,
      min_frontage: metres_between(edit rng, 4, 16),
      max_depth: metres_between(edit rng, 20, 45),
      house_width: metres_between(edit rng, 4, 10),
      house_depth: metres_between(edit rng, 4, 14),
      setback: metres_between(edit rng, 0, 3),
    },
  }
}

// These two are for a seed that's known to give a field, as one that once found a fault does.
pub fn known_odd_plan(seed: u32) -> Plan {
  odd_plan(seed, false) else panic("seed {seed} gives no field")
}

pub fn known_varied_plan(seed: u32, is_on_grid: Bool = false) -> Plan {
  varied_plan(seed, is_on_grid) else panic("seed {seed} gives no field")
}

fn off_by_a_little(edit rng: random.Rng, spot: Point) -> Point {
  spread = if rng.below(4) == 0 { 2.0 } else { 0.25 }
  (spot + point(rng.float() - 0.5, rng.float() - 0.5) * spread).to_centimetre()
}

fn metres_between(edit rng: random.Rng, least: Int, most: Int) -> Metres {
  Metres.units(10 * least + rng.below(10 * (most - least) + 1))
}

// What a test draws at random, to get a plan of each kind.
pub data Draw { seed: u32, is_on_grid: Bool, drags: [(u8, i8, i8); 4], is_narrow: Bool }

// An odd plan and a varied one, if the seed gives a field, and one that's been dragged about.
pub fn plans_of_each_kind(draw: Draw) -> List<Plan> {
  seeded = [odd_plan(draw.seed, draw.is_on_grid), varied_plan(draw.seed, draw.is_on_grid)]
  seeded.filter_map(plan => plan) + [dragged_plan(draw)]
}

fn dragged_plan(draw: Draw) -> Plan {
  var plan = known_odd_plan(if draw.is_narrow { 3 } else { 1 })
  for (which, east, north) in draw.drags {
    handles = grips.handles(plan, 0.3)
    handle = handles[Int(which) % handles.size]
    var moved = copy plan
    to = handle.spot + point(F64(east), F64(north))
    grips.drag(edit moved, handle.grip, handle.spot, to, 0.3) catch _ { continue }
    plan = moved
  }

  plan
}

// Each of these once broke a rule.
pub fn awkward_plans() -> List<Plan> {
  [
    known_odd_plan(8),       // A slice has scraps to leave out, and has to keep its house inside.
    known_odd_plan(15_925),  // Two roads' edges are all but in line, along a frontage.
    known_odd_plan(2800),    // A sliver along a side mustn't make a tail of a corner.
  ]
}
