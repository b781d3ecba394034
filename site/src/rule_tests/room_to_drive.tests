// A way in has room to drive along, wherever one thing meets another: at the entrance, between two
// roads, and from a road to a house or the water point.
import math { pi }
import random
import ../geometry/band { band }
import ../geometry/point { Bounds, Point, point }
import ../geometry/polygon { HalfPlane }
import ../geometry/region { Region, encloses }
import ../geometry/segment { Segment, ring }
import ../layout/advice { warnings }
import ../layout/draft { Draft }
import ../layout/layout { Layout, lay_out }
import ../plan/field
import ../plan/plan { Metres, Plan, Road, Standards, to_float }
import ../testing/generated_plans { known_varied_plan, varied_plan }
import ../testing/plans { oblong, rectangle, road, through_road, wide_road }
import ../testing/readings { reached_in }
import ../testing/shapes { heading_at, points }

// The first road is 10 m wide, and runs from the entrance to (60, 35).
fn beyond_the_first(roads: List<Road>) -> Plan {
  rectangle(point(0, 35), [wide_road((0, 35), (60, 35))] + roads)
}

test "two roads that touch at a single point aren't joined" {
  plan = beyond_the_first([wide_road((60, 40), (110, 90))])
  expect reached_in(plan) == [true, false]
  expect warnings(Draft(plan))[0] == "Road B isn't connected to the entrance."
}

test "a lane that ends on the kerb is joined if it's square, but not if half its end is off" {
  expect reached_in(beyond_the_first([road((20, 40), (20, 90), width: 3)])) == [true, true]
  expect reached_in(beyond_the_first([road((20, 40), (40, 90), width: 3)])) == [true, false]
}

// Two roads meet on the south side, each at 45° to it. That leaves 0.71 of their width between
// them.
test "3 m is enough where two roads meet on the boundary" {
  for (width, is_joined) in [(90, true), (43, true), (40, false)] {
    roads = [((0.0, 50.0), (25.0, 50.0)), ((25, 50), (75, 0)), ((75, 0), (125, 50))].map(
      ((from, to)) => road(from, to, width: Metres.units(width))
    )
    expect reached_in(rectangle(point(0, 50), roads)) == [true, true, is_joined]
  }
}

test "a road that's a metre long is no link from one side to the other" {
  link = road((70, 34.5), (70, 35.5), width: 30)
  expect reached_in(beyond_the_first([link, wide_road((80, 35), (150, 35))]))
    == [true, false, false]
}

test "an entrance that just the corner of a road touches isn't connected" {
  expect reached_in(rectangle(point(23.54, 0), [wide_road((20, 3.5), (110, 93.5))])) == [false]
}

test "an entrance at an inner corner that just touches a kerb isn't connected" {
  corners = points([(0, 0), (40, 0), (50, 30), (60, 0), (100, 0), (100, 70), (0, 70)])
  plan = Plan { corners, entrance: point(50, 30), roads: [through_road] }
  expect reached_in(plan) == [false]
}

test "a water point that has 20 cm of a road has no way in" {
  plan = Plan { ..oblong([wide_road((0, 35), (50, 35))]), water_point: point(55.8, 46) }
  expect warnings(Draft(plan))
    .has("The water point has no way in. Move it beside a connected road.")
}

// A vehicle is driven over the land that was given out, a pace at a time. This shares none of the
// page's own measuring: it knows nothing of joins, patches or sides.
const pace = 0.25

// The vehicle is round. It leaves two paces to spare in a gap of 2.9 m, so it's sure to find a
// track.
const vehicle_radius = 1.2

data Slab { bounds: Bounds, fences: List<HalfPlane> }

fn slabs_of(land: Region) -> List<Slab> {
  land.parts.map(part => Slab { bounds: part.bounds, fences: part.fences() })
}

fn is_on(slabs: [Slab], spot: Point) -> Bool {
  slabs.any(slab => {
    slab.bounds.is_within(0.01, Bounds { low: spot, high: spot })
      and slab.fences.all(fence => fence.excess(spot) < 0.01)
  })
}

fn heading(turns: F64) -> Point { heading_at(2.0 * pi * turns) }

const wheels = List.filled_by(12, i => heading(F64(i) / 12.0) * vehicle_radius)

// Whether the vehicle can get from a spot to within two paces of a line. It heads straight there
// while it can.
fn can_drive(land: Region, start: Point, goal: Segment) -> Bool {
  slabs = slabs_of(land)
  var waiting = Heap.of([(0.0, 0, 0)].list(), (a, b) => a.0 < b.0), seen = Set<(Int, Int)>()
  while waiting.pop((a, b) => a.0 < b.0) is some((_, east, north)) {
    spot = start + point(F64(east), F64(north)) * pace
    if not wheels.all(wheel => is_on(slabs, spot + wheel)) { continue }
    if goal.distance_to(spot) < 2.0 * pace { return true }
    for i in 0..9 {
      next = (east + i % 3 - 1, north + i / 3 - 1)
      if seen.has(next) { continue }
      seen.add(next)
      left = goal.distance_to(start + point(F64(next.0), F64(next.1)) * pace)
      waiting.push((left, next.0, next.1), (a, b) => a.0 < b.0)
    }
  }

  false
}

// The metres of boundary that are paved, within 5 m of the entrance.
fn paved_at_entrance(plan: Plan, layout: Layout) -> F64 {
  (slabs, gate) = (slabs_of(layout.ground.land_of(:road)), plan.gate())
  ring(plan.corners).sum(side => {
    spots = List.filled_by(101, i => side.point_at(side.along(gate) + F64(i - 50) / 10.0))
    inward = -field.outward(plan.corners, side) * 0.05
    0.1 * F64(spots.count(it => side.distance_to(it) < 1e-6 and is_on(slabs, it + inward)))
  })
}

// The first road has to be one that the vehicle can stand in the middle of.
fn check_ways_in(plan: Plan) {
  layout = lay_out(plan)
  (site, roads) = (layout.site, layout.ground.land_of(:road))
  for index, stretch in site.stretches {
    route = site.network.routes[index] else continue
    first = site.stretches[route[0]].line
    expect paved_at_entrance(plan, layout) > 2.0 * vehicle_radius
    if route.size > 1 and first.length() > 10.0 {
      expect can_drive(roads, first.middle(), stretch.line)
    }
  }
}

fn any_width(edit rng: random.Rng) -> Metres {
  Metres.units([30, 30, 35, 60, 90, 140, 300][rng.below(7)])
}

// A road of any length that starts on another's edge, or just inside it, and often at a corner.
fn branch(edit rng: random.Rng, trunk: Road) -> Road {
  edge = band(trunk.centre_line(), to_float(trunk.width)).edges()[rng.below(3)]
  corner = if edge.from.distance_to(trunk.to) < edge.to.distance_to(trunk.to) {
    edge
  } else {
    edge.reversed()
  }

  spot = corner.point_at(min([0.0, 0.3, 1.5, 9.0][rng.below(4)] * rng.float(), edge.length()))
  from = spot + (trunk.to - spot).unit() * ([0.0, 0.1, 1.0][rng.below(3)] * rng.float())
  length = [1.1, 2.0, 5.0, 25.0, 25.0][rng.below(5)]
  Road { from, to: from + heading(rng.float()) * length, width: any_width(edit rng) }
}

// No plots are cut, since it's only the roads that matter here.
fn open_plan(roads: List<Road>) -> Plan {
  Plan { ..rectangle(point(0, 50), roads), standards: Standards { plot_area: 50_000 } }
}

test "a vehicle can drive to each road that's called connected, however loosely they meet" (
  seed: u32,
) {
  set_time_limit(120s)
  var rng = random.new(seed)
  first = road((0, 50), (45, 50), width: any_width(edit rng))
  second = branch(edit rng, first)
  check_ways_in(open_plan([first, second, branch(edit rng, second)]))
}

test "a vehicle can drive to each road that's called connected, in any field" (
  seed: u32,
  is_on_grid: Bool,
) {
  set_time_limit(120s)
  check_ways_in(varied_plan(seed, is_on_grid) else return)
}

// Just short of the end, the outside of the bend isn't paved, which leaves half the roads' width.
test "a road that starts on another's centre line is joined, at any angle and width" (seed: u32) {
  var rng = random.new(seed)
  from = point([30.0, 44.9, 45.0][rng.below(3)], 50)
  least: Metres = if from.x == 44.9 { 6 } else { 3 }
  to = (from + heading(rng.float()) * 24.0).to_centimetre()
  plan = open_plan([
    road((0, 50), (45, 50), width: max(any_width(edit rng), least)),
    Road { from, to, width: max(any_width(edit rng), least) },
  ])

  expect lay_out(plan).site.network.reaches(1)
}

test "a vehicle can get in at an entrance that's called connected" (seed: u32) {
  var rng = random.new(seed)
  (ahead, width) = (heading(rng.float() / 4.0), any_width(edit rng))
  corner = point(40, -0.1 * rng.float())
  from = corner + ahead.turned_left() * (to_float(width) / 2.0)
  check_ways_in(Plan {
    ..open_plan([Road { from, to: from + ahead * 60.0, width }]),
    entrance: corner,
  })
}

test "the water point has a way in if a vehicle can get to it, or if it's all beside the road" (
  seed: u32,
) {
  var rng = random.new(seed)
  size = 1 + rng.below(20)
  beside_road = min(0.1 + 4.0 * rng.float(), F64(size))
  plan = Plan {
    ..oblong([wide_road((0, 35), (50, 35))]),
    water_point: point(50.0 - beside_road + F64(size) / 2.0, 40.0 + F64(size) / 2.0),
    water_point_size: Metres.units(10 * size),
  }

  is_warned = warnings(Draft(plan)).any(it => it.starts_with("The water point has no way in"))
  expect is_warned == (beside_road < F64(min(size, 3)) - 0.001)
}

// All of a centre line that's paid for is road, and there's no way across the neighbour's land.
test "a road is on the ground on both sides of a slit, and doesn't lead across it" (seed: u32) {
  set_time_limit(120s)
  var rng = random.new(seed)
  (west, mouth) = (30.0 + 90.0 * rng.float(), 0.101 + 0.3 * rng.float())
  tip = point(west + [0.0, mouth, mouth * rng.float()][rng.below(3)], 2.0 + 28.0 * rng.float())
  corners = points([(0, 0), (150, 0), (150, 100), (west + mouth, 100)])
    + [tip]
    + points([(west, 100), (0, 100)])
  north = [50.0, 50.0, 45.0 + 10.0 * rng.float()][rng.below(3)]
  through = road((0, 50), (150, north), width: any_width(edit rng))
  layout = lay_out(Plan { ..open_plan([through, wide_road((140, 20), (140, 80))]), corners })
  slabs = slabs_of(layout.ground.land_of(:road))
  for metres in 1..150 {
    spot = through.centre_line().point_at(F64(metres))
    expect is_on(slabs, spot) or not encloses(corners, spot)
  }

  expect layout.site.network.reaches(0)
  expect layout.site.network.routes[1..].all(route => route is none)
}

// The vehicle starts where the house would stand, and the smallest house is 4 m square.
fn check_drives(plan: Plan) {
  layout = lay_out(plan)
  for plot in layout.allotment.plots {
    house = plot.parcel.house else panic("a plot has room for a house")
    street = layout.site.stretches[plot.frontage.stretch]
    land = Region { parts: plot.parcel.land.parts + street.surface.parts }
    kerbs = street.surface.sides().sorted_by(kerb => kerb.distance_to(house.middle()))
    expect kerbs.any(kerb => can_drive(land, house.middle(), kerb))
  }
}

test "a vehicle can drive from each house to the kerb of its road" (seed: u32, is_on_grid: Bool) {
  set_time_limit(120s)
  check_drives(varied_plan(seed, is_on_grid) else return)
}

test "a plot that fronts the tip of a road, where the boundary cuts it off, has a drive to it" {
  check_drives(known_varied_plan(2_191_411_231))
}
