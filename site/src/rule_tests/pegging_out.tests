// Pegging out each plot from its listed beacons, on generated plans.
import random
import ../geometry/point { Bounds, Point, point }
import ../geometry/polygon { signed_area }
import ../geometry/region { Region, encloses }
import ../geometry/segment { Segment, ring }
import ../layout/draft { Draft }
import ../plan/plan { Metres, Plan, Road, Standards }
import ../survey/beacons { Beacons, Outline, Ring }
import ../testing/generated_plans { known_odd_plan, odd_plan, varied_plan }

fn places(pegged: Ring) -> List<Point> { pegged.corners.map(beacon => beacon.mark.place()) }

fn steps_along(line: Segment) -> List<Point> {
  List.filled_by(11, step => line.point_at(line.length() * F64(step) / 10.0))
}

fn is_beside(spot: Point, lines: [Segment]) -> Bool {
  lines.any(line => line.distance_to(spot) <= 0.05)
}

// A crack that's under 2 mm wide has land on both sides of it.
fn is_crack(land: Region, side: Segment) -> Bool {
  across = side.direction().turned_left() * 0.002
  land.contains(side.middle() + across) and land.contains(side.middle() - across)
}

fn check_outline(outline: Outline, land: Region) {
  strings = outline.rings.flat_map(pegged => ring(places(pegged)))
  sides = land.sides()
  expect strings.flat_map(steps_along).all(spot => is_beside(spot, sides))
  for side in sides {
    expect steps_along(side).all(spot => is_beside(spot, strings)) or is_crack(land, side)
  }

  // These go by the land itself, and know nothing of its outline.
  area = outline.rings.sum(pegged => {
    signed_area(places(pegged)) * if pegged.is_left_out { 1.0 } else { -1.0 }
  })

  expect area.is_near(land.area(), 0.02 * strings.sum(string => string.length()) + 0.01)
  for spot in land.solid_parts().flat_map(part => part.corners + [part.middle()]) {
    expect outline.rings.count(pegged => encloses(places(pegged), spot)) % 2 == 1
      or is_beside(spot, strings)
  }

  for pegged in outline.rings {
    corners = places(pegged)
    expect corners.all(corner => (corners[0].y, corners[0].x) <= (corner.y, corner.x))
    expect ring(corners).all(side => side.length() > 0.0199)
  }
}

fn check_names(beacons: Beacons, plan: Plan) {
  for i, corner in plan.corners {
    expect beacons.all[i].name == "C{i + 1}" and beacons.all[i].is_field_corner
    expect beacons.all[i].mark.place().distance_to(corner) < 1e-6
  }

  var met = beacons.all[..plan.corners.size].list()
  for outline in beacons.plots + [beacons.water_point] {
    for beacon in outline.rings.flat_map(pegged => pegged.corners) {
      if met.has(beacon) { continue }
      expect beacon.name == "B{met.size - plan.corners.size + 1}" and not beacon.is_field_corner
      expect met.all(other => other.mark.place().distance_to(beacon.mark.place()) > 0.0199)
      met.push(beacon)
    }
  }

  expect beacons.all == met
}

// The water point may be left with a piece so small that its corners would all share one beacon.
fn without_specks(land: Region) -> Region {
  pieces = land.patches().filter(piece => Bounds.around(piece.corners()).size().length() > 0.02)
  Region { parts: pieces.flat_map(piece => piece.parts) }
}

fn check_beacons(plan: Plan) {
  draft = Draft(plan)
  beacons = Beacons(draft)
  check_names(beacons, plan)
  check_outline(beacons.water_point, without_specks(draft.layout.ground.land_of(:water_point)))
  for i, plot in draft.plots() {
    check_outline(beacons.plots[i], plot.parcel.land)
    expect beacons.plots[i].rings.count(pegged => not pegged.is_left_out) == 1
  }
}

test "any plot can be pegged out" (seed: u32, is_on_grid: Bool) {
  set_time_limit(120s)
  check_beacons(odd_plan(seed, is_on_grid) else return)
}

test "any plot can be pegged out, whatever the standards" (seed: u32, is_on_grid: Bool) {
  set_time_limit(120s)
  check_beacons(varied_plan(seed, is_on_grid) else return)
}

// Everything is a few centimetres out of true, so corners all but meet and sides all but run on.
fn ragged_plan(seed: u32) -> Plan {
  var rng = random.new(seed)
  south = List.filled_by(16, i => nudged(edit rng, 10.0 * F64(i), 0))
  north = List.filled_by(16, i => nudged(edit rng, 150.0 - 10.0 * F64(i), 120))
  lines = [((0.0, 30.0), (150.0, 30.0)), ((0.0, 90.0), (150.0, 90.0)), ((75.0, 30.0), (75.0, 90.0))]
  roads = lines.map(((from, to)) => Road {
    from: nudged(edit rng, from.0, from.1),
    to: nudged(edit rng, to.0, to.1),
  })

  Plan {
    corners: south + north,
    entrance: point(0, 30),
    roads,
    water_point: nudged(edit rng, 6.0 * F64(rng.below(26)), 6.0 * F64(rng.below(21))),
    standards: Standards { max_depth: Metres.units(254 + rng.below(3)) },
  }
}

fn nudged(edit rng: random.Rng, east: F64, north: F64) -> Point {
  spread = 1 + rng.below(4)
  (east_cm, north_cm) = (rng.below(2 * spread + 1) - spread, rng.below(2 * spread + 1) - spread)
  (point(east, north) + point(F64(east_cm), F64(north_cm)) / 100.0).to_centimetre()
}

test "any plot can be pegged out, where nothing is quite true" (seed: u32) {
  set_time_limit(120s)
  check_beacons(ragged_plan(seed))
}

test "a seam inside a plot gets no beacons" {
  beacons = Beacons(Draft(ragged_plan(each(40, 143, 185, 251, 490576170))))
  for outline in beacons.plots {
    [pegged] = outline.rings else panic("a seam has a ring of its own")
    expect pegged.corners.all(beacon => pegged.corners.count(other => other == beacon) == 1)
  }
}

test "a plot beside a sliver that's under a millimetre wide can be pegged out" {
  check_beacons(ragged_plan(each(13355, 2167317878)))
}

test "a speck of the water point gets no beacon" {
  plan = known_odd_plan(7677)
  check_beacons(plan)
  expect Beacons(Draft(plan)).water_point.rings.is_empty()
}
