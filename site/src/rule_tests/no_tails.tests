// No plot that counts has a tail. A ribbon that would have been one is left out.
import random
import ../geometry/point { Bounds, Point, point }
import ../geometry/polygon { Polygon }
import ../geometry/region { Region }
import ../geometry/segment { ring }
import ../layout/draft { Draft }
import ../plan/plan { Plan, Road }
import ../rules/allotment { Plot }
import ../survey/beacons { Beacons }
import ../testing/generated_plans { Draw, awkward_plans, plans_of_each_kind }
import ../testing/plans { priced_street, rectangle, road }
import ../testing/readings { area_used, housed_parcels }
import ../testing/shapes { edges_of, points }
import ../testing/tail_tape { taped_tail }

fn crossroads() -> Plan {
  rectangle(point(0, 40), [road((0, 40), (150, 40)), road((70, 0), (70, 100))])
}

fn horseshoe() -> Plan {
  rectangle(point(75, 0), [
    road((0, 4.5), (150, 4.5)),
    road((4.5, 0), (4.5, 100)),
    road((0, 95.5), (150, 95.5)),
  ])
}

fn check_no_tails(draft: Draft) {
  for plot in draft.plots() {
    expect taped_tail(plot.parcel.land) <= 5.0 and plot.parcel.land.patches().size == 1
  }
}

// A plot's edges, and how many sides it has.
fn shape_of(plot: Plot) -> Text {
  "{edges_of(plot.parcel.land.corners())}, {plot.parcel.land.sides().size} sides"
}

test "the ribbon between a plot and a crossing road is left over" {
  draft = Draft(crossroads())
  expect draft.parcel_at(point(65, 60)) is none
  expect draft.plots().size >= 22 and area_used(draft, :roads) == 2169
  expect shape_of(draft.plots()[20]) == "30.5 79.5 65.5 92.4, 4 sides"
  expect draft.plots().all(plot => plot.parcel.land.area().is_near(450, 0.05))
  check_no_tails(draft)
}

test "no ribbon runs behind the neighbours' plots" {
  draft = Draft(horseshoe())
  expect draft.parcel_at(point(40, 55.8)) is none
  expect draft.plots().size >= 21
  expect shape_of(draft.plots()[10]) == "9 54.8 21.4 91, 4 sides"
  check_no_tails(draft)
}

// One row of plots, north of a road along the field's south side. `back` goes from west to east.
fn row_with_back(back: [(F64, F64)]) -> Draft {
  east = back[back.size - 1].0
  Draft(Plan {
    corners: points([(0, -9), (east, -9)]) + points(back).reversed(),
    entrance: point(0, -4.5),
    roads: [road((0, -4.5), (east, -4.5))],
  })
}

fn shapes_in(back: [(F64, F64)]) -> List<Text> {
  draft = row_with_back(back)
  expect draft.rejects().is_empty()
  draft.plots().map(shape_of)
}

test "the next plot takes a ribbon that lies against it" {
  expect shapes_in([(0, 20), (21.5, 20), (21.5, 35), (40, 35)])
    == ["0 0 22.5 20, 4 sides", "21.5 0 34.9 35, 6 sides"]
}

test "a plot keeps an arm that's wide enough" {
  expect shapes_in([(0, 2), (15, 2), (15, 35), (30, 35)]) == ["0 0 27 35, 6 sides"]
  expect shapes_in([(0, 1.9), (15, 1.9), (15, 35), (30, 35)]) == ["15 0 27.9 35, 4 sides"]
}

// That's at 15 m measured square to the road, and at 14.9 m measured square to the back.
test "a taper is cut off where it's 2 m wide" {
  expect shapes_in([(0, 0.5), (30, 3.5), (30, 35), (45, 35)]) == ["14.9 0 41.7 35, 7 sides"]
}

test "a plot doesn't reach over a thin strip for more land" {
  expect shapes_in([(0, 20), (5, 20), (5, 1), (12, 1), (12, 35), (26, 35)])
    == ["12 0 24.9 35, 4 sides"]
}

test "there's no plot where only a ribbon would make up its area, or its frontage" {
  expect shapes_in([(0, 1.5), (30, 1.5), (30, 35), (42, 35)]) == []
  flared = row_with_back([(0, 1), (20, 1), (20, 9), (8, 9), (8, 35), (28, 35)])
  expect flared.plots().is_empty()
}

// A step back leaves its ribbon to the next plot. A step forward can waste one, of under 2 m by 10
// m.
test "no plot is lost to a step in the back of a row" (step: u8, length: u8, is_deeper: Bool) {
  (at, east) = (20.0 + F64(step) / 7.0, 60.0 + F64(length) / 7.0)
  (before, after) = if is_deeper { (25.0, 35.0) } else { (35.0, 25.0) }
  draft = row_with_back([(0, before), (at, before), (at, after), (east, after)])
  usable = before * at + after * (east - at) - (if is_deeper { 0.01 } else { 20.0 })
  expect F64(draft.plots().size) >= (usable / 450.0).floor()
  ends = draft.plots().map(plot => Bounds.around(plot.parcel.land.corners()).high.x)
  expect ends == ends.sorted()
  check_no_tails(draft)
}

// Up to four streets, on a field that's a rectangle or nearly so. The first is from the entrance.
fn street_plan(seed: u32, is_square: Bool) -> Plan {
  var rng = random.new(seed)
  (east, north) = (100.0 + F64(rng.below(80)), 70.0 + F64(rng.below(60)))
  leans = List.filled_by(6, _ => if is_square { 0.0 } else { rng.float() * 16.0 - 8.0 })
  entrance = point(0, 10.0 + F64(rng.below(50)))
  var roads = [road((0, entrance.y), (east, entrance.y + leans[2]))].list()
  for i in 0..=rng.below(3) {
    across = 5.0 + F64(rng.below(90))
    roads.push(
      if i == 1 {
        road((0, across), (east, across + leans[3 + i]))
      } else {
        road((across, 0), (across + leans[3 + i], north))
      }
    )
  }

  corners = points([(0, 0), (east, leans[0]), (east, north + leans[1]), (0, north)])
  Plan { corners, entrance, roads }
}

test "no plot has a tail, however the streets are laid" (seed: u32, is_square: Bool) {
  set_time_limit(120s)
  check_no_tails(Draft(street_plan(seed, is_square)))
}

test "no crumb of a ribbon stays in the plot that it was cut from" {
  check_no_tails(Draft(street_plan(each(11_535, 21_278, 25_762), false)))
}

// Places are kept to the centimetre, so kerbs that should be in line seldom quite are. That leaves
// wedges of land a millimetre wide, which mustn't be any plot's tail.

// Road A runs from the entrance to a joint, and Road B on from there.
fn two_roads(entrance_north: F64, joint: (F64, F64), end: (F64, F64)) -> Draft {
  roads = [road((0, entrance_north), joint), road(joint, end)]
  Draft(Plan { ..priced_street(), entrance: point(0, entrance_north), roads })
}

// No two sides that are pegged out run back along each other for more than 5 m.
fn check_no_beacon_is_on_a_tail(draft: Draft) {
  for outline in Beacons(draft).plots {
    sides = outline.rings.flat_map(pegged => ring(pegged.corners.map(it => it.mark.place())))
    for out in sides {
      for back in sides {
        (start, end) = (max(out.along(back.to), 0.0), min(out.along(back.from), out.length()))
        if [start, end].all(at => back.distance_to(out.point_at(at)) < 0.05) {
          expect end - start < 5.05
        }
      }
    }
  }
}

test "land that's beside the road for 4.4 m doesn't count on a hairline in front of the next plot" {
  draft = two_roads(56, (109, 40), each((128.34, 37.16), (131.95, 36.63)))
  expect draft.plots().size == 19
  expect draft.plots().all(plot => not plot.parcel.land.contains(point(134, 58)))
  check_no_beacon_is_on_a_tail(draft)
}

test "a plot that's sound without its hairline still counts" {
  draft = two_roads(46, (115, 45), (115.2, 68.08))
  expect draft.plots().size == 20
  expect draft.plots()[8].parcel.land.contains(point(115, 75))

  // That's 18.58 m beside Road B and 9 m across its end, rounded down.
  expect draft.plots()[8].frontage.length == 27.5
  check_no_beacon_is_on_a_tail(draft)
}

test "nor is there a hairline tail where other roads carry straight on" {
  check_no_beacon_is_on_a_tail(two_roads(43, (78, 10), (108.32, -2.83)))
  check_no_beacon_is_on_a_tail(two_roads(33, (102, 63), (135.46, 72.84)))
}

test "a spike that's too short to be a tail still gives frontage" {
  draft = two_roads(12, (64, 54), (85, 61))
  expect draft.plots().size == 13 and draft.bill.total == 9_511_200
  expect draft.plots()[11].frontage.length == 10
}

// A slanting road that's drawn in four pieces. Most carry straight on, and some turn square.
fn pieced_plan(seed: u32) -> Plan {
  var rng = random.new(seed)
  entrance = point(0, 20.0 + F64(rng.below(60)))
  var joint = point(40.0 + F64(rng.below(40)), 20.0 + F64(rng.below(60)))
  var heading = (joint - entrance).unit(), roads: List<Road> = [Road { from: entrance, to: joint }]
  for _ in 0..3 {
    if rng.below(5) == 0 { heading = heading.turned_left() }
    end = (joint + heading * (10.0 + 25.0 * rng.float())).to_centimetre()
    roads.push(Road { from: joint, to: end })
    joint = end
  }

  rectangle(entrance, roads)
}

// The spots, 10 cm apart, that have under 1 cm of land across them. This goes by areas alone, since
// a hairline may have no outline to tape.
fn hairline_spots(land: Region) -> List<Point> {
  slender = land.parts.filter(part => part.area() < 0.1 * part.bounds.size().length())
  slender.flat_map(part => part.edges()).flat_map(edge => {
    spots = List.filled_by(
      (edge.length() * 10.0).ceil().to_int_clamped(),
      i => edge.point_at(F64(i) / 10.0),
    )
    spots.filter(spot => {
      land.within(Polygon.rectangle(spot, edge.direction(), 0.1, 0.1).fences()).area() < 0.001
    })
  })
}

fn check_no_land_is_a_hairline_tail(land: Region) {
  var waiting = hairline_spots(land)
  while waiting.pop() is some(first) {
    var line: List<Point> = [first]
    while waiting.find_where(next => line.any(spot => spot.distance_to(next) < 0.15)) is some(i) {
      expect line.all(spot => spot.distance_to(waiting[i]) <= 5.0)
      line.push(waiting.swap_remove(i))
    }
  }
}

test "no plot has a tail, however thin, where a road is drawn in pieces" (seed: u32) {
  set_time_limit(120s)
  draft = Draft(pieced_plan(seed))
  check_no_beacon_is_on_a_tail(draft)
  for plot in draft.plots() {
    check_no_land_is_a_hairline_tail(plot.parcel.land)
    expect taped_tail(plot.parcel.land) <= 5.0
  }

  // A tail is left out, and doesn't cost a plot that's sound without it.
  expect draft.rejects().all(reject => not reject.parcel.has_tail and not reject.parcel.is_pinched)
}

// The slicer leaves a tail out, so not even a failed plot has one.
fn check_no_parcel_has_a_tail(draft: Draft) {
  expect draft.rejects().all(reject => not reject.parcel.has_tail)
  for parcel in housed_parcels(draft) { expect taped_tail(parcel.land) <= 5.0 }
}

test "no plot has a tail, in any field, by any standards and after any drags" (draw: Draw) {
  set_time_limit(120s)
  for plan in plans_of_each_kind(draw) { check_no_parcel_has_a_tail(Draft(plan)) }
}

test "no plot has a tail, in the awkward plans" {
  for plan in awkward_plans() { check_no_parcel_has_a_tail(Draft(plan)) }
}
