// Places are kept to the centimetre, so kerbs that should be in line seldom quite are. That leaves
// wedges of land a millimetre wide, which mustn't be any plot's tail.
import random
import ./geometry/point { Point, point }
import ./geometry/polygon { Polygon }
import ./geometry/region { Region }
import ./geometry/segment { ring }
import ./layout/draft { Draft }
import ./plan/plan { Plan, Road }
import ./survey/beacons { Beacons }
import ./testing/plans { priced_street, rectangle, road }
import ./testing/tail_tape { taped_tail }

// Road A runs from the entrance to a joint, and Road B on from there.
fn two_roads(entrance_north: F64, joint: (F64, F64), end: (F64, F64)) -> Draft {
  roads = [road((0, entrance_north), joint), road(joint, end)]
  Draft(Plan { ..priced_street(), entrance: point(0, entrance_north), roads })
}

// No two sides that are pegged out run back along each other for more than 5 m.
fn check_no_beacon_is_on_a_tail(draft: Draft) {
  for outline in Beacons(draft).plots {
    sides = outline.rings.flat_map(pegged => ring(pegged.corners.map(it => it.mark.place())))
    for out in sides {
      for back in sides {
        (start, end) = (max(out.along(back.to), 0.0), min(out.along(back.from), out.length()))
        if [start, end].all(at => back.distance_to(out.point_at(at)) < 0.05) {
          expect end - start < 5.05
        }
      }
    }
  }
}

test "land that's beside the road for 4.4 m doesn't count on a hairline in front of the next plot" {
  draft = two_roads(56, (109, 40), each((128.34, 37.16), (131.95, 36.63)))
  expect draft.plots().size == 19
  expect draft.plots().all(plot => not plot.parcel.land.contains(point(134, 58)))
  check_no_beacon_is_on_a_tail(draft)
}

test "a plot that's sound without its hairline still counts" {
  draft = two_roads(46, (115, 45), (115.2, 68.08))
  expect draft.plots().size == 20
  expect draft.plots()[8].parcel.land.contains(point(115, 75))

  // That's 18.58 m beside Road B and 9 m across its end, rounded down.
  expect draft.plots()[8].frontage.length == 27.5
  check_no_beacon_is_on_a_tail(draft)
}

test "nor is there a hairline tail where other roads carry straight on" {
  check_no_beacon_is_on_a_tail(two_roads(43, (78, 10), (108.32, -2.83)))
  check_no_beacon_is_on_a_tail(two_roads(33, (102, 63), (135.46, 72.84)))
}

test "a spike that's too short to be a tail still gives frontage" {
  draft = two_roads(12, (64, 54), (85, 61))
  expect draft.plots().size == 13 and draft.bill.total == 9_511_200
  expect draft.plots()[11].frontage.length == 10
}

// A slanting road that's drawn in four pieces. Most carry straight on, and some turn square.
fn pieced_plan(seed: u32) -> Plan {
  var rng = random.new(seed)
  entrance = point(0, 20.0 + F64(rng.below(60)))
  var joint = point(40.0 + F64(rng.below(40)), 20.0 + F64(rng.below(60)))
  var heading = (joint - entrance).unit(), roads: List<Road> = [Road { from: entrance, to: joint }]
  for _ in 0..3 {
    if rng.below(5) == 0 { heading = heading.turned_left() }
    end = (joint + heading * (10.0 + 25.0 * rng.float())).to_centimetre()
    roads.push(Road { from: joint, to: end })
    joint = end
  }

  rectangle(entrance, roads)
}

// The spots, 10 cm apart, that have under 1 cm of land across them. This goes by areas alone, since
// a hairline may have no outline to tape.
fn hairline_spots(land: Region) -> List<Point> {
  slender = land.parts.filter(part => part.area() < 0.1 * part.bounds.size().length())
  slender.flat_map(part => part.edges()).flat_map(edge => {
    spots = List.filled_by(
      (edge.length() * 10.0).ceil().to_int_clamped(),
      i => edge.point_at(F64(i) / 10.0),
    )
    spots.filter(spot => {
      land.within(Polygon.rectangle(spot, edge.direction(), 0.1, 0.1).fences()).area() < 0.001
    })
  })
}

fn check_no_land_is_a_hairline_tail(land: Region) {
  var waiting = hairline_spots(land)
  while waiting.pop() is some(first) {
    var line: List<Point> = [first]
    while waiting.find_where(next => line.any(spot => spot.distance_to(next) < 0.15)) is some(i) {
      expect line.all(spot => spot.distance_to(waiting[i]) <= 5.0)
      line.push(waiting.swap_remove(i))
    }
  }
}

test "no plot has a tail, however thin, where a road is drawn in pieces" (seed: u32) {
  set_time_limit(120s)
  draft = Draft(pieced_plan(seed))
  check_no_beacon_is_on_a_tail(draft)
  for plot in draft.plots() {
    check_no_land_is_a_hairline_tail(plot.parcel.land)
    expect taped_tail(plot.parcel.land) <= 5.0
  }

  // A tail is left out, and doesn't cost a plot that's sound without it.
  expect draft.rejects().all(reject => not reject.parcel.has_tail and not reject.parcel.is_pinched)
}
