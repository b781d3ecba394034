// Places are kept to the centimetre, so kerbs that should be in line seldom quite are. That leaves
// wedges of land a millimetre wide, which mustn't be any plot's tail.
import ./geometry/point { point }
import ./geometry/segment { ring }
import ./helpers { rectangle, road }
import ./layout/draft { Draft }
import ./survey/beacons { Beacons }

// Road A runs from the entrance to a joint, and Road B on from there.
fn two_roads(entrance_north: F64, joint: (F64, F64), end: (F64, F64)) -> Draft {
  roads = [road((0, entrance_north), joint, width: 9), road(joint, end, width: 9)]
  Draft(rectangle(point(0, entrance_north), roads))
}

// No two sides that are pegged out run back along each other for more than 5 m.
fn check_no_beacon_is_on_a_tail(draft: Draft) {
  for outline in Beacons(draft).plots {
    sides = outline.rings.flat_map(pegged => ring(pegged.corners.map(it => it.mark.place())))
    for out in sides {
      for back in sides {
        (start, end) = (max(out.along(back.to), 0.0), min(out.along(back.from), out.length()))
        if [start, end].all(at => back.distance_to(out.point_at(at)) < 0.05) {
          expect end - start < 5.05
        }
      }
    }
  }
}

test "land that's beside the road for 4.4 m doesn't count on a hairline in front of the next plot" {
  draft = two_roads(56, (109, 40), each((128.34, 37.16), (131.95, 36.63)))
  expect draft.plots().size == 19
  expect draft.plots().all(plot => not plot.parcel.land.contains(point(134, 58)))
  check_no_beacon_is_on_a_tail(draft)
}

test "a plot that's sound without its hairline still counts" {
  draft = two_roads(46, (115, 45), (115.2, 68.08))
  expect draft.plots().size == 20
  expect draft.plots()[8].parcel.land.contains(point(115, 75))

  // That's 18.58 m beside Road B and 9 m across its end, rounded down.
  expect draft.plots()[8].frontage.length == 27.5
  check_no_beacon_is_on_a_tail(draft)
}

test "nor is there a hairline tail where other roads carry straight on" {
  check_no_beacon_is_on_a_tail(two_roads(43, (78, 10), (108.32, -2.83)))
  check_no_beacon_is_on_a_tail(two_roads(33, (102, 63), (135.46, 72.84)))
}
