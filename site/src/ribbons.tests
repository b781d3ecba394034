// Plots that would have had a ribbon for a tail.
import random
import ./geometry/point { point }
import ./helpers { points, rectangle, road, taped_tail }
import ./layout/draft { Draft }
import ./plan/plan { Plan }

fn crossroads() -> Plan {
  rectangle(point(0, 40), [road((0, 40), (150, 40), width: 9), road((70, 0), (70, 100), width: 9)])
}

fn horseshoe() -> Plan {
  rectangle(point(75, 0), [
    road((0, 4.5), (150, 4.5), width: 9),
    road((4.5, 0), (4.5, 100), width: 9),
    road((0, 95.5), (150, 95.5), width: 9),
  ])
}

fn check_no_tails(draft: Draft) {
  for plot in draft.plots() { expect taped_tail(plot.parcel.land) <= 5.0 }
}

test "the ribbon between a plot and a crossing road is left over" {
  draft = Draft(crossroads())
  expect draft.parcel_at(point(65, 60)) is none
  expect draft.plots().size >= 22 and draft.account.entries[1].area == 2169
  expect draft.plots().all(plot => plot.parcel.land.area().is_near(450, 0.05))
  check_no_tails(draft)
}

test "no ribbon runs behind the neighbours' plots" {
  draft = Draft(horseshoe())
  expect draft.parcel_at(point(40, 55.8)) is none
  expect draft.plots().size >= 21
  check_no_tails(draft)
}

// Up to four streets, on a field that's a rectangle or nearly so. The first is from the entrance.
fn street_plan(seed: u32, is_square: Bool) -> Plan {
  var rng = random.new(seed)
  (east, north) = (100.0 + F64(rng.below(80)), 70.0 + F64(rng.below(60)))
  leans = List.filled_by(6, _ => if is_square { 0.0 } else { rng.float() * 16.0 - 8.0 })
  entrance = point(0, 10.0 + F64(rng.below(50)))
  var roads = [road((0, entrance.y), (east, entrance.y + leans[2]), width: 9)].list()
  for i in 0..=rng.below(3) {
    across = 5.0 + F64(rng.below(90))
    roads.push(
      if i == 1 {
        road((0, across), (east, across + leans[3 + i]), width: 9)
      } else {
        road((across, 0), (across + leans[3 + i], north), width: 9)
      }
    )
  }

  corners = points([(0, 0), (east, leans[0]), (east, north + leans[1]), (0, north)])
  Plan { corners, entrance, roads }
}

test "no plot has a tail, however the streets are laid" (seed: u32, is_square: Bool) {
  set_time_limit(120s)
  check_no_tails(Draft(street_plan(seed, is_square)))
}
