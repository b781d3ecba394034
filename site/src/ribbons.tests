// Plots that would have had a ribbon for a tail.
import ./geometry/point { point }
import ./helpers { rectangle, road }
import ./layout/draft { Draft }
import ./plan/plan { Plan }

fn crossroads() -> Plan {
  rectangle(point(0, 40), [road((0, 40), (150, 40), width: 9), road((70, 0), (70, 100), width: 9)])
}

fn horseshoe() -> Plan {
  rectangle(point(75, 0), [
    road((0, 4.5), (150, 4.5), width: 9),
    road((4.5, 0), (4.5, 100), width: 9),
    road((0, 95.5), (150, 95.5), width: 9),
  ])
}

test "the ribbon between a plot and a crossing road is left over" {
  draft = Draft(crossroads())
  expect draft.parcel_at(point(65, 60)) is none
  expect draft.plots().size >= 22 and draft.account.entries[1].area == 2169
  expect draft.plots().all(plot => plot.parcel.land.area().is_near(450, 0.05))
}

test "no ribbon runs behind the neighbours' plots" {
  draft = Draft(horseshoe())
  expect draft.parcel_at(point(40, 55.8)) is none
  expect draft.plots().size >= 21
}
