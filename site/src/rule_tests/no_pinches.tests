// Every plot that counts is one piece, with no gap in it that a cart can't get through.
import math { pi }
import random
import ../geometry/point { point }
import ../layout/draft { Draft }
import ../plan/plan { Plan, Road }
import ../testing/cart { can_get_round }
import ../testing/generated_plans { Draw, awkward_plans, plans_of_each_kind }
import ../testing/plans { high_street, road }
import ../testing/readings { housed_parcels }
import ../testing/shapes { heading_at, points }

fn check_none_is_pinched(draft: Draft) {
  for plot in draft.plots() {
    expect can_get_round(plot.parcel.land) and plot.parcel.land.patches().size == 1
  }
}

test "no plot is pinched round the end of a slanting road" {
  draft = Draft(high_street(50, others: [road((70, 50), (105, 80))]))
  check_none_is_pinched(draft)
  expect draft.plots().size >= 21 and draft.quantities.road_metres == 196
}

test "nor is one that has its frontage on the slanting road" {
  draft = Draft(high_street(30, others: [road((65, 30), (105, 60))]))
  check_none_is_pinched(draft)
  expect draft.plots().size >= 17
}

// A side road leaves the high street at any slant, and ends in the row. There may be a water point.
fn slanting_plan(seed: u32) -> Plan {
  var rng = random.new(seed)
  (from, angle) = (point(F64(30 + rng.below(90)), F64(25 + rng.below(50))), 2.0 * pi * rng.float())
  to = (from + heading_at(angle) * (15.0 + 40.0 * rng.float())).to_centimetre()
  well = point(F64(rng.below(150)), from.y + F64(rng.below(70) - 35))
  Plan {
    ..high_street(from.y, others: [Road { from, to }]),
    water_point: if rng.below(2) == 0 { well } else { none },
  }
}

test "no plot is pinched, wherever a side road ends or the water point stands" (seed: u32) {
  set_time_limit(120s)
  check_none_is_pinched(Draft(slanting_plan(seed)))
}

// A row is 35 m deep, and a neighbour's wedge that's 2 m wide comes to within 2 m of its kerb.
test "a row that's all but parted keeps each plot that either part has the land for" (
  west: u8,
  east: u8,
  thinness: u8,
) {
  set_time_limit(120s)
  (before, after) = (5.0 + F64(west) / 7.0, 5.0 + F64(east) / 7.0)
  (gap, end) = (1.8 - F64(thinness % 18) / 10.0, before + after)
  wedge = points([(before + 1.0, 35), (before, gap), (before - 1.0, 35)])
  draft = Draft(Plan {
    corners: points([(0, -9), (end, -9), (end, 35)]) + wedge + points([(0, 35)]),
    entrance: point(0, -4.5),
    roads: [road((0, -4.5), (end, -4.5))],
  })

  check_none_is_pinched(draft)
  expect F64(draft.plots().size)
    >= [before, after].sum(length => ((length - 1.0) * 35.0 / 450.0).floor())
}

test "leaving out a pocket leaves no crumb in a plot" {
  check_none_is_pinched(Draft(slanting_plan(each(2792, 103_340, 302_358))))
}

// The slicer leaves a pocket out, so not even a failed plot is pinched.
fn check_no_parcel_is_pinched(draft: Draft) {
  expect draft.rejects().all(reject => not reject.parcel.is_pinched)
  for parcel in housed_parcels(draft) {
    expect can_get_round(parcel.land) and parcel.land.patches().size == 1
  }
}

test "no plot is pinched, in any field, by any standards and after any drags" (draw: Draw) {
  set_time_limit(120s)
  for plan in plans_of_each_kind(draw) { check_no_parcel_is_pinched(Draft(plan)) }
}

test "no plot is pinched, in the awkward plans" {
  for plan in awkward_plans() { check_no_parcel_is_pinched(Draft(plan)) }
}
