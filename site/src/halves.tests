// Plots that would have been in two halves, with a gap between them that no cart gets through.
import math { pi }
import random
import ./geometry/point { point }
import ./helpers { can_get_round, high_street, road }
import ./layout/draft { Draft }
import ./plan/plan { Plan, Road }

fn check_none_is_pinched(draft: Draft) {
  for plot in draft.plots() {
    expect can_get_round(plot.parcel.land) and plot.parcel.land.patches().size == 1
  }
}

test "no plot is pinched round the end of a slanting road" {
  draft = Draft(high_street(50, others: [road((70, 50), (105, 80), width: 9)]))
  check_none_is_pinched(draft)
  expect draft.plots().size >= 21 and draft.quantities.road_metres == 196
}

test "nor is one that has its frontage on the slanting road" {
  draft = Draft(high_street(30, others: [road((65, 30), (105, 60), width: 9)]))
  check_none_is_pinched(draft)
  expect draft.plots().size >= 17
}

// A side road leaves the high street at any slant, and ends in the row. There may be a water point.
fn slanting_plan(seed: u32) -> Plan {
  var rng = random.new(seed)
  (from, angle) = (point(F64(30 + rng.below(90)), F64(25 + rng.below(50))), 2.0 * pi * rng.float())
  to = (from + point(angle.cos(), angle.sin()) * (15.0 + 40.0 * rng.float())).to_centimetre()
  well = point(F64(rng.below(150)), from.y + F64(rng.below(70) - 35))
  Plan {
    ..high_street(from.y, others: [Road { from, to }]),
    water_point: if rng.below(2) == 0 { well } else { none },
  }
}

test "no plot is pinched, wherever a side road ends or the water point stands" (seed: u32) {
  set_time_limit(120s)
  check_none_is_pinched(Draft(slanting_plan(seed)))
}
