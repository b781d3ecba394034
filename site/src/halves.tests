// Plots that would have been in two halves, with a gap between them that no cart gets through.
import ./helpers { can_get_round, high_street, road }
import ./layout/draft { Draft }

fn check_none_is_pinched(draft: Draft) {
  for plot in draft.plots() {
    expect can_get_round(plot.parcel.land) and plot.parcel.land.patches().size == 1
  }
}

test "no plot is pinched round the end of a slanting road" {
  draft = Draft(high_street(50, others: [road((70, 50), (105, 80), width: 9)]))
  check_none_is_pinched(draft)
  expect draft.plots().size >= 21 and draft.quantities.road_metres == 196
}

test "nor is one that has its frontage on the slanting road" {
  draft = Draft(high_street(30, others: [road((65, 30), (105, 60), width: 9)]))
  check_none_is_pinched(draft)
  expect draft.plots().size >= 17
}
