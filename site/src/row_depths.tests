// The greatest depth is a limit, and rows are shallower where plots would otherwise be too narrow.
import ./geometry/point { Bounds }
import ./helpers { high_street }
import ./layout/draft { Draft }
import ./plan/plan { Length, Plan, Standards }
import ./plan/sample { sample_plan }
import ./rules/costs { Prices }
import ./survey/beacons { Beacons }

fn street_with(min_frontage: Length, max_depth: Length) -> Draft {
  prices = Prices { land: 9_000_000, road_per_metre: 2800, fees_per_plot: 18_000 }
  Draft(Plan { ..high_street(50), standards: Standards { min_frontage, max_depth }, prices })
}

// How deep each plot that counts is, on a street that runs east.
fn depths(draft: Draft) -> List<F64> {
  draft.plots().map(plot => Bounds.around(plot.parcel.land.corners()).size().y.round_to(2))
}

test "15 m of frontage gives plots of 15 m by 30 m" {
  draft = street_with(15, 35)
  expect depths(draft) == List.filled(20, 30.0)
  expect draft.plots().all(plot => plot.frontage.length == 15)
  expect draft.bill.shares == List.filled(20, 489_000)
}

test "the depth is rounded down, and leaves room for the house as well as the frontage" {
  expect depths(street_with(14, 35)) == List.filled(20, 32.1)
  expect depths(street_with(10, 45)) == List.filled(26, 40.9)
  expect depths(street_with(10, 35)) == List.filled(22, 35.0)
}

test "the example is as it was, and with 15 m of frontage its rows are 30 m deep" {
  example = Draft(sample_plan())
  expect example.plots().size == 56 and Beacons(example).all.size == 143
  expect example.bill.shares[0] == 314_986
  lands = [Length(35), Length(30)].map(max_depth => {
    draft = Draft(Plan { ..sample_plan(), standards: Standards { min_frontage: 15, max_depth } })
    draft.plots().map(plot => plot.parcel.land.corners())
  })

  expect lands[0] == lands[1] and lands[0].size == 50
}
