import ../rules/costs { Prices }
import ../testing/plans { oblong, through_road, wide_road }
import ../testing/shapes { points }

test "only the road that's in the field is paid for, and only by plots that count" {
  plan = Plan {
    ..oblong([wide_road((-50, 35), (150, 35))]),
    prices: Prices { land: 1_000_000, road_per_metre: 50, fees_per_plot: 100 },
  }

  draft = Draft(plan)
  expect draft.bill.total == 1_006_200
  expect draft.bill.shares == List.filled(12, 83_850)
  expect draft.account.entries.map(entry => entry.area) == [5400, 1000, 0, 0, 0, 600]
  expect Draft(Plan { ..plan, entrance: points([(0, 60)])[0] }).bill.shares.is_empty()
}

test "each place where a road crosses the stream has one culvert" {
  plan = oblong([through_road])
  bend_on_road = points([(20, 0), (30, 35), (20, 70)])
  there_and_back = points([(20, 0), (30, 60), (60, 0)])
  expect Draft(Plan { ..plan, stream: bend_on_road }).quantities.culverts == 1
  expect Draft(Plan { ..plan, stream: there_and_back }).quantities.culverts == 2
}

test "a bend of the stream that's under a road has one culvert, at every centimetre along it" {
  plan = oblong([wide_road((0, 35), (10, 35))])
  miscounted = List.filled_by(999, i => F64(i + 1) / 100.0).filter(east => {
    stream = points([(60, 0), (east, 35), (20, 70)])
    Draft(Plan { ..plan, stream }).quantities.culverts != 1
  })

  expect miscounted == []
}

test "two roads that meet over the stream share a culvert" {
  plan = oblong([wide_road((0, 35), (50, 35)), wide_road((50, 35), (100, 45))])
  expect Draft(Plan { ..plan, stream: points([(50, 0), (50, 70)]) }).quantities.culverts == 1
}
