import ../plan/plan { Metres }
import ../roads/joins { connect }
import ../testing/plans { oblong, through_road, wide_road }
import ../testing/readings { stretches_in }
import ../testing/shapes { block }

fn crossroads() -> Site {
  plan = oblong([through_road, wide_road((50, 0), (50, 70))])
  stretches = stretches_in(plan)
  Site { stretches, network: connect(stretches, plan), standards: plan.standards }
}

fn lengths_of(land: Region) -> List<Metres> {
  crossroads().frontages(land).map(frontage => frontage.length)
}

expect lengths_of(block(30, 40, 45, 70)) == [15, 30]
expect lengths_of(block(0, 40, 9.99, 70)) == [9.9]
expect lengths_of(block(0, 40.1, 15, 70)) == []

expect crossroads().would_count(block(0, 40, 15, 70))
expect not crossroads().would_count(block(0, 40, 10, 70))

test "a tail is measured, however the land was cut" {
  body = block(0, 40, 14, 70)
  expect not crossroads().measure(0, body, 0).has_tail
  expect crossroads()
    .measure(0, Region { parts: body.parts + block(14, 40, 44, 41).parts }, 0).has_tail
}

test "a pinch is measured, however the land was cut" {
  body = block(0, 40, 14, 70)
  both = Region { parts: body.parts + block(14, 69, 24, 79).parts }
  expect not crossroads().measure(0, body, 0).is_pinched
  expect crossroads().measure(0, both, 0).is_pinched
}
