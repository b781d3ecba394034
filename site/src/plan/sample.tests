// The figures that the page opens with.
import ../layout/advice { warnings }
import ../layout/draft { Draft }
import ../survey/beacons { Beacons }

test "the example has 56 plots that count, and warns only of two that don't" {
  draft = Draft(sample_plan())
  expect draft.plots().size == 56 and draft.rejects().size == 2
  expect warnings(draft) == ["2 plots don't count: too little frontage."]
}

test "the example costs KSh 17,639,200, of which plot 1 pays KSh 314,986" {
  bill = Draft(sample_plan()).bill
  expect bill.total == 17_639_200 and bill.shares[0] == 314_986
}

test "the example has 143 beacons" { expect Beacons(Draft(sample_plan())).all.size == 143 }
