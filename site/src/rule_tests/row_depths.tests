// The greatest depth is a limit, and rows are shallower where plots would otherwise be too narrow.
import random
import ../geometry/point { Bounds }
import ../layout/draft { Draft }
import ../plan/plan { Length, Metres, Plan, Standards, to_float }
import ../plan/sample { sample_plan }
import ../testing/plans { high_street, priced_street }

fn street_with(min_frontage: Length, max_depth: Length) -> Draft {
  Draft(Plan { ..priced_street(), standards: Standards { min_frontage, max_depth } })
}

// How deep each plot that counts is, on a street that runs east.
fn depths(draft: Draft) -> List<F64> {
  draft.plots().map(plot => Bounds.around(plot.parcel.land.corners()).size().y.round_to(2))
}

test "15 m of frontage gives plots of 15 m by 30 m" {
  draft = street_with(15, 35)
  expect depths(draft) == List.filled(20, 30.0)
  expect draft.plots().all(plot => plot.frontage.length == 15)
  expect draft.bill.shares == List.filled(20, 489_000)
}

test "the depth is rounded down, and leaves room for the house as well as the frontage" {
  expect depths(street_with(14, 35)) == List.filled(20, 32.1)
  expect depths(street_with(10, 45)) == List.filled(26, 40.9)
  expect depths(street_with(10, 35)) == List.filled(22, 35.0)
}

test "with 15 m of frontage, the example's rows are cut as if the greatest depth were 30 m" {
  lands = [Length(35), Length(30)].map(max_depth => {
    draft = Draft(Plan { ..sample_plan(), standards: Standards { min_frontage: 15, max_depth } })
    draft.plots().map(plot => plot.parcel.land.corners())
  })

  expect lands[0] == lands[1] and lands[0].size == 50
}

// The house needs 11 m by 13 m, and may stand either way round.
test "rows are as deep as they may be, if a shallower one couldn't hold the house" {
  expect depths(street_with(40, 35)) == List.filled(6, 11.2)
  rejects = street_with(41, 35).rejects()
  expect Bounds.around(rejects[0].parcel.land.corners()).size().y.round_to(2) == 35.0
}

fn any_standards(seed: u32) -> Standards {
  var rng = random.new(seed)
  Standards {
    plot_area: 200 + rng.below(900),
    min_frontage: Metres.units(40 + rng.below(260)),
    max_depth: Metres.units(150 + rng.below(306)),
    house_width: Metres.units(40 + rng.below(100)),
    house_depth: Metres.units(40 + rng.below(100)),
    setback: Metres.units(rng.below(31)),
  }
}

// Whether an oblong plot that's so many tenths of a metre deep has the frontage, and room for the
// house with its shorter side to the road.
fn would_do(tenths: Int, standards: Standards) -> Bool {
  (depth, width) = (F64(tenths) / 10.0 + 1e-9, 10.0 * F64(standards.plot_area) / F64(tenths) + 1e-9)
  yard = [standards.house_width, standards.house_depth]
    .map(side => to_float(side) + 2.0 * to_float(standards.setback))
    .sorted()
  width >= to_float(standards.min_frontage) and width >= yard[0] and depth >= yard[1]
}

test "a street is filled with plots, if any depth that's allowed would meet the standards" (
  seed: u32,
) {
  standards = any_standards(seed)
  allowed = List.filled_by(standards.max_depth.units, i => i + 1)
  deepest = allowed.last_where(tenths => would_do(tenths, standards)) else return
  each_side = 15 * deepest / standards.plot_area
  expect depths(Draft(Plan { ..high_street(50), standards }))
    == List.filled(2 * each_side, F64(deepest) / 10.0)
}
