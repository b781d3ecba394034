// Plots, roads, reserved land and leftovers add up to the field without overlapping. This goes by
// the shapes that are drawn.
import ../geometry/point { point }
import ../geometry/polygon { signed_area }
import ../geometry/region { encloses }
import ../layout/draft { Draft }
import ../layout/layout { Layout, lay_out }
import ../plan/plan { Plan }
import ../rules/ground { square_metre }
import ../testing/generated_plans { Draw, awkward_plans, odd_plan, plans_of_each_kind }
import ../testing/readings { area_used, housed_parcels }

fn check_areas(plan: Plan, layout: Layout) {
  pieces = layout.ground.pieces.filter(piece => piece.owner != :outside)
  expected = signed_area(plan.corners).abs()
  expect pieces.sum(piece => piece.shape.area()).is_near(expected, 0.01)
  expect (F64(layout.ground.field_area) / F64(square_metre)).is_near(expected, 0.01)
  for piece in pieces {
    expect piece.shape.area().is_near(F64(piece.area) / F64(square_metre), 0.01)
  }
}

// No plot is listed twice, or the plots' line in the account would fall short of their number.
fn check_account(draft: Draft) {
  expect area_used(draft, :plots) == draft.plots().size * draft.plan.standards.plot_area
  expect draft.rejects().all(reject => reject.fault != :wrong_size)
  for parcel in housed_parcels(draft) {
    expect parcel.land.area().is_near(F64(draft.plan.standards.plot_area), 0.05)
  }
}

// The odd steps keep these spots off the boundaries, though one may be within a hair of them.
fn check_each_spot_is_drawn_once(plan: Plan, layout: Layout) {
  for i in 0..60 {
    spot = point(F64(i % 8) * 29.3137 - 103.7713, F64(i / 8) * 27.1931 - 98.1357)
    holders = layout.ground.pieces.count(
      piece => piece.owner != :outside
        and piece.shape.fences().all(fence => fence.excess(spot) < 0.0)
    )
    expect holders == if encloses(plan.corners, spot) { 1 } else { 0 }
  }
}

fn check_land(draft: Draft) {
  check_account(draft)
  check_areas(draft.plan, draft.layout)
  check_each_spot_is_drawn_once(draft.plan, draft.layout)
}

test "the land adds up, in any field, by any standards and after any drags" (draw: Draw) {
  set_time_limit(120s)
  for plan in plans_of_each_kind(draw) { check_land(Draft(plan)) }
}

test "the land adds up, in the awkward plans" {
  for plan in awkward_plans() { check_land(Draft(plan)) }
}

test "the odd fields have plenty of plots to check" {
  plots = List
    .filled_by(25, seed => odd_plan(u32(seed), false))
    .sum(plan => plan.map(it => lay_out(it).allotment.plots.size) else 0)
  expect plots > 100
}
