// Each plot's house is of the right size, is on its land, and keeps its setback all round.
import ../layout/draft { Draft }
import ../plan/plan { to_float }
import ../testing/generated_plans { Draw, awkward_plans, plans_of_each_kind }
import ../testing/readings { housed_parcels }

fn check_houses(draft: Draft) {
  standards = draft.plan.standards
  (width, depth) = (to_float(standards.house_width), to_float(standards.house_depth))
  for parcel in housed_parcels(draft) {
    house = parcel.house else panic("a plot has room for a house")
    expect parcel.land.within(house.fences()).area().is_near(width * depth, 0.05)
    for i, wall in house.edges() { expect wall.length().is_near([width, depth][i % 2], 1e-6) }
    for side in parcel.land.sides() {
      expect house.edges()
        .all(wall => wall.gap_to(side).length() > to_float(standards.setback) - 0.01)
    }
  }
}

test "each house fits its plot, in any field, by any standards and after any drags" (draw: Draw) {
  set_time_limit(120s)
  for plan in plans_of_each_kind(draw) { check_houses(Draft(plan)) }
}

test "each house fits its plot, in the awkward plans" {
  for plan in awkward_plans() { check_houses(Draft(plan)) }
}
