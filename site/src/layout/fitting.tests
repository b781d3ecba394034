import ../plan/plan { Members }
import ../testing/generated_plans { known_varied_plan, varied_plan }
import ../testing/plans { oblong, through_road }

fn best_for(plan: Plan) -> PlotArea? {
  var search = Search(plan)
  while search.next is not none { search.step(plan) }
  search.best
}

// Each side of this road has 3,000 m², and a plot needs at least 11 m of it for a house.
fn search_for(members: Members) -> PlotArea? {
  best_for(Plan { ..oblong([through_road]), members })
}

expect search_for(12) == 500 and search_for(14) == 425
expect search_for(18) == 330 and search_for(19) is none
expect search_for(1000) is none

test "fitting doesn't shrink plots that every member has already" {
  for (seed, members, area) in [(1278, 9, 592), (646, 7, 549)] {
    field = known_varied_plan(u32(seed))
    plan = Plan { ..field, members }
    expect plan.standards.plot_area == area and lay_out(plan).allotment.plots.size == members
    expect (best_for(plan) else 100) >= area
  }
}

// There are as many members as the field has plots, at the area that's entered.
fn check_fit(field: Plan) {
  plan = Plan { ..field, members: Members.of(lay_out(field).allotment.plots.size) else return }
  area = best_for(plan) else panic("the plan's own area would do")
  expect area >= plan.standards.plot_area
  fitted = Plan { ..plan, standards: Standards { ..plan.standards, plot_area: area } }
  expect lay_out(fitted).allotment.plots.size >= plan.members
}

test "a fitted area gives everyone a plot, and is no smaller than one that did already" (
  seed: u32,
  spare: u8,
) {
  set_time_limit(120s)
  check_fit(varied_plan(seed, false) else return)

  // This area all but fills each side of a plain road.
  plot_area = 3000 / (1 + Int(seed) % 9) - Int(spare) % 8
  check_fit(Plan { ..oblong([through_road]), standards: Standards { plot_area } })
}
