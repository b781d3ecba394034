import ../helpers { oblong, road }
import ../odd_plans { varied_plan }
import ../plan/plan { Members }

fn best_for(plan: Plan) -> PlotArea? {
  var search = Search(plan)
  while search.next is not none { search.step(plan) }
  search.best
}

// Each side of this road has 3,000 m², and a plot needs at least 11 m of it for a house.
fn search_for(members: Members) -> PlotArea? {
  best_for(Plan { ..oblong([road((0, 35), (100, 35))]), members })
}

expect search_for(12) == 500 and search_for(14) == 425
expect search_for(18) == 330 and search_for(19) is none
expect search_for(1000) is none

test "fitting doesn't shrink plots that every member has already" {
  field = varied_plan(1278, false) else panic("that's a field")
  plan = Plan { ..field, members: 10 }
  expect plan.standards.plot_area == 592 and lay_out(plan).allotment.plots.size == 10
  expect (best_for(plan) else 100) >= 592
}
