import ../helpers { oblong, road }
import ../plan/plan { Members }

// Each side of this road has 3,000 m², and a plot needs at least 11 m of it for a house.
fn search_for(members: Members) -> PlotArea? {
  plan = Plan { ..oblong([road((0, 35), (100, 35))]), members }
  var search = Search(plan)
  while search.next is not none { search.step(plan) }
  search.best
}

expect search_for(12) == 500 and search_for(14) == 425
expect search_for(18) == 330 and search_for(19) is none
expect search_for(1000) is none
