// Looking for a plot area that gives every member a plot, with the roads as they are.
//
// Smaller plots don't always mean more of them, since they may be too narrow for a house. So the
// search comes down in strides from more than could ever fit, and then creeps back up while there
// are still enough. It finds a large area, though not always the largest.
import ../plan/plan { Plan, PlotArea, Standards }
import ../rules/ground { square_metre }
import ./layout { lay_out }

pub data Search {
  next: PlotArea?,  // The area to try, or none when the search is over.
  best: PlotArea? = none,
}

pub fn Search.new(plan: Plan) -> Search {
  usable = lay_out(Plan { ..plan, roads: [] }).ground.area_of(:leftover) / square_metre
  most = min(usable / plan.members, 50_000)
  Search { next: stride_down(plan, most + 1, most) }
}

pub fn Search.step(edit self, plan: Plan) {
  area = @next else return
  trial = Plan { ..plan, standards: Standards { ..plan.standards, plot_area: area } }
  plots = lay_out(trial).allotment.plots.size
  if plots >= plan.members {
    (@best, @next) = (area, in_fives(area + 5 + area / 100))
  } else if @best is not none {
    @next = none
  } else {
    is_close = plots * 100 >= plan.members * 85
    @next = stride_down(plan, area, area * (if is_close { 99 } else { 95 }) / 100)
  }
}

// A stride stops at the plan's own area, so that plots which do already are never made smaller.
fn stride_down(plan: Plan, from: Int, to: Int) -> PlotArea? {
  own = plan.standards.plot_area
  if to / 5 * 5 < own < from { own } else { in_fives(to) }
}

// Areas go in fives, as a committee would choose them.
fn in_fives(area: Int) -> PlotArea? { PlotArea.of(area / 5 * 5) }
