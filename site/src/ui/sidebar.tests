import test_tabs { role }
import ../helpers { points }
import ../page_helpers { edges_of, enter, open_plan, plots_drawn, saved_plan, simple_plan, text_of }
import ../plan/plan { Plan, Standards }

with test_tabs

test "each standard is saved as itself, and the plots are cut to it" {
  tab = open_plan(simple_plan())
  enter(tab, "Members", "9")
  enter(tab, "Plot area (m²)", "500")
  enter(tab, "Greatest depth (m)", "25")
  enter(tab, "Least frontage (m)", "12.5")
  enter(tab, "House width (m)", "6")
  enter(tab, "House depth (m)", "7")
  enter(tab, "Setback (m)", "2")
  expect saved_plan(tab).standards == Standards {
    plot_area: 500,
    max_depth: 25,
    min_frontage: 12.5,
    house_width: 6,
    house_depth: 7,
    setback: 2,
  }

  expect text_of(tab, "#plot-count") == "10 for 9 members"
  expect edges_of(tab, "#map [data-number='1'] .fill") == "0 40 20 65"
}

test "a setting that's blank, mistyped or out of range changes nothing" {
  tab = open_plan(simple_plan())
  for typed in ["", "abc", "0", "99", "4.5"] { enter(tab, "Plot area (m²)", typed) }
  expect saved_plan(tab) == simple_plan() and plots_drawn(tab) == 12
}

test "the bill shows its working, and who pays the odd shillings" {
  tab = open_plan(Plan { ..simple_plan(), stream: points([(50, 0), (50, 70)]) })
  tab.click(role(:tab, "Costs"))
  enter(tab, "Price of the land", "2,000,000")
  enter(tab, "Road, per metre", "30")
  enter(tab, "Each culvert", "900")
  enter(tab, "Fees per plot", "1000")
  enter(tab, "Legal and other costs", "7")
  expect text_of(tab, "aside .bill dd")
    == "2,000,000 | 100 m × 30 | 3,000 | 1 × 900 | 900 | 8 × 1,000 | 8,000 | 7 | KSh 2,011,907"
  expect text_of(tab, "aside .sharing")
    == "Plots 1 to 3 pay KSh 251,489 each. Plots 4 to 8 pay KSh 251,488 each."
}
