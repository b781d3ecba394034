import test_tabs { role, wait }
import ../plan/plan { Plan, Standards }
import ../testing/page_steps {
  edges_drawn, enter, open_plan, plots_drawn, saved_plan, simple_plan, text_of,
}
import ../testing/plans { high_street, road, through_road, wide_road }
import ../testing/shapes { points }

with test_tabs

test "each standard is saved as itself, and the plots are cut to it" {
  tab = open_plan(simple_plan())
  enter(tab, "Members", "9")
  enter(tab, "Plot area (m²)", "500")
  enter(tab, "Greatest depth (m)", "25")
  enter(tab, "Least frontage (m)", "12.5")
  enter(tab, "House width (m)", "6")
  enter(tab, "House depth (m)", "7")
  enter(tab, "Setback (m)", "2")
  expect saved_plan(tab).standards == Standards {
    plot_area: 500,
    max_depth: 25,
    min_frontage: 12.5,
    house_width: 6,
    house_depth: 7,
    setback: 2,
  }

  expect text_of(tab, "aside .plot-count") == "10 for 9 members"
  expect edges_drawn(tab, "#map [data-number='1'] .fill") == "0 40 20 65"
}

test "the Plots tab gives the rows' depth whenever that's less than the greatest" {
  tab = open_plan(high_street(50))
  expect text_of(tab, ".row-depth") == "" and plots_drawn(tab) == 22
  enter(tab, "Least frontage (m)", "15")
  expect plots_drawn(tab) == 20 and tab.value("Greatest depth (m)") == "35.0"
  expect text_of(tab, ".row-depth") == "Rows are cut 30.0 m deep, so that each plot is wide enough."
  expect saved_plan(tab).standards == Standards { min_frontage: 15 }
  enter(tab, "Greatest depth (m)", "30")
  expect text_of(tab, ".row-depth") == "" and plots_drawn(tab) == 20
}

test "a setting that's blank, mistyped or out of range changes nothing" {
  tab = open_plan(simple_plan())
  for typed in ["", "abc", "0", "99", "4.5"] { enter(tab, "Plot area (m²)", typed) }
  expect saved_plan(tab) == simple_plan() and plots_drawn(tab) == 12
}

test "the bill shows its working, and who pays the odd shillings" {
  tab = open_plan(Plan { ..simple_plan(), stream: points([(50, 0), (50, 70)]) })
  tab.click(role(:tab, "Costs"))
  enter(tab, "Price of the land", "2,000,000")
  enter(tab, "Road, per metre", "30")
  enter(tab, "Each culvert", "900")
  enter(tab, "Fees per plot", "1000")
  enter(tab, "Legal and other costs", "7")
  expect text_of(tab, "aside .bill dd")
    == "2,000,000 | 100 m × 30 | 3,000 | 1 × 900 | 900 | 8 × 1,000 | 8,000 | 7 | KSh 2,011,907"
  expect text_of(tab, "aside .sharing")
    == "Plots 1 to 3 pay KSh 251,489 each. Plots 4 to 8 pay KSh 251,488 each."
}

test "corners can be typed, unless that would cross the field's sides" {
  tab = open_plan(simple_plan())
  tab.click(role(:tab, "Field"))
  enter(tab, "C3 east", "124")
  expect text_of(tab, "aside td:last-child") == "100.0 m | 74.0 m | 124.0 m | 70.0 m"
  expect text_of(tab, "aside .land-use .total dd:last-child") == "7,840 m²"
  enter(tab, "C2 north", "90")
  expect tab.is_visible("The field's sides can't cross or touch each other.")
  expect tab.value("C2 north") == "0" and saved_plan(tab).corners[1].y == 0.0
}

test "the reserves take the sizes that are typed" {
  tab = open_plan(Plan {
    ..simple_plan(),
    stream: points([(50, 0), (50, 70)]),
    water_point: points([(90, 55)])[0],
  })

  tab.click(role(:tab, "Field"))
  enter(tab, "Stream bank, each side (m)", "6")
  enter(tab, "Water point’s side (m)", "10")
  expect text_of(tab, "aside .land-use dd:last-child").contains("| 720 m² | 100 m² |")
}

test "the roads are listed with their lengths in the field" {
  tab = open_plan(Plan {
    ..simple_plan(),
    roads: [wide_road((-20, 35), (100, 35)), road((9, 50), (9, 62), width: 6)],
  })

  tab.click(role(:tab, "Roads"))
  expect text_of(tab, "aside td")
    == "Road A | 100.0 m | 10.0 m | Connected | Road B | 12.0 m | 6.0 m | Cut off"
}

test "a narrow road is listed and drawn with the width that it has" {
  tab = open_plan(Plan { ..simple_plan(), roads: [through_road, wide_road((98, 35), (98, 70))] })

  tab.click(role(:tab, "Roads"))
  expect text_of(tab, "aside td").ends_with("Road B | 35.0 m | 7.0 of 10.0 m | Narrow")
  expect edges_drawn(tab, "#map .narrow") == "93 40 100 70"
}

test "roads can be added, picked and moved with no pointer" {
  tab = open_plan(Plan { ..simple_plan(), roads: [] })
  tab.click(role(:tab, "Roads"))
  expect tab.is_visible("There are no roads yet.")
  tab.click("Add a road")
  tab.click("Add a road")
  tab.press("right")
  expect saved_plan(tab).roads == [road((0, 35), (60, 35)), road((31, 35), (31, 95))]
  tab.click(role(:button, "Road A"))
  expect text_of(tab, ".inspector h2").starts_with("Road A")
}

const fit = "Fit the plot area to the members"

test "the plot area can be fitted to the members" {
  tab = open_plan(simple_plan())
  tab.click(fit)
  wait(1s)
  expect tab.value("Plot area (m²)") == "425"
    and text_of(tab, "aside .headline .status") == "Everyone has a plot"
}

test "if no plot area would do, the plan is left as it was" {
  tab = open_plan(Plan { ..simple_plan(), members: 19 })
  tab.click(fit)
  wait(1s)
  expect text_of(tab, ".toast").contains("No plot area was found") and plots_drawn(tab) == 12
}

test "a search for a plot area is dropped if the plan changes under it" {
  tab = open_plan(simple_plan())
  tab.click(fit)
  enter(tab, "Members", "3")
  wait(1s)
  expect saved_plan(tab) == Plan { ..simple_plan(), members: 3 }
}
