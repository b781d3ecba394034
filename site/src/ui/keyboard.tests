// Whatever a mouse can do or find out on the map, done with the keyboard alone.
import test_tabs { BrowserTab, css, role }
import ../geometry/point { point }
import ../helpers { points }
import ../page_helpers { enter, open_plan, saved_plan, simple_plan, text_of }
import ../plan/plan { Plan, Standards }

with test_tabs

fn open_field_tab(plan: Plan) -> BrowserTab {
  tab = open_plan(plan)
  tab.press_in(role(:tab, "Plots"), "right")
  tab
}

fn push(tab: BrowserTab, button: Str) { tab.press_in(role(:button, button), "enter") }

test "the entrance can be moved" {
  tab = open_field_tab(simple_plan())
  tab.type("Pick a part of the field", "Entrance")
  enter(tab, "Metres north", "20")
  expect saved_plan(tab).entrance == point(0, 20)
}

test "a stream and a water point can be set aside" {
  tab = open_field_tab(simple_plan())
  push(tab, "Add a stream")
  tab.press("left")
  push(tab, "Add a water point")
  tab.press("up")
  expect saved_plan(tab).stream == points([(49, 0), (50, 70)])
  expect saved_plan(tab).water_point == point(50, 36)
}

test "a plot that fails says why" {
  tab = open_plan(Plan { ..simple_plan(), standards: Standards { min_frontage: 16 } })
  tab.type("Pick a plot", "Failed plot 2")
  expect text_of(tab, ".inspector p")
    == "This plot has 15.0 m of frontage, and needs 16.0 m to count."
}
