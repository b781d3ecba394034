// Undo at the end of a long sitting.
import test_tabs { BrowserTab, css, role }
import ../plan/plan { Plan }
import ../testing/page_steps { enter, make_field, open_plan, plots_drawn, saved_plan }
import ../testing/plans { high_street }

with test_tabs

fn start_new_field(tab: BrowserTab, corners: Str) {
  make_field(tab, "Metres east, then north", corners)
  tab.click(role(:tab, "Field"))
  tab.click("Add a water point")
}

// The plans that Undo goes through, until it's greyed out.
fn undo_all_the_way(tab: BrowserTab) -> List<Plan> {
  var plans = List<Plan>()
  while not tab.is_disabled(role(:button, "Undo")) {
    tab.press_in(role(:button, "Undo"), "enter")
    plans.push(saved_plan(tab))
  }

  plans
}

test "a replaced plan comes back after 200 changes" {
  set_time_limit(240s)
  tab = open_plan(high_street(50))
  start_new_field(tab, "0 0\n300 0\n300 200\n0 200")
  for (key, times) in [("right", 100), ("up", 50), ("left", 49)] {
    for _ in 0..times { tab.press(key) }
  }

  expect undo_all_the_way(tab).last() == high_street(50) and plots_drawn(tab) == 22
}

test "a replaced plan isn't lost by undoing past it, and then changing something" {
  tab = open_plan(high_street(50))
  start_new_field(tab, "0 0\n300 0\n300 200\n0 200")
  second = saved_plan(tab)
  start_new_field(tab, "0 0\n400 0\n0 400")
  _ = undo_all_the_way(tab)
  tab.click(role(:tab, "Plots"))
  enter(tab, "Members", "9")
  expect tab.is_disabled("Redo")
  expect undo_all_the_way(tab) == [high_street(50), second, high_street(50)]
}

test "the question says when Undo can no longer bring the plan back" {
  tab = open_plan(high_street(50))
  tab.click("File")
  tab.click("Go back to the example")
  expect tab.has_text(
    css(".question"),
    "until you close this page, or change the plan in another tab.",
  )
}
