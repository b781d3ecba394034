import json
import test_tabs { css, role, wait }
import ../geometry/point { point }
import ../plan/plan { Plan }
import ../testing/page_steps {
  click_at, drag, enter, open_plan, plots_drawn, point_at, saved_plan, simple_plan, start_drag,
}
import ../testing/plans { wide_road }

with test_tabs

test "a whole drag is one step to undo and redo" {
  tab = open_plan(simple_plan())
  expect tab.is_disabled("Undo")
  start_drag(tab, (100, 35), (70, 35))
  point_at(tab, (46, 35))
  tab.pointer_up()
  tab.click("Undo")
  expect saved_plan(tab) == simple_plan() and tab.is_disabled("Undo")
  tab.click("Redo")
  expect plots_drawn(tab) == 6 and tab.is_disabled("Redo")
}

test "undoing a new road in the middle of dragging it ends the drag" {
  tab = open_plan(simple_plan())
  tab.press("r")
  drag(tab, (50, 35), (50, 60))
  start_drag(tab, (50, 50), (60, 50))
  tab.press("ctrl+z")
  point_at(tab, (70, 50))
  tab.pointer_up()
  tab.press("delete")
  expect saved_plan(tab) == simple_plan() and plots_drawn(tab) == 12
}

test "Undo can't wipe out what another tab did" {
  tab = open_plan(simple_plan())
  drag(tab, (100, 35), (46, 35))
  tab.store(:local, "plan", json.encode(Plan { ..simple_plan(), members: 3 }))
  expect tab.is_disabled("Undo")
}

test "the keys move and remove what's been picked" {
  tab = open_plan(simple_plan())
  click_at(tab, (100, 70))
  tab.press("up")
  tab.press("left")
  expect saved_plan(tab).corners[2] == point(99, 71)
  click_at(tab, (50, 35))
  tab.press("delete")
  tab.press("delete")
  expect saved_plan(tab).roads.is_empty() and saved_plan(tab).corners.size == 4
}

test "the entrance can't be removed" {
  tab = open_plan(simple_plan())
  click_at(tab, (-2.6, 35))
  tab.press("delete")
  expect tab.is_visible("The field needs an entrance. Drag it to move it.")
}

test "help opens and closes" {
  tab = open_plan(simple_plan())
  tab.click("Help")
  expect tab.is_visible("Draw a road")
  tab.click("Close")
  expect not tab.is_visible("Draw a road")
}

test "a tab that was asleep doesn't wipe out what another tab did meanwhile" {
  tab = open_plan(simple_plan())
  theirs = Plan { ..simple_plan(), roads: [wide_road((0, 35), (60, 35))] }
  tab.hide()
  tab.store(:local, "plan", json.encode(theirs), is_heard: false)
  tab.show()
  wait(1m)
  enter(tab, "Members", "3")
  expect saved_plan(tab).roads == theirs.roads
}

test "no way of changing the plan saves over one that this tab hasn't seen" {
  tab = open_plan(simple_plan())
  enter(tab, "Members", "5")
  enter(tab, "Members", "6")
  tab.click("Undo")
  click_at(tab, (50, 35))
  theirs = Plan { ..simple_plan(), name: "Theirs", roads: [] }
  tab.store(:local, "plan", json.encode(theirs), is_heard: false)
  match each(0..9) {
    0 => enter(tab, "Members", "3")
    1 => drag(tab, (100, 35), (46, 35))
    2 => tab.press("up")
    3 => tab.press("delete")
    4 => tab.click("Undo")
    5 => tab.click("Redo")
    6 => tab.click("Fit the plot area to the members")
    7 => {
      tab.click(role(:tab, "Roads"))
      tab.click("Add a road")
    }
    else => {
      tab.click("File")
      tab.click("Go back to the example")
      tab.click("Go on without saving")
    }
  }

  wait(1s)
  expect saved_plan(tab) == theirs and plots_drawn(tab) == 0
  expect tab.texts(css(".toast")).size == 1 and tab.has_text(css(".toast"), "another tab")
  expect tab.is_disabled("Undo") and tab.count(css(".inspector")) == 0
}
