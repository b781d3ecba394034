import test_tabs { css }
import ../testing/page_steps { drag, open_plan, plots_drawn, saved_plan, simple_plan, text_of }

with test_tabs

const corners_field = "Corners, in order round the field"

test "a committee enters its own field, and draws the first road" {
  tab = open_plan(simple_plan())
  tab.click("New field")
  expect tab.is_disabled("Use these corners")
  tab.type(corners_field, "0 0\n69 0\n69")
  expect text_of(tab, ".preview").starts_with("Line 3") and tab.is_disabled("Use these corners")
  tab.type(corners_field, "0 0\n69 0\n69 90\n0 90")
  expect text_of(tab, ".preview p") == "6,210 m², or 1.53 acres"
  tab.click("Use these corners")
  tab.click("Go on without saving")
  expect text_of(tab, "aside .warnings li").starts_with("There are no roads")
  drag(tab, (34, 1), (34.5, 89.5))
  expect plots_drawn(tab) == 12 and saved_plan(tab).prices == simple_plan().prices
  tab.click("Undo")
  tab.click("Undo")
  expect saved_plan(tab) == simple_plan()
}

test "a half-entered field that's cancelled changes nothing" {
  tab = open_plan(simple_plan())
  tab.click("New field")
  tab.type(corners_field, "0 0\n69 0\n69 90")
  tab.click("Cancel")
  expect saved_plan(tab) == simple_plan()
}

test "a plan that's saved to a file opens again" {
  tab = open_plan(simple_plan())
  tab.click("File")
  tab.click("Save the plan to a file")
  tab.add_file("plan.json", "application/json", tab.downloads()[0].body)
  tab.click("File")
  tab.click("Go back to the example")
  tab.click("Go on without saving")
  expect plots_drawn(tab) > 50
  tab.click("File")
  tab.type(css("input[type=file]"), "plan.json")
  expect saved_plan(tab) == simple_plan() and plots_drawn(tab) == 12
}

test "a file that isn't a plan is refused" {
  tab = open_plan(simple_plan())
  tab.add_file("notes.json", "application/json", "\{}".bytes)
  tab.click("File")
  tab.type(css("input[type=file]"), "notes.json")
  expect tab.is_visible("That file isn't a plan that was saved from this page.")
  expect saved_plan(tab) == simple_plan() and not tab.is_visible("Replace this plan?")
}
