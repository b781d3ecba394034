import json
import test_tabs { BrowserTab, css, open_tab }
import ../plan/plan { Plan }
import ../plan/sample { sample_plan }
import ../testing/page_steps { click_at, enter, open_plan, plots_drawn, saved_plan, simple_plan }

with test_tabs

type Way = new_field | open | example

const corners_field = "Corners, in order round the field"
const corners = "0 0\n69 0\n69 90\n0 90"

fn from_file() -> Plan { Plan { ..simple_plan(), name: "From a file" } }

fn start(tab: BrowserTab, way: Way) {
  match way {
    :new_field => {
      tab.click("New field")
      tab.type(corners_field, corners)
      tab.click("Use these corners")
    }
    :open => {
      tab.add_file("plan.json", "application/json", json.encode(from_file()).bytes)
      tab.click("File")
      tab.type(css("input[type=file]"), "plan.json")
    }
    :example => {
      tab.click("File")
      tab.click("Go back to the example")
    }
  }
}

fn is_replaced(tab: BrowserTab, way: Way) -> Bool {
  match way {
    :new_field => saved_plan(tab).corners[2].y == 90.0 and tab.count(css(".new-field")) == 0
    :open => saved_plan(tab) == from_file()
    :example => saved_plan(tab) == sample_plan()
  }
}

fn is_asked(tab: BrowserTab) -> Bool { tab.is_visible("Replace this plan?") }
fn cancel(tab: BrowserTab) { tab.click(css(".question button", text: "Cancel")) }

fn downloaded(tab: BrowserTab) -> List<Plan> {
  tab.downloads().map(file => json.try_decode<Plan>(file.text()) else panic("that's a plan"))
}

test "a changed example is kept by cancelling, and by saving, and Undo brings it back" {
  tab = open_tab("/")
  enter(tab, "Members", "60")
  start(tab, :example)
  cancel(tab)
  expect tab.value("Members") == "60" and not is_asked(tab) and downloaded(tab) == []
  start(tab, :example)
  tab.click("Save to a file and go on")
  expect downloaded(tab) == [Plan { ..sample_plan(), members: 60 }] and tab.value("Members") == "58"
  tab.click("Undo")
  expect tab.value("Members") == "60"
}

test "each way of replacing a plan asks first, and goes on with or without saving" {
  (tab, way, saves) =
    (open_plan(simple_plan()), each(:new_field, :open, Way.example), each(true, false))
  start(tab, way)
  expect is_asked(tab) and saved_plan(tab) == simple_plan()
  tab.click(if saves { "Save to a file and go on" } else { "Go on without saving" })
  expect is_replaced(tab, way) and not is_asked(tab)
  expect downloaded(tab) == List.filled(if saves { 1 } else { 0 }, simple_plan())
  tab.click("Undo")
  expect saved_plan(tab) == simple_plan()
}

test "Cancel and Escape change nothing, and the same thing can be asked for again" {
  (tab, way) = (open_plan(simple_plan()), each(:new_field, :open, Way.example))
  start(tab, way)
  if each(true, false) { cancel(tab) } else { tab.press("escape") }
  expect not is_asked(tab) and saved_plan(tab) == simple_plan()
  expect downloaded(tab) == [] and tab.is_disabled("Undo")
  if way == :new_field {
    expect tab.value(corners_field) == corners
    tab.click("Use these corners")
  } else {
    start(tab, way)
  }

  tab.click("Go on without saving")
  expect is_replaced(tab, way)
}

test "the unchanged example is replaced with no question" {
  (tab, way) = (open_tab("/"), each(:new_field, Way.open))
  start(tab, :example)
  expect not is_asked(tab) and plots_drawn(tab) == 56
  start(tab, way)
  expect not is_asked(tab) and is_replaced(tab, way) and downloaded(tab) == []
}

test "the keys can't change the plan behind the question" {
  tab = open_plan(simple_plan())
  click_at(tab, (50, 35))
  start(tab, :example)
  tab.press("delete")
  expect saved_plan(tab) == simple_plan()
}

test "what another tab saves while the question is open is what goes to the file" {
  tab = open_plan(simple_plan())
  start(tab, :new_field)
  theirs = Plan { ..simple_plan(), members: 3 }
  tab.store(:local, "plan", json.encode(theirs))
  tab.click("Save to a file and go on")
  expect downloaded(tab) == [theirs]
    and is_replaced(tab, :new_field)
    and saved_plan(tab).members == 3
}

test "a tab that still shows the example doesn't replace what another tab made of it" {
  tab = open_tab("/")
  tab.store(:local, "plan", json.encode(simple_plan()), is_heard: false)
  start(tab, :open)
  expect saved_plan(tab) == simple_plan() and tab.has_text(css(".toast"), "another tab")
}
