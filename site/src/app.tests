import test_tabs { css, open_tab, role }
import ./testing/page_steps { drag, enter, open_plan, plots_drawn, simple_plan, text_of }

test "the page opens on a field that's already divided" with test_tabs {
  tab = open_tab("/")
  expect tab.texts(css("#map .plot text")).first_items(3) == ["1", "2", "3"]
  expect tab.texts(css("#map .road-name")) == ["Road A", "Road B", "Road C"]
}

test "the map and the draft fit a phone" with test_tabs {
  tab = open_tab("/")
  tab.resize(360, 740)
  for topic in ["Plots", "Field", "Roads", "Costs"] {
    tab.click(role(:tab, topic))
    expect not tab.overflows_horizontally(css("html"))
  }

  tab.click("See the draft")
  expect not tab.overflows_horizontally(css("html"))
  tab.click("Add the surveyor's sheets")
  expect not tab.overflows_horizontally(css("html"))
}

test "the example is two plots short, and lengthening two roads mends it" with test_tabs {
  tab = open_tab("/")
  expect text_of(tab, "aside .plot-count") == "56 for 58 members"
  expect text_of(tab, ".hint").starts_with("This example is two plots short.")
  drag(tab, (236, 57.6), (250, 59))
  drag(tab, (16, 109.1), (8, 108.3))
  expect text_of(tab, "aside .headline .status") == "Enough, with 1 spare"
}

test "the worked example in README.md runs as shown" with test_tabs {
  tab = open_tab("/")
  tab.click("New field")
  tab.type("The numbers are", "Metres east, then north")
  tab.type("Corners, in order round the field", "0 0\n150 0\n150 100\n0 100")
  tab.click("Use these corners")
  tab.click(role(:tab, "Roads"))
  tab.click("Add a road")
  expect text_of(tab, "aside td") == "Road A | 60.0 m | 9.0 m | Connected"
  expect text_of(tab, "aside .headline .figure") == "8 for 58 members | KSh 1,932,750"
  enter(tab, "End north", "100")
  expect text_of(tab, "aside .plot-count") == "14 for 58 members"
  tab.click("See the draft")
  expect text_of(tab, ".shares-total") == "The shares add up to KSh 15,682,000."
  expect text_of(tab, ".sheet .sharing")
    == "Plots 1 to 12 pay KSh 1,120,143 each. Plots 13 to 14 pay KSh 1,120,142 each."
}

test "a saved plan that's damaged is reported" with test_tabs {
  tab = open_tab("/")
  tab.store(:local, "plan", `{"corners": []}`)
  tab.reload()
  expect tab.has_text(role(:alert), "couldn't be read") and plots_drawn(tab) == 56
}

test "the page still works when the browser can't save" with test_tabs {
  tab = open_plan(simple_plan())
  tab.set_storage_full(true)
  drag(tab, (100, 35), (46, 35))
  expect plots_drawn(tab) == 6
  tab.click("Undo")
  expect plots_drawn(tab) == 12
}

test "clicking and typing at random does no harm" with test_tabs {
  set_time_limit(120s)
  open_plan(simple_plan()).run_random_steps(60)
}
