import test_tabs { css, open_tab, role }

test "the page opens on a field that's already divided" with test_tabs {
  tab = open_tab("/")
  expect tab.texts(css("#map .plot text")).first_items(3) == ["1", "2", "3"]
  expect tab.texts(css("#map .road-name")) == ["Road A", "Road B", "Road C"]
}

test "the map and the draft fit a phone" with test_tabs {
  tab = open_tab("/")
  tab.resize(360, 740)
  for topic in ["Plots", "Field", "Roads", "Costs"] {
    tab.click(role(:tab, topic))
    expect not tab.overflows_horizontally(css("html"))
  }

  tab.click("See the draft")
  expect not tab.overflows_horizontally(css("html"))
}
