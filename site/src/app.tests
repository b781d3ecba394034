import test_tabs { css, open_tab }

test "the page opens on a field that's already divided" with test_tabs {
  tab = open_tab("/")
  expect tab.texts(css("#map .plot text")).first_items(3) == ["1", "2", "3"]
  expect tab.texts(css("#map .road-name")) == ["Road A", "Road B", "Road C"]
}
