import test_tabs { BrowserTab, css, open_blank_tab, wait }
import ../geometry/point { point }
import ../plan/plan { Plan }
import ../testing/page_steps {
  click_at, drag, edges_drawn, open_plan, saved_plan, simple_plan, text_of,
}
import ../testing/plans {
  high_street, rectangle, road, round_the_water_point, strip, through_road, wide_road,
}
import ../testing/shapes { points }

with test_tabs

test "the draft has the numbered plan, and each plot's share of the total" {
  tab = open_plan(simple_plan())
  tab.click("See the draft")
  expect text_of(tab, ".sheet h2 small") == "Tumaini"
  expect edges_drawn(tab, ".sheet [data-number='12'] .fill") == "10 0 25 30"
  expect text_of(tab, ".sheet .bill .total dd") == "KSh 1,006,205"
  expect tab.texts(css(".plots td:nth-child(1)")) == List.filled_by(12, i => "{i + 1}")
  expect tab.texts(css(".plots td:nth-child(5)"))
    == List<Text>.filled(5, "83,851") + List<Text>.filled(7, "83,850")
  expect tab.texts(css(".plots td")).first_items(5) == ["1", "450", "15.0", "Road A", "83,851"]
  expect text_of(tab, ".shares-total") == "The shares add up to KSh 1,006,205."
  expect tab.texts(css(".sheet .halves td"))[8..12] == ["C3", "100.00", "70.00", "100.0 m"]
  expect tab.texts(css(".assumptions li")) == [
    "A plot needs 10.0 m of frontage on a road that's connected to the entrance.",
    "It needs room for a house of 8.0 m by 10.0 m, 1.5 m clear of its boundaries, with a 3 m drive to the road.",
    "Road A is 10.0 m wide.",
  ]
}

test "a broken frontage is shown, printed and downloaded as its longest part" {
  tab = open_plan(round_the_water_point(6))
  click_at(tab, (12, 30))
  expect text_of(tab, ".inspector dd").starts_with("576 m² | 7.0 m on Road A")
  tab.click("See the draft")
  expect tab.texts(css(".plots td")).first_items(4) == ["1", "576", "7.0", "Road A"]
  tab.click("Plot list")
  expect tab.downloads()[0].text().replace("\"", "").contains("1,576,7.0,Road A")
}

test "the scale bar is as long as it says" {
  tab = open_plan(simple_plan())
  tab.click("See the draft")
  field_width = tab.bounding_box(css(".sheet .field-land")).width
  expect text_of(tab, ".sheet .compass text") == "N | 10 m"
  expect tab.bounding_box(css(".sheet .scale-bar")).width.is_near(field_width / 10.0, 2)
}

test "printing from the map gives the draft as it now stands" {
  tab = open_plan(simple_plan())
  drag(tab, (100, 35), (46, 35))
  expect tab.is_visible(css("#map")) and not tab.is_visible(css(".sheet"))
  tab.set_printing(true)
  expect tab.is_visible(css(".sheet")) and not tab.is_visible(css("#map"))
  expect tab.count(css(".plots td:nth-child(5)")) == 6
}

test "the plot list downloads for a spreadsheet" {
  tab = open_plan(simple_plan())
  tab.click("See the draft")
  tab.click("Plot list")
  lines = tab.downloads()[0].text().lines().map(line => line.trim().replace("\"", ""))
  expect lines.size == 13
    and lines[1] == "1,450,15.0,Road A,83851"
    and lines[12] == "12,450,15.0,Road A,83850"
}

test "a draft with no plots says why" {
  tab = open_plan(Plan { ..simple_plan(), roads: [wide_road((6, 35), (100, 35))] })
  tab.click("See the draft")
  expect tab.is_visible("No plot counts yet.") and tab.is_visible("No road reaches the entrance.")
}

test "the keys can't change the plan while the draft hides the map" {
  tab = open_plan(simple_plan())
  drag(tab, (100, 35), (46, 35))
  tab.click("See the draft")
  tab.press("delete")
  tab.click("Back to the map")
  expect saved_plan(tab).roads.size == 1 and tab.count(css("#map .plot")) == 6
}

test "every row of a long list is printed" {
  corners = points([(0, 0), (1500, 0), (1500, 70), (0, 70)])
  tab = open_plan(Plan { ..simple_plan(), corners, roads: [wide_road((0, 35), (1500, 35))] })
  tab.set_printing(true)
  expect tab.texts(css(".plots td:nth-child(1)")) == List.filled_by(200, i => "{i + 1}")
}

const half_width = "Road A has 4.5 m of its 9.0 m width in the field, at its narrowest."

test "a saved road along the boundary stays there, and the page and the draft call it narrow" {
  tab = open_plan(strip(road_north: 0))
  tab.reload()
  expect saved_plan(tab) == strip(road_north: 0)
    and edges_drawn(tab, "#map .roads .fill") == "0 0 200 4.5"
  expect tab.texts(css("aside .warnings li")) == [
    "{half_width} A narrow part gives no frontage and no way through.",
    "No road reaches the entrance at its full width.",
  ]

  tab.click("See the draft")
  expect text_of(tab, ".sheet .warnings li").starts_with(half_width)
  expect tab.texts(css(".assumptions li"))[2..] == [half_width]
  expect text_of(tab, ".sheet .road-name") == "Road A is narrow"
}

test "the page and the draft warn of a road along the stream" {
  tab = open_plan(Plan { ..high_street(50), stream: points([(-5, 60), (155, 60)]) })
  expect text_of(tab, "aside .warnings li") == "Road A takes 675 m² of the stream bank."
  tab.click("See the draft")
  expect text_of(tab, ".sheet .warnings li") == "Road A takes 675 m² of the stream bank."
}

test "the draft gives a plain width only for a road that has it" {
  roads = [through_road, wide_road((98, 35), (98, 70)), wide_road((0, -2), (100, -2))]
  tab = open_plan(Plan { ..simple_plan(), roads })
  tab.click("See the draft")
  expect tab.texts(css(".assumptions li"))[2..] == [
    "Road A is 10.0 m wide.",
    "Road B has 7.0 m of its 10.0 m width in the field, at its narrowest.",
    "Road C is outside the field.",
  ]
}

test "a road that's only cut off beside a corner has no warning, and its plain width" {
  tab = open_plan(rectangle(point(48, 0), [road((48, 0), (158, 110))]))
  expect tab.count(css("#map .plot")) == 16 and tab.count(css("aside .warnings li")) == 0
  tab.click("See the draft")
  expect tab.texts(css(".assumptions li"))[2..] == ["Road A is 9.0 m wide."]
  expect text_of(tab, ".sheet .road-name") == "Road A"
}

// A test's clock starts at 11 at night in this zone, so the date changes after an hour.
fn open_before_midnight() -> BrowserTab {
  tab = open_blank_tab()
  tab.set_time_zone("Pacific/Kiritimati")
  tab.visit("/")
  tab
}

test "a draft has today's date, though the page was opened yesterday" {
  set_time_limit(120s)
  tab = open_before_midnight()
  wait(62m)
  tab.click("See the draft")
  expect text_of(tab, ".stamp small") == "2027-03-02"
}

test "the date keeps up with the clock, whether or not the draft is showing" {
  set_time_limit(120s)
  tab = open_before_midnight()
  if each(false, true) { tab.click("See the draft") }
  for date in ["2027-03-01", "2027-03-02"] {
    wait(31m)
    tab.set_printing(true)
    expect text_of(tab, ".stamp small") == date
    tab.set_printing(false)
  }
}
