import test_tabs { BrowserTab, css, role }
import ../helpers { high_street, road }
import ../page_helpers { drag, enter, make_field, open_plan, rows_of, simple_plan, text_of }
import ../plan/plan { Plan }

with test_tabs

const tick_box = "Add the surveyor's sheets"

fn add_sheets(tab: BrowserTab) {
  tab.click("See the draft")
  tab.click(tick_box)
}

fn open_sheets(plan: Plan) -> BrowserTab {
  tab = open_plan(plan)
  add_sheets(tab)
  tab
}

test "the sheets are only there while the box is ticked" {
  tab = open_plan(high_street(50))
  tab.click("See the draft")
  expect not tab.is_checked(tick_box) and tab.count(css(".survey")) == 0
  tab.click(tick_box)
  expect text_of(tab, ".survey .note")
    .starts_with("These positions are proposed, and are only as good as the corners")
  tab.click(tick_box)
  expect tab.count(css(".survey")) == 0
}

test "the sheets have the same beacons as the list" {
  tab = open_sheets(high_street(50))
  expect text_of(tab, ".beacons th") == "Beacon | East (m) | North (m) | Plots"
  rows = rows_of(tab, ".beacons", 4)
  expect rows.size == 52 and rows[0] == "C1 0.00 0.00" and rows[6] == "B3 12.86 89.50 1 2"
  tab.click("Beacon list")
  lines = tab.downloads()[0].text().lines()[1..]
  expect lines.map(line => line.replace("\"", "").replace(",", " ").words().list().join(" "))
    == rows
}

test "a road's ends are as drawn, and its width is plain only if it has it" {
  roads = [road((0, 35), (120, 35)), road((98, 35), (98, 70)), road((0, -2), (100, -2))]
  expect rows_of(open_sheets(Plan { ..simple_plan(), roads }), ".centre-lines", 4) == [
    "Road A start 0.00 35.00 10.0 m",
    "Road A end 120.00 35.00",
    "Road B start 98.00 35.00 10.0 m, with 7.0 m in the field at its narrowest",
    "Road B end 98.00 70.00",
    "Road C start 0.00 -2.00 10.0 m, outside the field",
    "Road C end 100.00 -2.00",
  ]
}

test "the sheets are in the committee's own coordinates" {
  tab = open_plan(high_street(50))
  corners = "9837400 272100\n9837400 272250\n9837500 272250\n9837500 272100"
  make_field(tab, "Northing, then easting, in metres", corners)
  tab.click(role(:tab, "Field"))
  tab.type("Pick a part of the field", "Entrance")
  enter(tab, "Metres east", "0")
  enter(tab, "Metres north", "50")
  tab.click("Road")
  drag(tab, (0, 50), (150, 50))
  tab.reload()
  add_sheets(tab)
  expect text_of(tab, ".centre-lines th") == "Road | Northing (m) | Easting (m) | Width"
  expect rows_of(tab, ".centre-lines", 4)[0] == "Road A start 9837450.00 272100.00 9.0 m"
  expect rows_of(tab, ".beacons", 4)[6] == "B3 9837489.50 272112.86 1 2"
}

test "behind the map, the sheets are drawn only to be printed, and are up to date" {
  tab = open_sheets(simple_plan())
  tab.click("Back to the map")
  drag(tab, (100, 35), (46, 35))
  for _ in 0..2 {
    expect tab.count(css(".survey")) == 0
    tab.set_printing(true)
    expect rows_of(tab, ".centre-lines", 4)[1] == "Road A end 46.00 35.00"
    expect rows_of(tab, ".beacons", 4)[9] == "B6 45.00 70.00 3"
    tab.set_printing(false)
  }

  tab.click("See the draft")
  expect tab.is_checked(tick_box) and tab.is_visible(css(".survey"))
}
