import json
import test_tabs { BrowserTab, css, role }
import ../geometry/point { point }
import ../plan/plan { Plan, Standards }
import ../plan/sample { sample_plan }
import ../testing/page_steps {
  drag, edges_drawn, enter, make_field, open_plan, rows_of, simple_plan, text_of,
}
import ../testing/plans { high_street, priced_street, road, vast, wide_road, with_an_island }

with test_tabs

const tick_box = "Add the surveyor's sheets"

fn add_sheets(tab: BrowserTab) {
  tab.click("See the draft")
  tab.click(tick_box)
}

fn open_sheets(plan: Plan) -> BrowserTab {
  tab = open_plan(plan)
  add_sheets(tab)
  tab
}

test "the sheets are only there while the box is ticked" {
  tab = open_plan(high_street(50))
  tab.click("See the draft")
  expect not tab.is_checked(tick_box) and tab.count(css(".survey")) == 0
  tab.click(tick_box)
  expect text_of(tab, ".survey .note")
    .starts_with("These positions are proposed, and are only as good as the corners")
  tab.click(tick_box)
  expect tab.count(css(".survey")) == 0
}

test "the sheets have the same beacons as the list" {
  tab = open_sheets(high_street(50))
  expect text_of(tab, ".beacons th") == "Beacon | East (m) | North (m) | Plots"
  rows = rows_of(tab, ".beacons", 4)
  expect rows.size == 52 and rows[0] == "C1 0.00 0.00" and rows[6] == "B3 12.86 89.50 1 2"
  tab.click("Beacon list")
  lines = tab.downloads()[0].text().lines()[1..]
  expect lines.map(line => line.replace("\"", "").replace(",", " ").words().list().join(" "))
    == rows
}

test "a road's ends are as drawn, and its width is plain only if it has it" {
  roads = [
    wide_road((0, 35), (120, 35)), wide_road((98, 35), (98, 70)), wide_road((0, -2), (100, -2)),
  ]
  expect rows_of(open_sheets(Plan { ..simple_plan(), roads }), ".centre-lines", 4) == [
    "Road A start 0.00 35.00 10.0 m",
    "Road A end 120.00 35.00",
    "Road B start 98.00 35.00 10.0 m, with 7.0 m in the field at its narrowest",
    "Road B end 98.00 70.00",
    "Road C start 0.00 -2.00 10.0 m, outside the field",
    "Road C end 100.00 -2.00",
  ]
}

test "the sheets are in the committee's own coordinates" {
  tab = open_plan(high_street(50))
  corners = "9837400 272100\n9837400 272250\n9837500 272250\n9837500 272100"
  make_field(tab, "Northing, then easting, in metres", corners)
  tab.click(role(:tab, "Field"))
  tab.type("Pick a part of the field", "Entrance")
  enter(tab, "Metres east", "0")
  enter(tab, "Metres north", "50")
  tab.click("Road")
  drag(tab, (0, 50), (150, 50))
  tab.reload()
  add_sheets(tab)
  expect text_of(tab, ".centre-lines th") == "Road | Northing (m) | Easting (m) | Width"
  expect rows_of(tab, ".centre-lines", 4)[0] == "Road A start 9837450.00 272100.00 9.0 m"
  expect rows_of(tab, ".beacons", 4)[6] == "B3 9837489.50 272112.86 1 2"
}

test "behind the map, the sheets are drawn only to be printed, and are up to date" {
  tab = open_sheets(simple_plan())
  tab.click("Back to the map")
  drag(tab, (100, 35), (46, 35))
  for _ in 0..2 {
    expect tab.count(css(".survey")) == 0
    tab.set_printing(true)
    expect rows_of(tab, ".centre-lines", 4)[1] == "Road A end 46.00 35.00"
    expect rows_of(tab, ".beacons", 4)[9] == "B6 45.00 70.00 3"
    tab.set_printing(false)
  }

  tab.click("See the draft")
  expect tab.is_checked(tick_box) and tab.is_visible(css(".survey"))
}

fn sketch_of(title: Str) -> Text { "[aria-label='Sketch of {title}']" }

// The setting-out section that's so many from the last, where 1 is the last.
fn from_last(count: Int) -> Text { ".setting-out:nth-last-child({count})" }

test "each plot has a sketch and its sides, and then the water point has" {
  tab = open_sheets(Plan { ..high_street(50), water_point: point(20, 60.5) })
  expect tab.texts(css(".setting-out h3"))
    == List.filled_by(21, i => "Plot {i + 1}") + ["Water point"]
  expect text_of(tab, "{sketch_of("Plot 2")} .label") == "B5 | B6 | B7 | B8 | B9 | B10 | Road A"
  expect tab.attribute(css("{sketch_of("Plot 2")} .sides"), "d")
    == "M26,-54.5 26,-66.5 21.86,-66.5 21.86,-89.5 36.13,-89.5 36.13,-54.5Z"
  expect edges_drawn(tab, "{sketch_of("Plot 2")} .paving").ends_with("54.5")
  expect rows_of(tab, from_last(22), 4) == [
    "B1 B2 35.00 m 0°00′",
    "B2 B3 12.86 m 90°00′",
    "B3 B4 35.00 m 180°00′",
    "B4 B1 12.86 m 270°00′",
  ]
  expect text_of(tab, "{sketch_of("Water point")} .label") == "B51 | B52 | B6 | B5 | Road A"
  expect rows_of(tab, from_last(1), 4)[1] == "B52 B6 12.00 m 90°00′"
}

test "a water point's land moves to the kerb, though its position reads as it was entered" {
  tab = open_plan(Plan { ..priced_street(), water_point: point(40, 59.4), water_point_size: 4 })
  expect edges_drawn(tab, "#map .water-point .fill") == "38 54.5 42 58.5"
  expect text_of(tab, "aside .plot-count") == "22 for 20 members"
  expect tab.count(css("aside .warnings li")) == 0
  tab.click(role(:tab, "Field"))
  tab.type("Pick a part of the field", "Water point")
  expect tab.value("Metres east") == "40" and tab.value("Metres north") == "59.4"
  add_sheets(tab)
  expect text_of(tab, "{from_last(1)} td:nth-child(3)") == "4.00 m | 4.00 m | 4.00 m | 4.00 m"
}

test "land that a plot surrounds is marked as left out" {
  tab = open_sheets(with_an_island())
  expect text_of(tab, "{from_last(2)} :is(h4, td:first-child)")
    == "B1 | C4 | C3 | B2 | Left out | B3 | B4 | B5 | B6"
  expect text_of(tab, "{sketch_of("Plot 1")} .label").ends_with("B6 | Road A | Left out")
  expect text_of(tab, "{from_last(1)} :is(h4, td:first-child)") == "B3 | B4 | B5 | B6"
  expect text_of(tab, "{sketch_of("Water point")} .label").ends_with("Road A")
}

test "a water point's second piece isn't left out" {
  roads = [road((75, 50), (75, 100), width: 3)]
  plan = Plan { ..high_street(50, roads), water_point: point(85, 52), water_point_size: 30 }
  expect text_of(open_sheets(plan), ".setting-out h4") == "Another piece"
}

test "with no road, there are the field's beacons, and only a water point has a sketch" {
  plan = Plan { ..high_street(50), roads: [] }
  tab = open_sheets(plan)
  expect rows_of(tab, ".beacons", 4).size == 4 and tab.count(css(".sketch, .centre-lines")) == 0
  tab.store(:local, "plan", json.encode(Plan { ..plan, water_point: point(20, 20) }))
  expect text_of(tab, ".setting-out h3") == "Water point has no road near it"
  expect text_of(tab, ".sketch .label") == "B1 | B2 | B3 | B4"
}

test "the example's failed plots get no sketch, and each plot is shown on its own road" {
  tab = open_sheets(sample_plan())
  expect tab.count(css(".sketch")) == 57
  expect tab.texts(css(".sketch .label")).filter(label => label.starts_with("Road"))
    == tab.texts(css(".plots td:nth-child(4)")) + ["Road C"]
}

test "names are printed apart and at full size, though their beacons are all but together" {
  tab = open_sheets(Plan {
    ..with_an_island(),
    water_point_size: 1,
    standards: Standards { plot_area: 2099 },
  })

  tab.resize(703, 1000)  // That's the width of A4, inside its margins.
  tab.set_printing(true)
  frame = tab.bounding_box(css(sketch_of("Plot 1")))
  expect tab.bounding_box(css("{from_last(2)} .rings")).x >= frame.x + frame.width
  names = ["B1", "C4", "C3", "B2", "B3", "B4", "B5", "B6", "Road A", "Left out"]
  boxes = names.map(name => tab.bounding_box(css("{sketch_of("Plot 1")} .label", text: name)))
  for i, box in boxes {
    expect box.height >= 12.0 and not boxes[..i].any(other => other.overlaps(box))
    expect frame.x <= box.x and box.x + box.width <= frame.x + frame.width
    expect frame.y <= box.y and box.y + box.height <= frame.y + frame.height
  }
}

test "a thousand plots all have their sheets" {
  set_time_limit(5m)
  tab = open_sheets(vast())
  expect tab.count(css(".sketch")) == 1000 and text_of(tab, "{from_last(1)} h3") == "Plot 1000"
  names = tab.texts(css(".beacons td:first-child"))
  expect Set.of(tab.texts(css(".rings td:first-child")) + ["C1", "C2", "C3", "C4"]).size
    == names.size
}
