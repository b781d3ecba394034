// The committee gets its positions back as it entered them.
import test_tabs { BrowserTab, css, role }
import ../testing/page_steps { enter, make_field, open_plan, rows_of, text_of }
import ../testing/plans { high_street }

with test_tabs

fn by_northing() -> BrowserTab {
  tab = open_plan(high_street(50))
  make_field(
    tab,
    "Northing, then easting, in metres",
    "9837400 272100\n9837400 272250\n9837500 272250\n9837500 272100",
  )
  tab
}

// The draft's table of corners, headings first.
fn corners(tab: BrowserTab) -> List<Text> {
  tab.click("See the draft")
  lines = [text_of(tab, ".sheet .halves th")] + rows_of(tab, ".sheet .halves", 4)
  tab.click("Back to the map")
  lines
}

const northings: List<Text> = [
  "Corner | Northing (m) | Easting (m) | To next",
  "C1 9837400.00 272100.00 150.0 m",
  "C2 9837400.00 272250.00 100.0 m",
  "C3 9837500.00 272250.00 150.0 m",
  "C4 9837500.00 272100.00 100.0 m",
]

test "northings and eastings last through a reload, and in a file" {
  tab = by_northing()
  expect corners(tab) == northings
  tab.reload()
  expect corners(tab) == northings
  tab.click("File")
  tab.click("Save the plan to a file")
  tab.add_file("plan.json", "application/json", tab.downloads()[0].body)
  tab.click("File")
  tab.click("Go back to the example")
  tab.click("Go on without saving")
  expect corners(tab)[..2] == ["Corner | East (m) | North (m) | To next", "C1 14.00 6.00 98.2 m"]
  tab.click("File")
  tab.type(css("input[type=file]"), "plan.json")
  expect corners(tab) == northings
}

test "a corner is typed in the map's metres, and doesn't shift the others" {
  tab = by_northing()
  tab.click(role(:tab, "Field"))
  expect tab.value("C3 east") == "150"
  enter(tab, "C1 east", "-10")
  expect corners(tab)[1] == "C1 9837400.00 272090.00 160.0 m"
  expect corners(tab)[2..4] == northings[2..4]
}

test "a new field replaces the coordinates, and Undo brings them back" {
  tab = by_northing()
  make_field(
    tab,
    "GPS latitude, then longitude",
    "-1.47000, 36.95000\n-1.47000, 36.95135\n-1.46910, 36.95135\n-1.46910, 36.95000",
  )
  degrees = corners(tab)
  expect degrees[0] == "Corner | Latitude (°) | Longitude (°) | To next"
  expect degrees[3] == "C3 -1.4691000 36.9513500 150.2 m"
  tab.click("Undo")
  expect corners(tab) == northings
  tab.click("Redo")
  expect corners(tab) == degrees
}

test "metres east and north keep their own origin" {
  tab = open_plan(high_street(50))
  make_field(tab, "Metres east, then north", "0, 0\n180, 10\n205, 120\n90, 150\n-15, 95")
  expect corners(tab)[5] == "C5 -15.00 95.00 96.2 m"
  tab.click(role(:tab, "Field"))
  expect tab.value("C5 east") == "0"
  tab.click("See the draft")
  tab.click("Beacon list")
  lines = tab.downloads()[0].text().lines().map(line => line.trim().replace("\"", ""))
  expect lines.size == 6 and lines[5] == "C5,-15.00,95.00,"
}

test "a corner's degrees aren't cut short, even on a phone" {
  tab = open_plan(high_street(50))
  make_field(
    tab,
    "GPS latitude, then longitude",
    "-31.47 -136.95\n-31.47 -136.949\n-31.469 -136.95",
  )
  tab.click("See the draft")
  tab.resize(each(360, 703, 1280), 800)
  expect not tab.overflows_horizontally(css(".corners tr:first-child td:nth-child(3)"))
}

test "a field that's entered as south of the equator is printed there" {
  tab = open_plan(high_street(50))
  make_field(
    tab,
    "GPS latitude, then longitude",
    "S 1.47000 36.95000\nS 1.47000 36.95135\nS 1.46950 36.95135\nS 1.46910 36.95000",
  )
  expect corners(tab)[1] == "C1 -1.4700000 36.9500000 150.2 m"
}

test "corners are named in the order that they're entered, whatever names they came with" {
  tab = open_plan(high_street(50))
  make_field(tab, "Metres east, then north", "C3 0,0\nC4 150,0\nC1 150,100\nC2 0,100")
  tab.click(role(:tab, "Field"))
  expect text_of(tab, "aside td:first-child") == "C1 | C2 | C3 | C4"
  expect tab.value("C1 east") == "0" and tab.value("C3 east") == "150"
  places = ["C1 0.00 0.00", "C2 150.00 0.00", "C3 150.00 100.00", "C4 0.00 100.00"]
  for i, row in corners(tab)[1..] { expect row.starts_with(places[i]) }
  tab.click("See the draft")
  tab.click("Add the surveyor's sheets")
  expect rows_of(tab, ".beacons", 4) == places.map(place => "{place}")
}
