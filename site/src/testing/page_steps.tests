// Steps that the page's tests share. Places on the map are in metres east and north.
import json
import test_tabs { BrowserTab, css, open_blank_tab }
import ../geometry/point { point }
import ../plan/plan { Plan }
import ../rules/costs { Prices }
import ./plans { oblong, through_road }
import ./shapes { edges_of }

// One road, 10 m wide, runs through the middle of 100 m by 70 m. It has six plots on each side,
// each 15 m by 30 m.
pub fn simple_plan() -> Plan {
  Plan {
    ..oblong([through_road]),
    name: "Tumaini",
    members: 14,
    prices: Prices {
      land: 1_000_000,
      road_per_metre: 50,
      per_culvert: 700,
      fees_per_plot: 100,
      other: 5,
    },
  }
}

pub fn open_plan(plan: Plan) -> BrowserTab {
  tab = open_blank_tab()
  tab.visit("/")
  tab.store(:local, "plan", json.encode(plan))
  tab
}

pub fn saved_plan(tab: BrowserTab) -> Plan {
  json.try_decode<Plan>(tab.stored(:local, "plan") else "") else panic("no plan is saved")
}

pub fn point_at(tab: BrowserTab, spot: (F64, F64)) { tab.point_at(css("#map"), spot.0, -spot.1) }

pub fn start_drag(tab: BrowserTab, from: (F64, F64), to: (F64, F64)) {
  point_at(tab, from)
  tab.pointer_down()
  point_at(tab, to)
}

pub fn drag(tab: BrowserTab, from: (F64, F64), to: (F64, F64)) {
  start_drag(tab, from, to)
  tab.pointer_up()
}

pub fn click_at(tab: BrowserTab, spot: (F64, F64)) { drag(tab, spot, spot) }

pub fn plots_drawn(tab: BrowserTab) -> Int { tab.count(css("#map .plot")) }
pub fn rejects_drawn(tab: BrowserTab) -> Int { tab.count(css("#map .reject")) }

// The edges of a path that's drawn.
pub fn edges_drawn(tab: BrowserTab, selector: Str) -> Text {
  path = tab.attribute(css(selector), "d") else panic("that's not a path")
  corners = path.replace("M", " ").replace("Z", " ").words().list().map(pair => {
    (east, south) = pair.cut(',')
    point(east.to_float() else 0.0, 0.0 - (south?.to_float() else 0.0))
  })

  edges_of(corners)
}

pub fn text_of(tab: BrowserTab, selector: Str) -> Text { tab.texts(css(selector)).join(" | ") }

pub fn enter(tab: BrowserTab, field: Str, typed: Str) {
  tab.type(field, typed)
  tab.press("enter")
}

// This is for a plan that isn't the example, which would be replaced without asking.
pub fn make_field(tab: BrowserTab, notation: Str, corners: Str) {
  tab.click("New field")
  tab.type("The numbers are", notation)
  tab.type("Corners, in order round the field", corners)
  tab.click("Use these corners")
  tab.click("Go on without saving")
}

// The rows of the tables in an element, with their cells joined by spaces.
pub fn rows_of(tab: BrowserTab, selector: Str, columns: Size) -> List<Text> {
  tab.texts(css("{selector} td")).chunks(columns).map(cells => cells.join(" ").trim())
}
