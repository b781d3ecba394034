// Whatever a mouse can do or find out on the map, done with the keyboard alone.
import test_tabs { BrowserTab, css, role }
import ../editing/grips { Grip, Handle, drag, handles }
import ../geometry/point { point }
import ../plan/plan { Plan, Standards }
import ../testing/page_steps { enter, open_plan, saved_plan, simple_plan, text_of }
import ../testing/shapes { points }

with test_tabs

fn open_field_tab(plan: Plan) -> BrowserTab {
  tab = open_plan(plan)
  tab.press_in(role(:tab, "Plots"), "right")
  tab
}

fn push(tab: BrowserTab, button: Str) { tab.press_in(role(:button, button), "enter") }

test "the entrance can be moved" {
  tab = open_field_tab(simple_plan())
  tab.type("Pick a part of the field", "Entrance")
  enter(tab, "Metres north", "20")
  expect saved_plan(tab).entrance == point(0, 20)
}

test "a stream and a water point can be set aside" {
  tab = open_field_tab(simple_plan())
  push(tab, "Add a stream")
  tab.press("left")
  push(tab, "Add a water point")
  tab.press("up")
  expect saved_plan(tab).stream == points([(50, 70), (49, 0)])
  expect saved_plan(tab).water_point == point(50, 36)
}

test "a plot that fails says why" {
  tab = open_plan(Plan { ..simple_plan(), standards: Standards { min_frontage: 45 } })
  tab.type("Pick a plot", "Failed plot 2")
  expect text_of(tab, ".inspector p")
    == "This plot has 15.0 m of frontage, and needs 45.0 m to count."
}

fn busy_plan() -> Plan {
  Plan {
    ..simple_plan(),
    stream: points([(90, 0), (90, 30), (96, 70)]),
    water_point: point(20, 46),
  }
}

// Does what dragging a grip would, and gives the name of what's then picked. A new kind of grip
// won't compile until it has a way here.
fn take_hold(tab: BrowserTab, grip: Grip) -> Text {
  (parts, name) = (
    "Pick a part of the field",
    match grip.part(busy_plan()) {
      :corner(i) => "Corner C{i + 1}"
      :gate => "Entrance"
      :road(_) => "Road A"
      :stream_point(i) => "Stream point {i + 1}"
      :water_point => "Water point"
    },
  )

  match grip {
    :whole(:road(_)) | :road_start(_) | :road_end(_) => {
      tab.press_in(role(:tab, "Field"), "right")
      push(tab, name)
    }
    :whole(_) => tab.type(parts, name)
    :new_corner(i) => {
      tab.type(parts, "Corner C{i}")
      push(tab, "Add a corner")
    }
    :new_stream_point(i) => {
      tab.type(parts, "Stream point {i}")
      push(tab, "Add a bend")
    }
    :new_road | :new_stream | :new_water_point => panic("these are tools, and have their own tests")
  }

  name
}

test "each mark on the map can be taken hold of, and does what dragging it would" {
  set_time_limit(120s)
  others = [Grip.whole(:gate), :whole(:water_point), :whole(:road(0))].map(grip => Handle {
    grip,
    spot: point(0, 0),
  })

  marks = handles(busy_plan(), 0.01) + others
  mark = marks[each(0..marks.size)]
  tab = open_field_tab(busy_plan())
  name = take_hold(tab, mark.grip)
  expect text_of(tab, ".inspector h2").starts_with(name)
  var expected = busy_plan()
  drag(edit expected, mark.grip, mark.spot, mark.spot, 0)
  drag(edit expected, :whole(mark.grip.part(expected)), point(0, 0), point(0, 1), 0)
  tab.press_in("Done", "up")
  expect saved_plan(tab) == expected
}

test "each plot can be picked, and shows its own share" {
  tab = open_plan(simple_plan())
  for number in 1..=12 {
    tab.type("Pick a plot", "Plot {number}")
    expect text_of(tab, ".inspector h2, .inspector dl div:last-child dd")
      == "Plot {number} | KSh {if number <= 5 { "83,851" } else { "83,850" }}"
  }
}

test "a map that's zoomed in can be panned, each way and back" {
  tab = open_plan(simple_plan())
  push(tab, "Zoom in")
  (key, back, east, north) = each(("right", "left", 1.0, 0.0), ("up", "down", 0.0, 1.0))
  before = tab.bounding_box(css("#map .field-land"))
  tab.press(key)
  after = tab.bounding_box(css("#map .field-land"))
  expect (before.x - after.x).is_near(60.0 * east, 1)
    and (after.y - before.y).is_near(60.0 * north, 1)
  tab.press(back)
  expect tab.bounding_box(css("#map .field-land")).x.is_near(before.x, 1)
  expect saved_plan(tab) == simple_plan()
}
