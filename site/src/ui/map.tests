import json
import test_tabs { css }
import ../geometry/point { point }
import ../plan/plan { Plan }
import ../testing/page_steps {
  click_at, drag, edges_drawn, enter, open_plan, plots_drawn, point_at, rejects_drawn, saved_plan,
  simple_plan, start_drag, text_of,
}
import ../testing/plans { road, strip }
import ../testing/shapes { points }

with test_tabs

test "plots, houses and roads are drawn where they are" {
  tab = open_plan(simple_plan())
  expect tab.texts(css("#map .plot text")) == List.filled_by(12, i => "{i + 1}")
  expect edges_drawn(tab, "#map [data-number='2'] .fill") == "15 40 30 70"
  expect edges_drawn(tab, "#map [data-number='2'] .house") == "18.5 50 26.5 60"
  expect edges_drawn(tab, "#map [data-number='7'] .edge") == "85 0 100 30"
  expect edges_drawn(tab, "#map .roads .fill") == "0 30 100 40"
  expect tab.texts(css("#map .side-length")) == ["100.0 m", "70.0 m", "100.0 m"]
}

test "the plots follow a drag, which is saved only when it ends" {
  tab = open_plan(simple_plan())
  start_drag(tab, (100, 35), (46, 35))
  expect plots_drawn(tab) == 6 and saved_plan(tab) == simple_plan()
  tab.pointer_up()
  tab.reload()
  expect plots_drawn(tab) == 6
}

test "no plot counts once the road is pulled away from the entrance" {
  tab = open_plan(simple_plan())
  drag(tab, (0, 35), (8, 35))
  expect plots_drawn(tab) == 0 and rejects_drawn(tab) == 12
  expect tab.texts(css("#map .road-name")) == ["Road A is cut off"]
}

test "Escape gives up a drag, however the pointer moves afterwards" {
  tab = open_plan(simple_plan())
  start_drag(tab, (100, 35), (46, 35))
  tab.press("escape")
  point_at(tab, (30, 35))
  tab.pointer_up()
  expect plots_drawn(tab) == 12 and saved_plan(tab) == simple_plan()
}

test "a drag is dropped if another tab changes the plan meanwhile" {
  tab = open_plan(simple_plan())
  theirs = Plan { ..simple_plan(), roads: [] }
  start_drag(tab, (100, 35), (46, 35))
  tab.store(:local, "plan", json.encode(theirs))
  point_at(tab, (30, 35))
  tab.pointer_up()
  expect saved_plan(tab) == theirs
}

test "a second finger or a cancelled touch leaves the plan alone" {
  tab = open_plan(simple_plan())
  tab.finger_down(css("#map"), 100, -35)
  tab.finger_move(css("#map"), 46, -35)
  expect plots_drawn(tab) == 6
  tab.cancel_touch()
  expect plots_drawn(tab) == 12
  tab.finger_down(css("#map"), 100, -35)
  tab.finger_move(css("#map"), 46, -35)
  tab.finger_down(css("#map"), 20, -10, finger: 2)
  tab.finger_up(finger: 2)
  tab.finger_up()
  expect plots_drawn(tab) == 12 and saved_plan(tab) == simple_plan()
}

test "a corner can't be dragged across the far side" {
  tab = open_plan(simple_plan())
  start_drag(tab, (100, 0), (50, 75))
  expect tab.texts(css(".hint")) == ["The field's sides can't cross or touch each other."]
  tab.pointer_up()
  expect saved_plan(tab).corners.size == 4 and tab.count(css(".hint.problem")) == 0
}

test "the tools add a road, a stream and a water point" {
  tab = open_plan(simple_plan())
  tab.click("Road")
  drag(tab, (50, 35.5), (50.2, 69.5))
  expect edges_drawn(tab, "#map .roads .fill") == "0 30 100 70"
  tab.click("Stream")
  drag(tab, (85, -3), (85, 20))
  expect saved_plan(tab).stream.size == 2
  tab.click("Water point")
  click_at(tab, (20, 20))
  plan = saved_plan(tab)
  expect plan.roads.size == 2 and plan.roads[1].from.y == 35.0 and plan.roads[1].to.y == 70.0
  expect plan.water_point is some(spot) and spot.distance_to(point(20, 20)) < 0.3
  expect tab.attribute("Move", "aria-pressed") == "true"
}

test "a click with the road tool draws nothing" {
  tab = open_plan(simple_plan())
  tab.click("Road")
  click_at(tab, (50, 10))
  expect saved_plan(tab) == simple_plan() and tab.attribute("Road", "aria-pressed") == "true"
}

test "dragging bare ground moves the view and not the plan" {
  tab = open_plan(simple_plan())
  fitted = tab.attribute(css("#map"), "viewBox")
  drag(tab, (20, 15), (40, 15))
  expect tab.attribute(css("#map"), "viewBox") != fitted and saved_plan(tab) == simple_plan()
}

test "the stream, its banks and the water point are drawn where they are" {
  tab = open_plan(Plan {
    ..simple_plan(),
    stream: points([(50, -5), (50, 75)]),
    water_point: point(90, 47),
  })

  expect edges_drawn(tab, "#map .stream") == "50 -5 50 75"
  expect edges_drawn(tab, "#map .stream-bank .fill") == "40 0 60 70"
  expect edges_drawn(tab, "#map .water-point .fill") == "84 40 96 52"
  expect edges_drawn(tab, "#map .boundary") == "0 0 100 70"
}

test "holding Alt stops a road from snapping" {
  tab = open_plan(simple_plan())
  tab.key_down("alt")
  drag(tab, (100, 35), (46, 35.4))
  tab.key_up("alt")
  expect saved_plan(tab).roads[0].to.y > 35.2
  drag(tab, (46, 35.4), (60, 35.4))
  expect saved_plan(tab).roads[0].to.y == 35.0
}

test "a road that's drawn along a new field's side settles inside it" {
  tab = open_plan(simple_plan())
  tab.click("New field")
  tab.type("Corners, in order round the field", "0 0\n200 0\n200 40\n0 40")
  tab.click("Use these corners")
  tab.click("Go on without saving")
  tab.click("Road")
  drag(tab, (0, 0), (200, 0))
  expect saved_plan(tab).entrance == point(100, 0)
  expect saved_plan(tab).roads == [road((0, 4.5), (200, 4.5))]
  expect plots_drawn(tab) == 13 and text_of(tab, "aside .land-use dd").contains("1,800 m²")
  expect text_of(tab, "#map .road-name") == "Road A" and text_of(tab, "aside .warnings li") == ""
}

test "two roads that are drawn to an inward corner join, and one Undo takes back the second drag" {
  corners = points([(0, 0), (75, 3), (150, 0), (150, 100), (0, 100)])
  tab = open_plan(Plan { corners, entrance: point(37.5, 1.5) })
  tab.click("Road")
  drag(tab, (0, 0), (75, 3))
  with_one_road = saved_plan(tab)
  tab.click("Road")
  drag(tab, (75, 3), (150, 0))
  expect text_of(tab, "#map .road-name") == "Road A | Road B" and plots_drawn(tab) >= 10
  expect text_of(tab, "aside .warnings li") == ""
  tab.click("Undo")
  expect saved_plan(tab) == with_one_road
}

test "a road doesn't settle if Alt is held, or if it's typed or nudged into place" {
  tab = open_plan(Plan { ..strip(road_north: 20), entrance: point(0, 2) })
  tab.key_down("alt")
  drag(tab, (60, 20), (60, 1))
  tab.key_up("alt")
  expect saved_plan(tab).roads[0].from.y.is_near(1, 0.3)
  for (field, typed) in [
    ("Start east", "0"), ("End east", "200"), ("Start north", "2"), ("End north", "2"),
  ] {
    enter(tab, field, typed)
  }

  expect saved_plan(tab) == strip(road_north: 2) and plots_drawn(tab) == 0
  expect text_of(tab, "aside .warnings li").starts_with("Road A has 6.5 m of its 9.0 m")
  click_at(tab, (60, 2))
  tab.press("up")
  expect saved_plan(tab).roads == [road((0, 2), (200, 3))]
}
