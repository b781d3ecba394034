import ../geometry/point { point }
import ../plan/plan { Plan }
import ../plan/sample { sample_plan }
import ../testing/plans { necked, oblong, road, strip, through_road, wide_road }
import ../testing/shapes { points }

fn warnings_for(plan: Plan) -> List<Text> { warnings(Draft(plan)) }

fn with_water_at(x: F64, y: F64) -> List<Text> {
  warnings_for(Plan { ..oblong([through_road]), water_point: point(x, y) })
}

expect warnings_for(oblong([through_road])) == []

expect warnings_for(oblong([]))
  == ["There are no roads in the field yet. Draw one from the entrance."]

expect warnings_for(oblong([wide_road((6, 35), (100, 35))]))
  == ["No road reaches the entrance.", "12 plots don't count: no way in."]

expect warnings_for(oblong([
  through_road,
  wide_road((95, 50), (95, 70)),
  wide_road((0, -9), (50, -9)),
])) == ["Road B isn't connected to the entrance.", "Road C is outside the field."]

expect with_water_at(94, 46) == [] and with_water_at(94, 42) == []
expect with_water_at(94, 60) == ["The water point has no way in. Move it beside a connected road."]
expect with_water_at(98, 46)[0].starts_with("The water point overlaps")

test "a road with a stretch beyond a neighbour's land is partly cut off" {
  corners = points([(0, 0), (100, 0), (100, 70), (52, 70), (52, 20), (50, 20), (50, 70), (0, 70)])
  expect warnings_for(Plan { ..oblong([through_road]), corners })[0]
    == "Part of Road A isn't connected to the entrance."
}

fn narrow_warning(letter: Str, least: Str) -> Text {
  "Road {letter} has {least} m of its 9.0 m width in the field, at its narrowest. "
    + "A narrow part gives no frontage and no way through."
}

expect warnings_for(strip(road_north: 2))[0] == narrow_warning("A", "6.5")
expect warnings_for(strip(road_north: 4.39))[0] == narrow_warning("A", "8.8")
expect warnings_for(strip(road_north: 4.5)) == [] and warnings_for(strip(road_north: 4.4)) == []
expect warnings_for(sample_plan()).all(warning => not warning.contains("Road"))

test "beyond a neck, neither the plots nor the water point have a way in" {
  expect warnings_for(Plan { ..necked(), water_point: point(144, 60.5) }) == [
    narrow_warning("A", "1.0"),
    "Part of Road A isn't connected to the entrance.",
    "10 plots don't count: no way in.",
    "The water point has no way in. Move it beside a connected road.",
  ]
}

test "a water point has no way in from a narrow part, though the road is connected" {
  roads = [road((0, 20), (200, 0))]
  plan = Plan { ..strip(road_north: 20), roads }
  expect warnings_for(Plan { ..plan, water_point: point(100, 20) })
    == [narrow_warning("A", "4.5"), "1 plot doesn't count: too little frontage."]
  expect warnings_for(Plan { ..plan, water_point: point(185, 12) }) == [
    narrow_warning("A", "4.5"),
    "1 plot doesn't count: too little frontage.",
    "The water point has no way in. Move it beside a connected road.",
  ]
}

test "slicing stops at its limit, and says so" {
  set_time_limit(120s)
  draft = Draft(Plan {
    corners: points([(0, 0), (5000, 0), (5000, 200), (0, 200)]),
    entrance: point(0, 40),
    roads: [
      wide_road((0, 40), (5000, 40)), wide_road((9, 40), (9, 140)),
      wide_road((0, 140), (5000, 140)),
    ],
  })

  expect draft.plots().size == 1000
  expect warnings(draft) == ["Slicing stopped at 1,000 plots, which is the most this page can do."]
}
