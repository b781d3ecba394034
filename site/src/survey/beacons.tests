import ../geometry/point { point }
import ../geometry/polygon { signed_area }
import ../plan/plan { Plan }
import ../plan/sample { sample_plan }
import ../testing/plans { high_street, road, slanting, with_an_island }

fn names(outline: Outline) -> Text {
  outline.rings
    .map(ring => {
      listed = ring.corners.map(beacon => beacon.name).join(" ")
      if ring.is_left_out { "without {listed}" } else { listed }
    })
    .join(", ")
}

fn places(ring: Ring) -> Text {
  ring.corners.map(beacon => "({beacon.mark.place().x}, {beacon.mark.place().y})").join(" ")
}

fn sides(ring: Ring) -> List<Text> {
  ring.sides().map(side => {
    "{side.from.mark.length_to(side.to.mark)} at {side.from.mark.bearing_to(side.to.mark)}"
  })
}

test "neighbours share their beacons, and sides go by the rounded places" {
  beacons = Beacons(Draft(high_street(50)))
  expect beacons.plots.size == 22 and beacons.all.size == 52
  expect beacons.plots[..2].map(names) == ["B1 B2 B3 B4", "B4 B3 B5 B6"]
  expect places(beacons.plots[0].rings[0]) == "(0, 54.5) (0, 89.5) (12.86, 89.5) (12.86, 54.5)"
  expect sides(beacons.plots[0].rings[0])
    == ["35.00 m at 0°00′", "12.86 m at 90°00′", "35.00 m at 180°00′", "12.86 m at 270°00′"]
  expect sides(beacons.plots[1].rings[0])[1] == "12.85 m at 90°00′"
  expect beacons.plots[11].rings[0].corners[0]
    == Beacon { name: "B25", mark: Mark.at(point(137.14, 10.5)) }
  expect beacons.water_point.rings.is_empty()
}

test "a neighbour's beacon on a straight side isn't a corner" {
  beacons = Beacons(Draft(Plan { ..high_street(50), water_point: point(20, 60.5) }))
  expect beacons.plots.size == 21 and beacons.all.size == 56
  expect beacons.plots[..2].map(names) == ["B1 B2 B3 B4", "B5 B6 B7 B8 B9 B10"]
  expect places(beacons.plots[1].rings[0])
    == "(26, 54.5) (26, 66.5) (21.86, 66.5) (21.86, 89.5) (36.13, 89.5) (36.13, 54.5)"
  expect names(beacons.water_point) == "B51 B52 B6 B5"
  expect places(beacons.water_point.rings[0]) == "(14, 54.5) (14, 66.5) (26, 66.5) (26, 54.5)"
}

test "the field's corners keep their names in a plot" {
  beacons = Beacons(Draft(slanting()))
  expect beacons.plots.size == 4 and beacons.all.size == 12
  expect names(beacons.plots[0]) == "B1 C4 B2 B3" and names(beacons.plots[3]) == "B7 B6 C3 B8"
  expect places(beacons.plots[0].rings[0]) == "(18, 7.2) (0, 31.2) (12, 40.2) (30, 16.2)"
  expect sides(beacons.plots[0].rings[0])
    == ["30.00 m at 323°08′", "15.00 m at 53°08′", "30.00 m at 143°08′", "15.00 m at 233°08′"]
}

test "land that a plot surrounds is left out" {
  beacons = Beacons(Draft(with_an_island()))
  expect beacons.plots.map(names) == ["B1 C4 C3 B2, without B3 B4 B5 B6"]
  expect beacons.plots[0].rings.map(places)
    == ["(0, 9) (0, 44) (60, 44) (60, 9)", "(24, 20) (24, 32) (36, 32) (36, 20)"]
  expect names(beacons.water_point) == "B3 B4 B5 B6"
}

test "a water point that a road cuts in two has a ring for each piece" {
  roads = [road((75, 50), (75, 100), width: 3)]
  plan = Plan { ..high_street(50, roads), water_point: point(85, 52), water_point_size: 30 }
  expect Beacons(Draft(plan)).water_point.rings.map(places) == [
    "(70, 54.5) (70, 84.5) (73.5, 84.5) (73.5, 54.5)",
    "(76.5, 54.5) (76.5, 84.5) (100, 84.5) (100, 54.5)",
  ]
}

test "with no plot that counts, only the field's corners have beacons" {
  draft = Draft(Plan { ..high_street(50), entrance: point(0, 10) })
  expect draft.rejects().size == 22
  expect Beacons(draft).all.map(beacon => beacon.name) == ["C1", "C2", "C3", "C4"]
}

test "each of the example's plots has its area inside its beacons" {
  beacons = Beacons(Draft(sample_plan()))
  expect beacons.plots.size == 56
  for outline in beacons.plots {
    [ring] = outline.rings else panic("no plot has a hole")
    expect signed_area(ring.corners.map(beacon => beacon.mark.place())).is_near(-450, 1)
  }
}
