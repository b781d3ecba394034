import json
import test_tabs { css }
import ../plan/plan { Standards }
import ../testing/page_steps {
  click_at, edges_drawn, enter, open_plan, saved_plan, simple_plan, text_of,
}
import ../testing/plans { high_street, rectangle, road, slanting, wide_road }

with test_tabs

test "a plot shows its measurements, its share and its way in" {
  roads = [wide_road((5, 0), (5, 70)), wide_road((0, 5), (100, 5)), wide_road((0, 65), (100, 65))]
  tab = open_plan(Plan { ..simple_plan(), roads })
  click_at(tab, (19, 22))
  expect text_of(tab, ".inspector h2") == "Plot 1"
  expect text_of(tab, ".inspector dd")
    == "450 m² | 25.0 m on Road A | Entrance → Road A | KSh 101,451"
  click_at(tab, (37, 22))
  expect text_of(tab, ".inspector dd")
    == "450 m² | 18.0 m on Road B | Entrance → Road A → Road B | KSh 101,451"
  expect tab.attribute(css(".way-in"), "d") == "M0,-35 5,-35 5,-5 5,-5 37,-5 37,-10"
  expect tab.texts(css("#map .label"))[4..] == ["25.00 m", "18.00 m", "25.00 m", "18.00 m"]
  tab.click("Done")
  expect tab.count(css(".inspector, .way-in")) == 0
}

test "a plot is no longer picked once the plots have been cut afresh" {
  tab = open_plan(simple_plan())
  click_at(tab, (20, 50))
  expect text_of(tab, ".inspector h2") == "Plot 2"
  enter(tab, "Plot area (m²)", "600")
  expect tab.count(css(".inspector")) == 0
}

test "a plot that fails says by how much" {
  tab = open_plan(Plan { ..simple_plan(), standards: Standards { min_frontage: 45 } })
  click_at(tab, (20, 50))
  expect text_of(tab, ".inspector p")
    == "This plot has 15.0 m of frontage, and needs 45.0 m to count."
  expect tab.texts(css(".measure")).sorted() == ["15.0 m", "15.0 m", "30.0 m", "30.0 m"]
  expect tab.count(css("#map .label, #map .peg")) == 0
}

test "a plot shows the frontage and the sides that it has without its ribbon" {
  roads = [road((0, 40), (150, 40)), road((70, 0), (70, 100))]
  tab = open_plan(rectangle(point(0, 40), roads))
  click_at(tab, (45, 86))
  expect text_of(tab, ".inspector h2") == "Plot 21"
  expect text_of(tab, ".inspector dd").starts_with("450 m² | 12.8 m on Road B")
  expect tab.texts(css("#map .label"))[4..] == ["12.86 m", "35.00 m", "12.86 m", "35.00 m"]
}

test "a plot that was left with a tail would say so" {
  draft = Draft(simple_plan())
  expect explain(draft, Reject { parcel: draft.plots()[0].parcel, fault: :tail })
    == "A plot can't be under 2 m wide for more than 5 m of its length."
}

test "a plot that was left pinched would say so" {
  draft = Draft(simple_plan())
  expect explain(draft, Reject { parcel: draft.plots()[0].parcel, fault: :pinched })
    == "A cart 2 m across can't get from one part of this plot to another."
}

test "a road's width and ends can be typed, within their limits" {
  tab = open_plan(simple_plan())
  click_at(tab, (50, 35))
  enter(tab, "Width (m)", "6")
  enter(tab, "End east", "80")
  enter(tab, "End east", "2")
  enter(tab, "Width (m)", "0")
  expect edges_drawn(tab, "#map .roads .fill") == "0 32 80 38"
  expect tab.is_visible("A road has to be at least 5 m long.") and tab.value("End east") == "80"
  tab.click("Remove")
  expect saved_plan(tab).roads.is_empty()
}

test "what was typed for one corner doesn't go to the next one that's picked" {
  tab = open_plan(simple_plan())
  click_at(tab, (100, 70))
  tab.type("Metres north", "69")
  click_at(tab, (0, 70))
  expect saved_plan(tab).corners[2..] == [point(100, 69), point(0, 70)]
  expect text_of(tab, ".inspector h2") == "Corner C4" and tab.value("Metres north") == "70"
}

test "each plot shows its own share, to the shilling" {
  tab = open_plan(simple_plan())
  click_at(tab, (67, 50))
  expect text_of(tab, ".inspector h2, .inspector dl div:last-child dd") == "Plot 5 | KSh 83,851"
  click_at(tab, (82, 50))
  expect text_of(tab, ".inspector h2, .inspector dl div:last-child dd") == "Plot 6 | KSh 83,850"
}

test "a plot shows its beacons and its sides, however short they are" {
  tab = open_plan(high_street(50))
  click_at(tab, (6, 80))
  expect text_of(tab, "#map .label") == "B1 | B2 | B3 | B4 | 35.00 m | 12.86 m | 35.00 m | 12.86 m"
  tab.store(:local, "plan", json.encode(Plan { ..high_street(50), water_point: point(20, 60.5) }))
  click_at(tab, (30, 80))
  expect tab.texts(css("#map .label"))[..6] == ["B5", "B6", "B7", "B8", "B9", "B10"]
  expect tab.texts(css("#map .label"))[6..]
    == ["12.00 m", "4.14 m", "23.00 m", "14.27 m", "35.00 m", "10.13 m"]
}

test "a plot's corner that's also the field's is named once" {
  tab = open_plan(slanting())
  click_at(tab, (15, 24))
  expect text_of(tab, "#map .label") == "B1 | B2 | B3 | 30.00 m | 15.00 m | 30.00 m | 15.00 m"
  expect text_of(tab, "#map .beacon-name") == "C1 | C2 | C3 | C4"
}
