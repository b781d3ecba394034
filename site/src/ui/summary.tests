import test_tabs { css }
import ../geometry/point { point }
import ../plan/plan { Plan }
import ../testing/page_steps { drag, open_plan, simple_plan, text_of }
import ../testing/shapes { points }

with test_tabs

test "the headline counts the plots and gives the cost of one" {
  tab = open_plan(simple_plan())
  expect text_of(tab, "aside .headline dd")
    == "12 for 14 members | 2 members have no plot | KSh 83,851 | for 450 m²"
  drag(tab, (0, 35), (8, 35))
  expect text_of(tab, "aside .headline dd")
    == "0 for 14 members | 14 members have no plot | — | for 450 m²"
  expect text_of(tab, "aside .warnings li")
    == "No road reaches the entrance. | 12 plots don't count: no way in."
}

expect verdict(12, 12) == "Everyone has a plot" and verdict(12, 9) == "Enough, with 3 spare"

test "the land's uses add up to the field" {
  tab = open_plan(Plan {
    ..simple_plan(),
    stream: points([(50, 0), (50, 70)]),
    water_point: point(94, 46),
  })

  expect text_of(tab, "aside .land-use dt")
    == "Plots | Roads | Stream bank | Water point | Failed plots | Left over | Whole field"
  expect text_of(tab, "aside .land-use dd:last-child")
    == "3,600 m² | 1,000 m² | 1,200 m² | 144 m² | 0 m² | 1,056 m² | 7,000 m²"
  expect text_of(tab, "aside .land-use .muted")
    == "51.4% | 14.3% | 17.1% | 2.1% | 0.0% | 15.1% | 1.73 acres"
}

test "the bar is divided as the field is" {
  tab = open_plan(simple_plan())
  whole = tab.bounding_box(css("aside .bar")).width
  expect tab.bounding_box(css("aside .bar [data-use=plots]")).width
    .is_near(whole * 5400.0 / 7000.0, 1)
  expect tab.bounding_box(css("aside .bar [data-use=roads]")).width.is_near(whole / 7.0, 1)
}
