import ../geometry/point { point }
import ../plan/plan { Standards }
import ../rules/allotment { Fault }
import ../rules/ground { square_metre }
import ../testing/plans { oblong, through_road, wide_road }
import ../testing/shapes { edges_of, points }

fn plot_edges(layout: Layout) -> List<Text> {
  layout.allotment.plots.map(plot => edges_of(plot.parcel.land.corners()))
}

fn faults_of(layout: Layout) -> List<Fault> { layout.allotment.rejects.map(reject => reject.fault) }

test "one road has a row on each side, numbered up one and back down the other" {
  layout = lay_out(oblong([through_road]))
  edges = plot_edges(layout)
  expect edges.size == 12 and faults_of(layout).is_empty()
  expect [edges[0], edges[5], edges[6], edges[11]]
    == ["0 40 15 70", "75 40 90 70", "85 0 100 30", "10 0 25 30"]
  expect layout.allotment.plots.all(plot => plot.frontage.length == 15)
  expect layout.ground.area_of(:leftover) == 600 * square_metre
}

test "boundaries slide to keep the area when the road moves" {
  edges =
    plot_edges(lay_out(Plan { ..oblong([wide_road((0, 40), (100, 40))]), entrance: point(0, 40) }))
  expect edges.size == 5 + 7
  expect [edges[0], edges[5]] == ["0 45 18 70", "87.1 0 100 35"]
}

test "roads that face each other share the block between them" {
  roads = [wide_road((5, 0), (5, 70)), wide_road((0, 5), (100, 5)), wide_road((0, 65), (100, 65))]
  edges = plot_edges(lay_out(oblong(roads)))
  expect edges.size == 10 and edges.has("10 10 28 35") and edges.has("10 35 28 60")
}

test "no plot counts on a road that doesn't reach the entrance" {
  layout = lay_out(Plan { ..oblong([through_road]), entrance: point(0, 60) })
  expect plot_edges(layout).is_empty() and faults_of(layout) == List.filled(12, Fault.no_way_in)
}

test "plots that can't meet the standards are shown with their faults" {
  wide = lay_out(Plan { ..oblong([through_road]), standards: Standards { min_frontage: 45 } })
  grand = lay_out(Plan {
    ..oblong([through_road]),
    standards: Standards { house_width: 28, house_depth: 28 },
  })

  expect plot_edges(wide).is_empty() and faults_of(wide) == List.filled(12, Fault.short_frontage)
  expect plot_edges(grand).is_empty() and faults_of(grand) == List.filled(12, Fault.no_room)
}

test "the stream's banks and the water point are kept out of the plots" {
  plan = Plan {
    ..oblong([through_road]),
    stream: points([(50, 0), (50, 70)]),
    water_point: point(6, 46),
  }

  layout = lay_out(plan)
  expect layout.ground.area_of(:stream_bank) == 20 * 60 * square_metre
  expect layout.ground.area_of(:water_point) == 144 * square_metre
  expect layout.ground.area_of(:road) == 1000 * square_metre
  expect plot_edges(layout).size == 8
}

test "a field with no roads is all left over" {
  expect lay_out(oblong([])).ground.area_of(:leftover) == 7000 * square_metre
}

test "plots in facing rows of different lengths have no notches" {
  roads = [wide_road((5, 0), (5, 70)), wide_road((0, 5), (100, 5)), wide_road((0, 65), (90, 65))]
  expect lay_out(oblong(roads)).allotment.plots.all(plot => plot.parcel.land.sides().size == 4)
}

test "the two sides of a bend don't take land from each other" {
  layout = lay_out(oblong([wide_road((0, 35), (70, 35)), wide_road((70, 35), (100, 47))]))
  expect layout.allotment.plots.first_items(4).all(plot => plot.parcel.land.sides().size == 4)
}
