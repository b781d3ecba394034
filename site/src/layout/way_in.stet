// A plot's way in, as a line to draw and as words.
import ../geometry/point { Point }
import ../plan/plan { road_name }
import ../rules/allotment { Plot }
import ./draft { Draft }

// The turns from the entrance to the middle of the plot's front.
pub fn way_in_points(draft: Draft, plot: Plot) -> List<Point> {
  lines = plot.way_in.map(index => draft.layout.site.stretches[index].line)
  var points: List<Point> = [draft.plan.gate(), lines[0].nearest_to(draft.plan.gate())]
  for i in 1..lines.size {
    turn = lines[i - 1].gap_to(lines[i])
    points.extend([turn.from, turn.to])
  }

  street = lines[lines.size - 1]
  fronts = plot.parcel.land.sides().map(side => side.middle())
  front = fronts.min_by(spot => street.distance_to(spot)) else panic("a plot has sides")
  points + [street.nearest_to(front), front]
}

pub fn way_in_words(draft: Draft, plot: Plot) -> Text {
  "Entrance → {plot.way_in.map(stretch => road_name(draft.road_of(stretch))).join(" → ")}"
}
