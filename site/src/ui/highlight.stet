// Marks on the map for whatever has been picked.
import ../geometry/region { Region }
import ../layout/draft { Draft }
import ../layout/way_in { way_in_points }
import ../map/svg { fill_path, line_path, mark_at, reading_angle, sides_path }
import ./planner { Choice }

pub view Highlight(draft: Draft, choice: Choice, pixel: F64) {
  match choice {
    :parcel(id) => {
      if draft.plots().first_where(plot => plot.parcel.id == id) is some(plot) {
        <path class="way-in" d={line_path(way_in_points(draft, plot))}/>
      }
      <Measured land={draft.layout.ground.land_of(:plot(id))} pixel={pixel}/>
    }
    :part(:road(road)) => for index, paving in draft.layout.pavings key index {
      if paving.road == road {
        <path class="outline" d={sides_path(paving.surface.sides())}/>
      }
    }
    :part(:water_point) => <path
      class="outline"
      d={sides_path(draft.layout.ground.land_of(:water_point).sides())}
    />
    :part(_) => {}
  }
}

// A parcel's outline, with the length of each side that has room for it.
view Measured(land: Region, pixel: F64) {
  sides = land.sides()

  <path class="wash" d={fill_path(land)}/>
  <path class="outline" d={sides_path(sides)}/>
  for index, side in sides key index {
    if side.length() < 24.0 * pixel { continue }
    spot = side.middle() + side.direction().turned_left() * (-9.0 * pixel)
    <text class="measure" transform={mark_at(spot, pixel, reading_angle(side))}>
      "{side.length().to_fixed(1)} m"
    </text>
  }
}
