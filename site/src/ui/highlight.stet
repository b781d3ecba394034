// Marks on the map for whatever has been picked.
import ../editing/grips { handles }
import ../geometry/point { Bounds, point }
import ../geometry/polygon { Polygon }
import ../geometry/region { Region }
import ../layout/draft { Draft }
import ../layout/way_in { way_in_points }
import ../map/beacon_marks { Labels, Pegs, length_labels, name_labels, room_for }
import ../map/drawing { corner_name_spots, number_boxes }
import ../map/labels { Label, Spared, box_for, place, slid_clear }
import ../map/svg { fill_path, line_path, mark_at, reading_angle, sides_path }
import ../plan/field { corner_name }
import ../survey/beacons { Outline }
import ./planner { Choice }

// These are in pixels.
const handle_size = 11.0
const measure_offset = 9.0  // From a failed plot's side to the middle of its length.

// The room for each corner's name is measured on this, which has two digits.
const typical_corner_name = corner_name(9)

pub view Highlight(draft: Draft, choice: Choice, pixel: F64) {
  match choice {
    :parcel(id) => {
      land = draft.layout.ground.land_of(:plot(id))
      if draft.plots().find_where(plot => plot.parcel.id == id) is some(index) {
        <path class="way-in" d={line_path(way_in_points(draft, draft.plots()[index]))}/>
        <Washed land={land}/>
        <Pegged draft={draft} outline={planner.beacons.plots[index]} pixel={pixel}/>
      } else {
        <Washed land={land}/>
        <Measured land={land} numbers={number_boxes(draft, pixel)} pixel={pixel}/>
      }
    }
    :part(:road(road)) => for index, paving in draft.layout.pavings key index {
      if paving.road == road {
        <path class="outline" d={sides_path(paving.surface.sides())}/>
      }
    }
    :part(:water_point) => <path
      class="outline"
      d={sides_path(draft.layout.ground.land_of(:water_point).sides())}
    />
    :part(_) => {}
  }
}

view Washed(land: Region) {
  <path class="wash" d={fill_path(land)}/>
  <path class="outline" d={sides_path(land.sides())}/>
}

// A plot's beacons and the lengths between them. The map has named the field's corners already.
view Pegged(draft: Draft, outline: Outline, pixel: F64) {
  names = name_labels(outline, with_field_corners: false)
  named =
    corner_name_spots(draft.plan, pixel).map(spot => box_for(typical_corner_name, spot, pixel))
  placed = place(
    names + length_labels(outline),
    room_for(outline, pixel) + named,
    pixel,
    spared: spared_on_map(draft, pixel),
  )

  <Labels placed={placed} pixel={pixel}/>
  <Pegs outline={outline} pixel={pixel}/>
}

// A label that leaves a number mustn't end up under a handle, or in the margin round the field,
// where the inspector or the frame's edge may hide it.
fn spared_on_map(draft: Draft, pixel: F64) -> Spared {
  size = handle_size * pixel
  knobs = handles(draft.plan, pixel).map(it => Polygon.rectangle(it.spot, point(1, 0), size, size))
  Spared {
    numbers: number_boxes(draft, pixel),
    handles: knobs,
    within: Bounds.around(draft.plan.corners),
  }
}

// A failed plot has no beacons, and just the length of each side that has room for it.
view Measured(land: Region, numbers: [Polygon], pixel: F64) {
  for index, side in land.sides() key index {
    if side.length() < 24.0 * pixel { continue }
    label = Label.along(side, "{side.length().to_fixed(1)} m", -side.direction().turned_left())
    spot = slid_clear(label, measure_offset, numbers, pixel)?.middle()
      else (label.spot + label.toward * (measure_offset * pixel))
    <text class="measure" transform={mark_at(spot, pixel, reading_angle(side))}>{label.text}</text>
  }
}
