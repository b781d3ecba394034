// Beacons and their labels, for the map and for the surveyor's sketches.
import ../geometry/point { Point }
import ../geometry/polygon { Polygon }
import ../geometry/segment { segment }
import ../survey/beacons { Outline, Side }
import ./labels { Label, Placed, strokes }
import ./svg { mark_at, reading_angle, sides_path }

// A ring goes clockwise, so this leads out of it.
fn outward(side: Side) -> Point { side.line().direction().turned_left() }

// A beacon that a ring comes to twice is named once.
pub fn name_labels(outline: Outline, with_field_corners: Bool = true) -> List<Label> {
  var names = List<Label>()
  for ring in outline.rings {
    sides = ring.sides()
    for i, side in sides {
      if side.from.is_field_corner and not with_field_corners { continue }
      if names.any(label => label.text == side.from.name) { continue }
      toward = (outward(side) + outward(sides[(i + sides.size - 1) % sides.size])).unit()
      names.push(Label { text: side.from.name, spot: side.line().from, toward })
    }
  }

  names
}

pub fn length_labels(outline: Outline) -> List<Label> {
  outline.sides()
    .map(side => Label.along(side.line(), side.from.mark.length_to(side.to.mark), outward(side)))
}

// The room that an outline's sides take up.
pub fn room_for(outline: Outline, pixel: F64) -> List<Polygon> {
  strokes(outline.sides().map(side => side.line()), pixel)
}

pub view Pegs(outline: Outline, pixel: F64) {
  for index, side in outline.sides() key index {
    <circle class="peg" transform={mark_at(side.from.mark.place(), pixel)} r="3"/>
  }
}

pub view Labels(placed: [Placed], pixel: F64) {
  <path class="leaders" d={sides_path(placed.filter_map(each => each.leader))}/>
  for index, each in placed key index {
    angle = reading_angle(segment(each.label.spot, each.label.spot + each.label.heading))
    <text class="label" transform={mark_at(each.box.middle(), pixel, angle)}>
      {each.label.text}
    </text>
  }
}
