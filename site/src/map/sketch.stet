// A black and white sketch of one piece of land, north up, with its beacons and its road.
import ../geometry/point { Bounds, Point, point }
import ../geometry/polygon { Polygon }
import ../geometry/region { Region }
import ../plan/plan { road_name }
import ../roads/paving { Paving }
import ../survey/beacons { Outline, Ring }
import ./beacon_marks { Labels, Pegs, name_labels, room_for }
import ./camera { Camera }
import ./labels { Label, place }
import ./svg { fill_path, line_path, mark_at, ring_path, sides_path }

// A road that's more metres away than this would shrink the land to a dot.
const furthest_road = 50.0

// The road that some land has most of its boundary on, or else the nearest.
pub fn road_beside(land: Region, pavings: [Paving]) -> Paving? {
  if land.parts.is_empty() { return none }
  pavings
    .filter(paving => gap_between(land, paving) <= furthest_road)
    .max_by(paving => (land.contact_with(paving.surface), -gap_between(land, paving)))
}

fn gap_between(land: Region, paving: Paving) -> F64 {
  gaps = land.parts.flat_map(part => part.edges()).map(edge => edge.gap_to(paving.line).length())
  (gaps.min() else panic("the land has edges")) - paving.width / 2.0
}

fn places(ring: Ring) -> List<Point> { ring.corners.map(beacon => beacon.mark.place()) }

// This is written beside the centre line, where that passes the land.
fn road_label(paving: Paving, corners: [Point]) -> Label {
  middle = Bounds.around(corners).middle()
  (spot, heading) = (paving.line.nearest_to(middle), paving.line.direction())
  toward = heading.turned_left() * if paving.line.leftward(middle) > 0.0 { -1.0 } else { 1.0 }
  Label { text: road_name(paving.road), spot, toward, heading }
}

fn hole_label(ring: Ring) -> Label {
  Label { text: "Left out", spot: Bounds.around(places(ring)).middle(), toward: point(0, 1) }
}

// It's printed at its own size, and is taller where there are many names to make room for.
pub view Sketch(title: Str, outline: Outline, road: Paving?) {
  corners = outline.rings.flat_map(places)
  road_labels = if road is some(paving) { [road_label(paving, corners)].list() } else { [] }
  size = point(400, (24.0 * F64(corners.size)).clamp(200.0, 860.0))
  camera = Camera.fitting(corners + road_labels.map(label => label.spot), size, point(64, 28))
  pixel = camera.pixel
  frame = Polygon.rectangle(camera.middle, point(1, 0), size.x * pixel, size.y * pixel)
  arrow = camera.spot_at(size.x - 14.0, 26)
  taken =
    room_for(outline, pixel) + [Polygon.rectangle(arrow, point(1, 0), 16.0 * pixel, 44.0 * pixel)]
  holes = outline.rings.filter(ring => ring.is_left_out)
  labels = name_labels(outline) + road_labels + holes.map(hole_label)

  <svg class="sketch" viewBox={camera.view_box()} role="img" aria-label="Sketch of {title}">
    if road is some(paving) {
      in_view = paving.surface.within(frame.fences())
      <path class="paving" d={fill_path(in_view)}/>
      <path class="kerb" d={sides_path(in_view.sides())}/>
      <path class="centre-line" d={line_path([paving.line.from, paving.line.to])}/>
    }
    <path class="sides" d={outline.rings.map(ring => ring_path(places(ring))).join("")}/>
    <Labels placed={place(labels, taken, pixel, frame.bounds)} pixel={pixel}/>
    <Pegs outline={outline} pixel={pixel}/>
    <g class="north" transform={mark_at(arrow, pixel)}>
      <path d="M0-4 5 12 0 9-5 12Z"/>
      <text y="-8">"N"</text>
    </g>
  </svg>
}
