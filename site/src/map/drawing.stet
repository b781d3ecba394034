// The picture of a draft, for the screen and for paper. `pixel` is the size of a pixel in metres.
import ../editing/grips { gate_mark }
import ../geometry/point { Point }
import ../geometry/polygon { Polygon }
import ../geometry/region { Region }
import ../geometry/segment { ring }
import ../layout/draft { Draft }
import ../plan/field { corner_name }
import ../plan/plan { Plan, road_name }
import ../rules/allotment { Parcel }
import ./camera { Camera }
import ./labels { number_box }
import ./svg { bearing, fill_path, line_path, mark_at, reading_angle, ring_path, sides_path }

pub view Drawing(draft: Draft, pixel: F64) {
  <g class="drawing">
    <path class="field-land" d={ring_path(draft.plan.corners)}/>
    <path class="leftover" d={ring_path(draft.plan.corners)}/>
    <Land kind="stream-bank" land={draft.layout.ground.land_of(:stream_bank)}/>
    <path class="stream" d={line_path(draft.plan.stream)}/>
    for index, reject in draft.rejects() key index {
      <Reject parcel={reject.parcel} pixel={pixel}/>
    }
    for index, plot in draft.plots() key index {
      <Plot parcel={plot.parcel} number={index + 1} pixel={pixel}/>
    }
    <Roads draft={draft}/>
    <Land kind="water-point" land={draft.layout.ground.land_of(:water_point)}/>
    if draft.layout.ground.land_of(:water_point).middle() is some(spot) {
      <path
        class="drop"
        transform={mark_at(spot, min(pixel, 0.5))}
        d="M0-8C3-4 5.5-1 5.5 2a5.5 5.5 0 0 1-11 0C-5.5-1-3-4 0-8Z"
      />
    }
    <Boundary plan={draft.plan} pixel={pixel}/>
    <RoadNames draft={draft} pixel={pixel}/>
    <Gate plan={draft.plan} pixel={pixel}/>
  </g>
}

// The hatching, which the page draws once for every picture to share.
pub view Patterns() {
  <svg class="patterns" aria-hidden="true">
    <pattern
      id="scrub"
      width="4"
      height="4"
      patternUnits="userSpaceOnUse"
      patternTransform="rotate(30)"
    >
      <circle cx="2" cy="2" r="0.35"/>
    </pattern>
    <pattern
      id="hatch"
      width="2.4"
      height="2.4"
      patternUnits="userSpaceOnUse"
      patternTransform="rotate(45)"
    >
      <rect width="2.4" height="2.4"/>
      <path d="M1.2 0V2.4"/>
    </pattern>
  </svg>
}

pub view Land(kind: Literal, land: Region) {
  <g class={kind}>
    <path class="fill" d={fill_path(land)}/>
    <path class="edge" d={sides_path(land.sides())}/>
  </g>
}

// The number goes on the house's roof, which is sure to be inside the plot whatever its shape.
view Plot(parcel: Parcel, number: Int, pixel: F64) {
  <g class="plot shade-{number % 3}" data-number={number}>
    <Land kind="garden" land={parcel.land}/>
    if parcel.house is some(house) {
      <path class="house" d={ring_path(house.corners)}/>
      <text transform={mark_at(house.middle(), number_pixel(parcel, pixel))}>"{number}"</text>
    }
  </g>
}

// A number shrinks with its plot, once the map is too small for it.
fn number_pixel(parcel: Parcel, pixel: F64) -> F64 { min(pixel, F64(parcel.area).sqrt() / 4800.0) }

// The room that the plots' numbers take up.
pub fn number_boxes(draft: Draft, pixel: F64) -> List<Polygon> {
  var boxes = List<Polygon>()
  for index, plot in draft.plots() {
    house = plot.parcel.house else continue
    boxes.push(number_box(index + 1, house.middle(), number_pixel(plot.parcel, pixel)))
  }

  boxes
}

view Reject(parcel: Parcel, pixel: F64) {
  <Land kind="reject" land={parcel.land}/>
  if parcel.land.middle() is some(spot) {
    <g class="cross" transform={mark_at(spot, min(pixel, 0.5))}>
      <circle r="8"/>
      <path d="M-3-3 3 3M3-3-3 3"/>
    </g>
  }
}

view Roads(draft: Draft) {
  site = draft.layout.site

  <Land kind="roads" land={draft.layout.ground.land_of(:road)}/>
  for index, stretch in site.stretches key index {
    if not site.network.reaches(index) { <path class="cut-off" d={fill_path(stretch.surface)}/> }
  }
  <path class="narrow" d={fill_path(draft.layout.narrow_land())}/>
}

view RoadNames(draft: Draft, pixel: F64) {
  site = draft.layout.site

  for index, paving in draft.layout.pavings key index {
    if paving.line.length() < 110.0 * pixel { continue }
    spot = paving.line.point_at(paving.line.length() * 0.68)
    is_narrow = not paving.narrows.is_empty()
    stretch = site.stretches.find_where(it => it.road == paving.road and it.line == paving.line)
    <text
      class="road-name"
      class.warning={is_narrow}
      transform={mark_at(spot, min(pixel, paving.width / 13.0), reading_angle(paving.line))}
    >
      {road_name(paving.road)}
      if is_narrow {
        " is narrow"
      } else if stretch is some(found) and not site.network.reaches(found) {
        " is cut off"
      }
    </text>
  }
}

// Where each of the field's corners has its name.
pub fn corner_name_spots(plan: Plan, pixel: F64) -> List<Point> {
  outward = ring(plan.corners).map(side => field.outward(plan.corners, side))
  List.filled_by(outward.size, index => {
    before = outward[(index + outward.size - 1) % outward.size]
    plan.corners[index] + (outward[index] + before).unit() * (18.0 * pixel)
  })
}

view Boundary(plan: Plan, pixel: F64) {
  sides = ring(plan.corners)
  names = corner_name_spots(plan, pixel)

  <path class="boundary" d={ring_path(plan.corners)}/>
  for index, side in sides key index {
    outward = field.outward(plan.corners, side)
    is_by_gate = side.middle().distance_to(plan.gate()) < 45.0 * pixel
    if side.length() > 70.0 * pixel and not is_by_gate {
      spot = side.middle() + outward * (14.0 * pixel)
      <text class="side-length" transform={mark_at(spot, pixel, reading_angle(side))}>
        "{side.length().to_fixed(1)} m"
      </text>
    }
    <circle class="beacon" transform={mark_at(side.from, pixel)} r="3"/>
    <text class="beacon-name" transform={mark_at(names[index], pixel)}>{corner_name(index)}</text>
  }
}

view Gate(plan: Plan, pixel: F64) {
  spot = gate_mark(plan, pixel)

  <g class="gate" transform={mark_at(spot, pixel)}>
    <circle r="11"/>
    <path transform="rotate({bearing(-plan.way_out())})" d="M-5 0H5M1-4 5 0 1 4"/>
    <text y={if plan.way_out().y > 0.0 { -21 } else { 22 }}>
      "Entrance"
    </text>
  </g>
}

// A scale bar and a north arrow, in the frame's top right corner.
pub view Compass(camera: Camera) {
  metres = camera.scale_bar_metres()
  length = F64(metres) / camera.pixel

  <g
    class="drawing compass"
    transform={mark_at(camera.spot_at(camera.size.x - 24.0, 30), camera.pixel)}
  >
    <path class="needle" d="M0-6 6 12 0 8-6 12Z"/>
    <text y="-14">"N"</text>
    <path class="scale-bar" d="M-22 4v6h{-length}v-6"/>
    <text x={-22.0 - length / 2.0}>"{metres} m"</text>
  </g>
}
