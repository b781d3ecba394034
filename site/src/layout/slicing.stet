// Sliding boundaries along a row until each slice has the agreed area.
import ../geometry/region { Region }
import ./rows { Row }
import ./site { Site }

// How far a boundary is slid on, in metres, when the slice that starts there wouldn't count.
const nudge = 1.0

// A slice is within this many square metres of the agreed area.
const precision = 0.001

// Cuts up to `most` slices from a strip. One that's turned down is tried again further along.
pub fn slice_row(
  site: Site,
  row: Row,
  strip: Region,
  most: Int,
  accepts: fn(Region) -> Bool,
) -> List<Region> {
  road = site.stretches[row.stretch].surface
  area = F64(site.standards.plot_area)
  var slices = List<Region>()
  for patch in strip.patches() {
    var rest = patch
    while slices.size < most and rest.area() >= area - precision and rest.contact_with(road) > 0.0 {
      boundary = [row.up_to(slide_to_area(row, rest, road, area))]
      slice = on_road(rest.within(boundary), road)
      if slice.area().is_near(area, 20.0 * precision) and accepts(slice) {
        slices.push(slice)
        rest = rest.without(boundary)
      } else {
        rest = rest.without([row.up_to(extent(row, rest).0 + nudge)])
      }
    }
  }

  slices
}

// A plot has to be in one piece, so this leaves out any scraps that a cut has parted from it.
fn on_road(land: Region, road: Region) -> Region {
  patches = land.patches()
  if patches.size == 1 { return patches[0] }
  patches.max_by(patch => (patch.contact_with(road), patch.area())) else Region {}
}

// Where some land starts and ends, in metres along the row.
fn extent(row: Row, land: Region) -> (F64, F64) {
  positions = land.corners().map(corner => row.kerb.along(corner))
  (positions.min() else 0.0, positions.max() else 0.0)
}

// How far along the row a boundary has to be, for the slice behind it to have the given area.
// There may be no such place, if the area jumps where a scrap joins up with the slice.
fn slide_to_area(row: Row, strip: Region, road: Region, area: F64) -> F64 {
  var (near, far) = extent(row, strip)
  var near_area = 0.0, far_area = strip.area()
  for attempt in 0..40 {
    if far_area - area <= precision { break }

    // Going by the areas is exact where the depth is even, and halving is sure to close in.
    share = if attempt % 3 == 2 { 0.5 } else { (area - near_area) / (far_area - near_area) }
    guess = near + (far - near) * share
    behind = on_road(strip.within([row.up_to(guess)]), road).area()
    if behind < area - precision {
      (near, near_area) = (guess, behind)
    } else {
      (far, far_area) = (guess, behind)
    }
  }

  far
}
