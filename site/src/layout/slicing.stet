// Sliding boundaries along a row until each slice has the agreed area.
import ../geometry/region { Region }
import ./rows { Row }
import ./site { Site }

// How far a boundary is slid on, in metres, when the slice that starts there wouldn't count.
const nudge = 1.0

// A slice is within this many square metres of the agreed area.
const precision = 0.001

data Slice { land: Region, rest: Region }

// Cuts up to `most` slices from a strip. One that's turned down is tried again further along.
pub fn slice_row(
  site: Site,
  row: Row,
  strip: Region,
  most: Int,
  accepts: fn(Region) -> Bool,
) -> List<Region> {
  road = site.stretches[row.stretch].surface
  var slices = List<Region>()
  for patch in strip.patches() {
    if patch.contact_with(road) == 0.0 { continue }
    var rest = patch
    while slices.size < most
        and next_slice(row, rest, road, F64(site.standards.plot_area)) is some(slice) {
      if accepts(slice.land) {
        slices.push(slice.land)
        rest = slice.rest
      } else {
        rest = rest.without([row.up_to(extent(row, rest).0 + nudge)])
      }
    }
  }

  slices
}

// The first slice of a strip. A plot has to be in one piece, so any scraps that a cut would
// separate from the road are left out, and the boundary slides on to make up for them.
fn next_slice(row: Row, strip: Region, road: Region, area: F64) -> Slice? {
  var usable = strip
  for _ in 0..8 {
    if usable.area() < area - precision { return none }
    boundary = [row.up_to(slide_to_area(row, usable, area))]
    (land, rest) = (usable.within(boundary), usable.without(boundary))
    patches = land.patches()
    if patches.size == 1 { return Slice { land, rest } }
    kept = try patches.max_by(patch => (patch.contact_with(road), patch.area()))
    usable = Region { parts: kept.parts + rest.parts }
  }

  none
}

// Where some land starts and ends, in metres along the row.
fn extent(row: Row, land: Region) -> (F64, F64) {
  positions = land.corners().map(corner => row.kerb.along(corner))
  (positions.min() else 0.0, positions.max() else 0.0)
}

// How far along the row a boundary has to be, to have the given area behind it.
fn slide_to_area(row: Row, strip: Region, area: F64) -> F64 {
  var (near, far) = extent(row, strip)
  var near_area = 0.0, far_area = strip.area()
  for attempt in 0..100 {
    if far_area - area <= precision { break }

    // Going by the areas is exact where the depth is even, and halving is sure to close in.
    share = if attempt % 3 == 2 { 0.5 } else { (area - near_area) / (far_area - near_area) }
    guess = near + (far - near) * share
    behind = strip.within([row.up_to(guess)]).area()
    if behind < area - precision {
      (near, near_area) = (guess, behind)
    } else {
      (far, far_area) = (guess, behind)
    }
  }

  far
}
