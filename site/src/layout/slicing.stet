// Sliding boundaries along a row until each slice has the agreed area.
import ../geometry/polygon { HalfPlane, Polygon }
import ../geometry/region { Region }
import ../geometry/tolerances { measuring_error }
import ./pinches { find_pockets }
import ./rows { Row }
import ./site { Site }
import ./tails { find_tails }

// How far a boundary is slid on, in metres, when the slice that starts there wouldn't count.
const nudge = 1.0

// A boundary is slid until its slice is within this many square metres of the agreed area.
const precision = 0.001

// It can't always get that close, since a slice's area jumps as it gains a scrap or loses a
// hairline. One that's out by more than this is given up. The factor isn't critical, so long as
// this is well under the half a square metre at which a plot is the wrong size.
const greatest_miss = 20.0 * precision

// Sliding on to make up for an offcut can bring in another, but seldom more than once.
const most_slides = 5

// Cuts up to `most` slices from a strip. One that's turned down is tried again further along.
pub fn slice_row(
  site: Site,
  row: Row,
  strip: Region,
  most: Int,
  accepts: fn(Region) -> Bool,
) -> List<Region> {
  road = site.stretches[row.stretch].surface
  area = F64(site.standards.plot_area)
  var slices = List<Region>()
  for patch in strip.patches() {
    var rest = copy patch
    while slices.size < most and rest.area() >= area - precision and rest.contact_with(road) > 0.0 {
      if cut_slice(row, edit rest, road, area, accepts) is some(slice) { slices.push(slice) }
    }
  }

  slices
}

// Takes a slice from the start of a strip, or else moves the start on. Its offcuts are left out,
// and the boundary slides on to make up the area.
fn cut_slice(
  row: Row,
  edit strip: Region,
  road: Region,
  area: F64,
  accepts: fn(Region) -> Bool,
) -> Region? {
  // An offcut against the boundary would only grow as that slid on. So it's spared for the next
  // slice, with the lane of land that's ahead of it.
  var spare = Region {}, body = Region {}
  for _ in 0..most_slides {
    usable = (copy strip).minus(spare.parts)
    boundary = row.up_to(slide_to_area(row, usable, road, area))
    slice = on_road(usable.within([boundary]), road)
    if not slice.area().is_near(area, greatest_miss) or not accepts(slice) { break }

    // If sparing an offcut has cut off good land too, it's better to start further along.
    if not body.solid_parts().all(part => slice.contains(part.middle())) { break }
    offcuts = find_offcuts(slice)
    if offcuts.is_empty() {
      // The spare land is put first, so that it doesn't decide the next slice's number.
      strip.parts = spare.within([boundary]).parts + strip.without([boundary]).parts
      return slice
    }

    for offcut in offcuts {
      lane = lane_ahead(usable, offcut, boundary)
      if lane.is_empty() {
        strip = without_scraps(strip.minus(offcut.parts), area)
      } else {
        spare.parts.extend(offcut.parts + lane)
        body = (copy slice).minus(offcuts.flat_map(each => each.parts))
      }
    }
  }

  strip = strip.without([row.up_to(extent(row, strip).0 + nudge)])
  none
}

// The ribbons that would be tails, or else the pockets that a cart couldn't get to.
fn find_offcuts(slice: Region) -> List<Region> {
  tails = find_tails(slice)
  if tails.is_empty() { find_pockets(slice) } else { tails }
}

// The land that an offcut would sweep over, if the boundary drew it on.
fn lane_ahead(strip: Region, offcut: Region, boundary: HalfPlane) -> List<Polygon> {
  inland = boundary.outward.turned_left()
  offcut.sides()
    .filter(side => boundary.excess(side.middle()) > -measuring_error)
    .flat_map(side => {
      edges = [HalfPlane.up_to(side.to, inland), HalfPlane.up_to(side.from, -inland)]
      strip.within(edges).without([boundary]).parts
    })
}

// Leaving out an offcut can part a strip. This drops the pieces that are too small for a slice.
fn without_scraps(take strip: Region, area: F64) -> Region {
  scraps = strip.patches().filter(patch => patch.area() < area - precision)
  strip.minus(scraps.flat_map(scrap => scrap.parts))
}

// A plot has to be in one piece, so this leaves out any scraps that a cut has parted from it.
fn on_road(land: Region, road: Region) -> Region {
  patches = land.patches()
  if patches.size == 1 { return patches[0] }
  patches.max_by(patch => (patch.contact_with(road), patch.area())) else Region {}
}

// Where some land starts and ends, in metres along the row.
fn extent(row: Row, land: Region) -> (F64, F64) {
  positions = land.corners().map(corner => row.kerb.along(corner))
  (positions.min() else 0.0, positions.max() else 0.0)
}

// How far along the row a boundary has to be, for the slice behind it to have the given area.
// There may be no such place, if the area jumps where a scrap joins up with the slice.
fn slide_to_area(row: Row, strip: Region, road: Region, area: F64) -> F64 {
  var (near, far) = extent(row, strip)
  var near_area = 0.0, far_area = strip.area()
  for attempt in 0..40 {
    if far_area - area <= precision { break }

    // Going by the areas is exact where the depth is even, and halving is sure to close in.
    share = if attempt % 3 == 2 { 0.5 } else { (area - near_area) / (far_area - near_area) }
    guess = near + (far - near) * share
    behind = on_road(strip.within([row.up_to(guess)]), road).area()
    if behind < area - precision {
      (near, near_area) = (guess, behind)
    } else {
      (far, far_area) = (guess, behind)
    }
  }

  far
}
