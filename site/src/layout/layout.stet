// Dividing the field, from a plan to its numbered plots.
import ../geometry/region { Region }
import ../plan/plan { Plan }
import ../roads/joins { connect, is_network_of }
import ../roads/paving { Paving, is_planned, pave }
import ../roads/stretches { stretches_of }
import ../rules/allotment { Allotment, Parcel, times_listed }
import ../rules/ground { Ground, area_held, keeps_all_but }
import ./reserves { stream_bands, water_point_square }
import ./rows { Row, rows_of }
import ./site { Site, is_measured }
import ./slicing { slice_row }

// Slicing stops here, so that a vast field of tiny plots can't hold up the page.
pub const max_parcels = 1000

pub type Layout {
  pub readonly pavings: List<Paving>,
  pub readonly site: Site,
  pub readonly ground: Ground,
  pub readonly allotment: Allotment,
}
  // Parcels are judged by the roads that are paved, and by what they were measured against.
  claim identical(@site.stretches, @pavings.flat_map(stretches_of))
  claim @allotment.network == @site.network and @allotment.standards == @site.standards
  // Each is measured from the land that the ground has under its id, whether or not it counts.
  claim every plot in @allotment.plots {
    is_on_ground(plot.parcel, @ground) and is_measured(plot.parcel, @site)
  }
  claim every reject in @allotment.rejects {
    is_on_ground(reject.parcel, @ground) and is_measured(reject.parcel, @site)
  }
  // No parcel is listed twice, and none that has land is left off both lists.
  claim every id: Int { times_listed(@allotment, id) <= 1 }
  claim every piece in @ground.pieces {
    if piece.owner is :plot(id) { times_listed(@allotment, id) == 1 }
  }

// The land that's paved, and yet is part of no road that has its full width.
pub fn Layout.narrow_land(self) -> Region {
  narrow = @pavings.filter(paving => not paving.narrows.is_empty())
  land = Region { parts: narrow.flat_map(paving => paving.surface.parts) }
  land.minus(@site.stretches.flat_map(stretch => stretch.surface.parts))
}

// Its standards, roads, entrance and field are the plan's, and all that was set aside still is.
pub spec fn is_layout_of(layout: Layout, plan: Plan) -> Bool {
  field_land = Region.inside(plan.corners)
  layout.allotment.standards == plan.standards
    and identical(layout.pavings, pave(plan, field_land))
    and (every paving in layout.pavings { is_planned(paving, plan) })
    and is_network_of(layout.allotment.network, layout.site.stretches, plan)
    and layout.ground.field_area == Ground(field_land).field_area
    and keeps_all_but(
      :leftover,
      set_aside(plan, field_land, layout.pavings).pieces,
      layout.ground.pieces,
    )
}

pub fn lay_out(plan: Plan) -> Layout {
  claim is_layout_of(result, plan)

  field_land = Region.inside(plan.corners)
  pavings = pave(plan, field_land)
  stretches = pavings.flat_map(stretches_of)
  site = Site { stretches, network: connect(stretches, plan), standards: plan.standards }

  var ground = set_aside(plan, field_land, pavings)
  ids = cut_parcels(edit ground, site)
  parcels = ids.map(id => site.measure(id, ground.land_of(:plot(id)), ground.area_of(:plot(id))))
  prove parcels.map(parcel => parcel.id) == ids
  prove every id: Int {
    parcels.count(parcel => parcel.id == id) == ids.count(each => each == id)
  }

  Layout { pavings, site, ground, allotment: Allotment(parcels, site.network, plan.standards) }
}

// The ground before any plot is cut. Roads come first, since they may have to cross the stream.
fn set_aside(plan: Plan, field_land: Region, pavings: [Paving]) -> Ground {
  claim has_ids_below(0, result)
  claim result.field_area == Ground(field_land).field_area

  var ground = Ground(field_land)
  for paving in pavings { ground.give(paving.surface, :road) }
  ground.give(Region { parts: stream_bands(plan) }, :stream_bank)
  if water_point_square(plan) is some(square) {
    ground.give(Region { parts: [square] }, :water_point)
  }

  ground
}

spec fn has_ids_below(count: Int, ground: Ground) -> Bool {
  every piece in ground.pieces {
    if piece.owner is :plot(id) { 0 <= id < count }
  }
}

spec fn is_on_ground(parcel: Parcel, ground: Ground) -> Bool {
  identical(parcel.land, ground.land_of(:plot(parcel.id)))
    and parcel.area == area_held(ground, :plot(parcel.id))
}

// Where a parcel was cut, which decides its number.
data Address { row: Int, metres_along: F64 }

// Returns the parcels' ids, in the order that someone walking each road would pass them.
fn cut_parcels(edit ground: Ground, site: Site) -> List<Int> {
  proved require has_ids_below(0, ground)
  claim has_ids_below(result.size, ground)
  claim every id: Int {
    result.count(each => each == id) == if 0 <= id < result.size { 1 } else { 0 }
  }

  claim ground.field_area == old ground.field_area
  claim keeps_all_but(:leftover, old ground.pieces, ground.pieces)

  rows = rows_of(site)
  longest_first = rows.sorted_indexes((a, b) => a.kerb.length().round() > b.kerb.length().round())
  reached = longest_first.filter(index => site.network.reaches(rows[index].stretch))
  var addresses = List<Address>()

  // Every plot that counts is cut first. What's left beside a road is then cut regardless, so that
  // the committee can see what's wrong with it.
  for (order, is_choosy) in [(reached, true), (longest_first, false)] {
    invariant has_ids_below(addresses.size, ground)

    rivals = order.map(index => rows[index])
    for index in order {
      row = rows[index]
      strip = row.strip(ground.land_of(:leftover), rivals)
      slices = slice_row(site, row, strip, max_parcels - addresses.size, land => {
        if is_choosy { site.would_count(land) } else { not site.frontages(land).is_empty() }
      })

      for land in slices {
        ground.give(land, :plot(addresses.size))
        addresses.push(Address { row: index, metres_along: row.kerb.along(land.parts[0].middle()) })
      }
    }
  }

  addresses.sorted_indexes((a, b) => (a.row, a.metres_along) < (b.row, b.metres_along))
}
