// Which parcels count as plots. This goes only by what was measured, and not by how they were cut.
import ../geometry/polygon { Polygon }
import ../geometry/region { Region }
import ../plan/plan { Metres, Standards }
import ./ground { square_metre }
import ./network { Network, Route, is_way_in }

// The longest unbroken length of boundary that a parcel shares with one stretch of road.
pub data Frontage { stretch: Size, length: Metres }

// A piece of land that's been cut out in the hope that it makes a plot.
pub data Parcel {
  id: Int,
  land: Region,
  area: Size,  // In square centimetres.
  frontages: List<Frontage>,
  house: Polygon?,  // Where a house could stand.
  has_tail: Bool,
  is_pinched: Bool,  // A cart couldn't get from one part of it to another.
}

pub table Fault  | label: Str {
  no_way_in      | "No way in"
  short_frontage | "Too little frontage"
  no_room        | "No room for a house"
  tail           | "Too thin in part"
  pinched        | "Pinched in two"
  wrong_size     | "Not the agreed size"
}

pub data Plot { parcel: Parcel, frontage: Frontage, way_in: Route }
pub data Reject { parcel: Parcel, fault: Fault }

spec fn deserves_to_count(parcel: Parcel, network: Network, standards: Standards) -> Bool {
  has_access = any frontage in parcel.frontages {
    network.reaches(frontage.stretch) and frontage.length >= standards.min_frontage
  }

  has_access
    and parcel.house is not none
    and not parcel.has_tail
    and not parcel.is_pinched
    and (parcel.area - standards.plot_area * square_metre).abs() < square_metre / 2
}

// Its owner can drive from the entrance to a stretch that it has enough frontage on.
spec fn has_way_in(plot: Plot, network: Network, standards: Standards) -> Bool {
  is_way_in(network.joins, plot.way_in, plot.frontage.stretch)
    and plot.parcel.frontages.has(plot.frontage)
    and plot.frontage.length >= standards.min_frontage
}

pub type Allotment {
  pub readonly network: Network,
  pub readonly standards: Standards,
  pub readonly plots: List<Plot>,  // From plot 1 on.
  pub readonly rejects: List<Reject>,
}
  claim every plot in @plots { has_way_in(plot, @network, @standards) }
  claim every plot in @plots { deserves_to_count(plot.parcel, @network, @standards) }
  claim every reject in @rejects { not deserves_to_count(reject.parcel, @network, @standards) }

// How many of its plots and rejects have an id.
pub spec fn times_listed(allotment: Allotment, id: Int) -> Int {
  allotment.plots.count(plot => plot.parcel.id == id)
    + allotment.rejects.count(reject => reject.parcel.id == id)
}

pub fn Allotment.new(parcels: [Parcel], network: Network, standards: Standards) -> Allotment {
  claim result.network == network and result.standards == standards
  claim every plot in result.plots {
    any parcel in parcels { identical(plot.parcel, parcel) }
  }

  claim every reject in result.rejects {
    any parcel in parcels { identical(reject.parcel, parcel) }
  }

  claim result.plots.size + result.rejects.size == parcels.size
  claim every id: Int {
    times_listed(result, id) == parcels.count(parcel => parcel.id == id)
  }

  claim result.plots.map(plot => plot.parcel.id)
    == parcels
      .filter(parcel => deserves_to_count(parcel, network, standards))
      .map(parcel => parcel.id)

  var plots = List<Plot>(), rejects = List<Reject>()
  for parcel in parcels {
    match judge(parcel, network, standards) {
      :counts(frontage, way_in) => plots.push(Plot { parcel, frontage, way_in })
      :rejected(fault) => rejects.push(Reject { parcel, fault })
    }
  }

  Allotment { network, standards, plots, rejects }
}

pub type Verdict = counts(Frontage, Route) | rejected(Fault)

pub fn judge(parcel: Parcel, network: Network, standards: Standards) -> Verdict {
  claim (result is :counts(_, _)) == deserves_to_count(parcel, network, standards)
  claim if result is :counts(frontage, way_in) {
    has_way_in(Plot { parcel, frontage, way_in }, network, standards)
  }

  frontage = best_frontage(parcel, network) else return :rejected(:no_way_in)
  if frontage.length < standards.min_frontage { return :rejected(:short_frontage) }
  if parcel.house is none { return :rejected(:no_room) }
  if parcel.has_tail { return :rejected(:tail) }
  if parcel.is_pinched { return :rejected(:pinched) }
  difference: Int = parcel.area - standards.plot_area * square_metre
  if difference.abs() >= square_metre / 2 { return :rejected(:wrong_size) }
  :counts(frontage, network.routes[frontage.stretch] else panic("that stretch is reached"))
}

// The longest frontage on a road that can be reached from the entrance.
pub fn best_frontage(parcel: Parcel, network: Network) -> Frontage? {
  parcel.frontages
    .filter(frontage => network.reaches(frontage.stretch))
    .max_by(frontage => frontage.length)
}
