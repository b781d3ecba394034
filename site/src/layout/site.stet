// Measuring a piece of land, to see whether it would make a plot.
import ../geometry/region { Region }
import ../plan/plan { Standards, rounded_down }
import ../rules/allotment { Frontage, Parcel, judge }
import ../rules/ground { square_metre }
import ../rules/network { Network }
import ./house { find_room }
import ./stretches { Stretch }
import ./tails { find_tails }

// The roads that land is measured against, and what it has to measure up to.
pub data Site { stretches: List<Stretch>, network: Network, standards: Standards }

pub fn Site.frontages(self, land: Region) -> List<Frontage> {
  var frontages = List<Frontage>()
  for index, stretch in @stretches {
    length = rounded_down(land.contact_with(stretch.surface))
    if length > 0 { frontages.push(Frontage { stretch: index, length }) }
  }

  frontages
}

pub fn Site.measure(self, id: Int, land: Region, area: Size) -> Parcel {
  @parcel(id, land, area, not find_tails(land).is_empty())
}

// Whether some land would count, given that it has the right area and no tail.
pub fn Site.would_count(self, land: Region) -> Bool {
  parcel = @parcel(0, land, @standards.plot_area * square_metre, false)
  judge(parcel, @network, @standards) is :counts(_, _)
}

fn Site.parcel(self, id: Int, land: Region, area: Size, has_tail: Bool) -> Parcel {
  frontages = @frontages(land)
  front = frontages.max_by(frontage => (@network.reaches(frontage.stretch), frontage.length))
  house = if front is some(found) {
    find_room(land, @stretches[found.stretch], @standards)
  } else {
    none
  }

  Parcel { id, land, area, frontages, house, has_tail }
}
