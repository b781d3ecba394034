// Measuring a piece of land, to see whether it would make a plot.
import ../geometry/region { Region }
import ../plan/plan { Standards, rounded_down }
import ../roads/stretches { Stretch }
import ../rules/allotment { Frontage, Parcel, judge }
import ../rules/ground { square_metre }
import ../rules/network { Network }
import ./house { find_room }
import ./pinches { find_pockets }
import ./tails { find_tails }

// The roads that land is measured against, and what it has to measure up to.
pub data Site { stretches: List<Stretch>, network: Network, standards: Standards }

// Each frontage is the longest unbroken length that the land shares with its stretch, and none is
// left out.
spec fn are_frontages_of(frontages: [Frontage], land: Region, stretches: [Stretch]) -> Bool {
  are_true = every frontage in frontages {
    frontage.stretch < stretches.size
      and frontage.length
        == rounded_down(land.unbroken_contact_with(stretches[frontage.stretch].surface))
  }

  are_true and every index, stretch in stretches {
    if rounded_down(land.unbroken_contact_with(stretch.surface)) > 0 {
      any frontage in frontages { frontage.stretch == index }
    }
  }
}

// If it has a way in, its house was looked for from a connected road that it has most frontage on.
spec fn has_own_house(parcel: Parcel, site: Site) -> Bool {
  every other in parcel.frontages {
    if site.network.reaches(other.stretch) {
      any front in parcel.frontages {
        site.network.reaches(front.stretch)
          and front.length >= other.length
          and front.stretch < site.stretches.size
          and identical(
            parcel.house,
            find_room(parcel.land, site.stretches[front.stretch], site.standards),
          )
      }
    }
  }
}

// Its frontages, its house, its tail and its pinch were all measured on its own land.
pub spec fn is_measured(parcel: Parcel, site: Site) -> Bool {
  are_frontages_of(parcel.frontages, parcel.land, site.stretches)
    and has_own_house(parcel, site)
    and parcel.has_tail == not find_tails(parcel.land).is_empty()
    and parcel.is_pinched == not find_pockets(parcel.land).is_empty()
}

pub fn Site.frontages(self, land: Region) -> List<Frontage> {
  claim are_frontages_of(result, land, @stretches)

  var frontages = List<Frontage>()
  for index, stretch in @stretches {
    length = rounded_down(land.unbroken_contact_with(stretch.surface))
    if length > 0 { frontages.push(Frontage { stretch: index, length }) }
  }

  frontages
}

pub fn Site.measure(self, id: Int, land: Region, area: Size) -> Parcel {
  claim result.id == id and identical(result.land, land) and result.area == area
  claim is_measured(result, self)

  has_tail = not find_tails(land).is_empty()
  is_pinched = not find_pockets(land).is_empty()
  @measure_rest(id, land, area, has_tail, is_pinched)
}

// Whether some land would count, given that it has the right area, no tail and no pinch.
pub fn Site.would_count(self, land: Region) -> Bool {
  area = @standards.plot_area * square_metre
  parcel = @measure_rest(0, land, area, has_tail: false, is_pinched: false)
  judge(parcel, @network, @standards) is :counts(_, _)
}

// Measures the frontages and looks for the house. Tails and pinches are slow to find, so the caller
// says whether there are any.
fn Site.measure_rest(
  self,
  id: Int,
  land: Region,
  area: Size,
  has_tail: Bool,
  is_pinched: Bool,
) -> Parcel {
  frontages = @frontages(land)
  front = frontages.max_by(frontage => (@network.reaches(frontage.stretch), frontage.length))
  house = if front is some(found) {
    find_room(land, @stretches[found.stretch], @standards)
  } else {
    none
  }

  Parcel { id, land, area, frontages, house, has_tail, is_pinched }
}
