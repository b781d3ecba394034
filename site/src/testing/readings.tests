// What the page makes of a plan, in forms that are easy to compare.
import ../geometry/region { Region }
import ../layout/draft { Draft }
import ../layout/layout { lay_out }
import ../plan/plan { Plan }
import ../roads/paving { Paving, pave }
import ../roads/stretches { Stretch, stretches_of }
import ../rules/account { Use }
import ../rules/allotment { Parcel }

pub fn pavings_in(plan: Plan) -> List<Paving> { pave(plan, Region.inside(plan.corners)) }
pub fn stretches_in(plan: Plan) -> List<Stretch> { pavings_in(plan).flat_map(stretches_of) }

// Whether each stretch can be reached from the entrance.
pub fn reached_in(plan: Plan) -> List<Bool> {
  lay_out(plan).site.network.routes.map(route => route is not none)
}

// The square metres on one line of the land account.
pub fn area_used(draft: Draft, use: Use) -> Int {
  entry = draft.account.entries.first_where(it => it.use == use) else panic("each use has a line")
  entry.area
}

// The plots that count, and the failed plots that have room for a house.
pub fn housed_parcels(draft: Draft) -> List<Parcel> {
  draft.plots().map(plot => plot.parcel)
    + draft.rejects().map(reject => reject.parcel).filter(parcel => parcel.house is not none)
}
