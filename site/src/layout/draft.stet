// All that follows from a plan: its plots, where its land went, and what each plot pays.
import ../geometry/point { Point }
import ../geometry/segment { chain }
import ../plan/plan { Plan }
import ../rules/account { Account, nearest_square_metre }
import ../rules/allotment { Plot, Reject }
import ../rules/costs { Bill, Quantities, is_bill_for }
import ./layout { Layout, is_layout_of, lay_out }
import ./stretches { Paving }

pub type Draft {
  pub readonly plan: Plan,
  pub readonly layout: Layout,
  pub readonly account: Account,
  pub readonly quantities: Quantities,
  pub readonly bill: Bill,
}
  // The plots are held to the committee's own plan, and only those that count pay.
  claim is_layout_of(@layout, @plan)
  claim @bill.shares.size == @layout.allotment.plots.size
  claim @account.field_area == nearest_square_metre(@layout.ground.field_area)
  // The bill is at the committee's own prices, for these roads and these plots.
  claim is_bill_for(@bill, @plan.prices, @quantities)
  claim @quantities.plots == @layout.allotment.plots.size
  claim @quantities.road_metres == metres_of(@layout.pavings)
  claim @quantities.culverts == @layout.pavings.sum(paving => culverts_under(paving, @plan))

pub fn Draft.new(plan: Plan) -> Draft {
  claim identical(result.plan, plan)

  layout = lay_out(plan)
  (plots, pavings) = (layout.allotment.plots, layout.pavings)
  account = Account(layout.ground, plots.map(plot => plot.parcel.id))
  quantities = Quantities {
    road_metres: metres_of(pavings),
    culverts: pavings.sum(paving => culverts_under(paving, plan)),
    plots: plots.size,
  }

  Draft { plan, layout, account, quantities, bill: Bill(plan.prices, quantities) }
}

pub fn Draft.plots(self) -> [Plot] { @layout.allotment.plots }
pub fn Draft.rejects(self) -> [Reject] { @layout.allotment.rejects }

fn metres_of(pavings: [Paving]) -> Size {
  pavings.sum(paving => paving.line.length()).round().to_int_clamped(0, 1 << 32)
}

// A road that crosses right at a bend meets two reaches of the stream, but needs only one culvert.
fn culverts_under(paving: Paving, plan: Plan) -> Size {
  crossings = chain(plan.stream).filter_map(reach => paving.line.crossing(reach))
  Set.of(crossings.map(spot => (paving.line.along(spot) * 10.0).round().to_int_clamped())).size
}

// The id of the plot or the reject that a spot is on.
pub fn Draft.parcel_at(self, spot: Point) -> Int? {
  piece = try @layout.ground.pieces.first_where(piece => piece.shape.contains(spot))
  if piece.owner is :plot(id) { id } else { none }
}
