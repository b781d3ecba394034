// All that follows from a plan: its plots, where its land went, and what each plot pays.
import ../geometry/point { Point }
import ../geometry/segment { chain }
import ../plan/plan { Plan }
import ../roads/overlaps { new_metres }
import ../roads/paving { Paving }
import ../rules/account { Account, nearest_square_metre, parcels_make_their_lines, shows }
import ../rules/allotment { Plot, Reject }
import ../rules/costs { Bill, Quantities, is_bill_for }
import ../rules/ground { area_held }
import ./layout { Layout, is_layout_of, lay_out }

pub type Draft {
  pub readonly plan: Plan,
  pub readonly layout: Layout,
  pub readonly account: Account,
  pub readonly quantities: Quantities,
  pub readonly bill: Bill,
}
  // The plots are held to the committee's own plan, and only those that count pay.
  claim is_layout_of(@layout, @plan)
  claim @bill.shares.size == @layout.allotment.plots.size
  claim is_account_of(@account, @layout)
  // The bill is at the committee's own prices and step, for these roads and these plots.
  claim is_bill_for(@bill, @plan.prices, @quantities)
  claim @bill.step == @plan.share_step
  claim @quantities.plots == @layout.allotment.plots.size
  claim @quantities.road_metres == metres_of(@layout.pavings, @plan)
  claim @quantities.culverts == culverts_under(@layout.pavings, @plan)

pub fn Draft.new(plan: Plan) -> Draft {
  claim identical(result.plan, plan)

  layout = lay_out(plan)
  (plots, pavings) = (layout.allotment.plots, layout.pavings)
  account = account_for(layout)
  quantities = Quantities {
    road_metres: metres_of(pavings, plan),
    culverts: culverts_under(pavings, plan),
    plots: plots.size,
  }

  Draft { plan, layout, account, quantities, bill: Bill(plan.prices, quantities, plan.share_step) }
}

// Each line has its own land, and only the plots that count are on the plots' line.
spec fn is_account_of(account: Account, layout: Layout) -> Bool {
  opaque

  (ground, allotment) = (layout.ground, layout.allotment)
  account.field_area == nearest_square_metre(ground.field_area)
    and shows(account, :plots, allotment.plots.sum(plot => Int(plot.parcel.area)))
    and shows(account, :rejects, allotment.rejects.sum(reject => Int(reject.parcel.area)))
    and shows(account, :roads, area_held(ground, :road))
    and shows(account, :stream_bank, area_held(ground, :stream_bank))
    and shows(account, :water_point, area_held(ground, :water_point))
    and shows(account, :leftover, area_held(ground, :leftover))
}

fn account_for(layout: Layout) -> Account {
  claim is_account_of(result, layout)

  counted = layout.allotment.plots.map(plot => plot.parcel.id)
  spec rejected = layout.allotment.rejects.map(reject => reject.parcel.id)
  prove every id: Int {
    counted.count(each => each == id) == layout.allotment.plots.count(plot => plot.parcel.id == id)
  }

  prove every id: Int {
    rejected.count(each => each == id)
      == layout.allotment.rejects.count(reject => reject.parcel.id == id)
  }

  proof parcels_make_their_lines(layout.ground, counted, rejected)
  prove counted.sum(id => area_held(layout.ground, :plot(id)))
    == layout.allotment.plots.sum(plot => Int(plot.parcel.area))
  prove rejected.sum(id => area_held(layout.ground, :plot(id)))
    == layout.allotment.rejects.sum(reject => Int(reject.parcel.area))
  Account(layout.ground, counted)
}

pub fn Draft.plots(self) -> [Plot] { @layout.allotment.plots }
pub fn Draft.rejects(self) -> [Reject] { @layout.allotment.rejects }

// Which of the plan's roads a stretch is a part of.
pub fn Draft.road_of(self, stretch: Size) -> Size { @layout.site.stretches[stretch].road }

pub fn Draft.pavings_of(self, road: Int) -> List<Paving> {
  @layout.pavings.filter(paving => paving.road == road)
}

fn metres_of(pavings: [Paving], plan: Plan) -> Size {
  pavings.sum(paving => new_metres(paving, pavings, plan)).round().to_int_clamped(0, 1 << 32)
}

// Crossings within 10 cm of each other share a culvert, as where a road or the stream bends.
pub fn culverts_under(pavings: [Paving], plan: Plan) -> Size {
  var waiting = pavings.flat_map(paving => crossings_of(paving, plan)), culverts: Size = 0
  while waiting.pop() is some(first) {
    var sharing: List<Point> = [first]
    while sharing.pop() is some(spot) {
      sharing += waiting.filter(other => other.distance_to(spot) <= 0.1)
      waiting.retain(other => other.distance_to(spot) > 0.1)
    }

    culverts += 1
  }

  culverts
}

// A reach that runs right along the road has none, though rounding may have the two cross.
fn crossings_of(paving: Paving, plan: Plan) -> List<Point> {
  chain(plan.stream)
    .filter(reach => reach.direction().cross(paving.line.direction()).abs() > 1e-9)
    .filter_map(reach => paving.line.crossing(reach))
}

// The id of the plot or the reject that a spot is on.
pub fn Draft.parcel_at(self, spot: Point) -> Int? {
  piece = try @layout.ground.pieces.first_where(piece => piece.shape.contains(spot))
  if piece.owner is :plot(id) { id } else { none }
}
