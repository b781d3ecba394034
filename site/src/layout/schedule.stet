// The numbered list of plots, for the printed draft and for a spreadsheet.
import csv
import fields
import ../plan/plan { Metres, road_name }
import ../rules/account { nearest_square_metre }
import ./draft { Draft }

pub data Listing { number: Int, area: Int, frontage: Metres, road: Text, share: Int }
pub Listing is fields.Fields

// What the members have to raise, from the prices that they entered.
spec fn total_cost(draft: Draft) -> Int {
  prices = draft.plan.prices
  prices.land
    + prices.road_per_metre * draft.quantities.road_metres
    + prices.per_culvert * draft.quantities.culverts
    + prices.fees_per_plot * draft.plots().size
    + prices.other
}

pub fn schedule(draft: Draft) -> List<Listing> {
  claim result.size == draft.plots().size
  claim result.is_empty() or result.sum(listing => listing.share) == draft.bill.total
  claim result.is_empty() or result.sum(listing => listing.share) == total_cost(draft)
  claim every i, listing in result {
    listing.number == i + 1
      and listing.area == draft.plan.standards.plot_area
      and listing.frontage >= draft.plan.standards.min_frontage
      and listing.frontage == draft.plots()[i].frontage.length
      and listing.share == draft.bill.shares[i]
  }

  var listings = List<Listing>()
  for i, plot in draft.plots() {
    listings.push(Listing {
      number: i + 1,
      area: nearest_square_metre(plot.parcel.area),
      frontage: plot.frontage.length,
      road: road_name(draft.road_of(plot.frontage.stretch)),
      share: draft.bill.shares[i],
    })
  }

  listings
}

// The plots that no member has, and the sum of their shares.
pub data Spares { plots: Int, shares: Int }

// The spares are the highest numbers.
pub fn spares_of(draft: Draft) -> Spares? {
  claim (result is none) == (draft.plots().size <= draft.plan.members)
  claim if result is some(spares) { draft.plan.members + spares.plots == draft.plots().size }

  // It's just what the members' own shares leave to be raised.
  claim if result is some(spares) {
    draft.bill.shares[..draft.plan.members].sum() + spares.shares == total_cost(draft)
  }

  (shares, members) = (draft.bill.shares, draft.plan.members)
  if shares.size <= members { return none }
  Spares { plots: shares.size - members, shares: shares[members..].sum() }
}

// Excel needs the byte-order mark to read the text as UTF-8.
pub fn schedule_csv(draft: Draft) -> Text {
  var sheet = csv.Writer.for_people(',')
  sheet.write_row(["Plot", "Area in m²", "Frontage in m", "Road", "Share in KSh"])
  for row in schedule(draft) {
    sheet.write_row(["{row.number}", "{row.area}", "{row.frontage}", row.road, "{row.share}"])
  }

  "\u{feff}{sheet.take_text()}"
}
