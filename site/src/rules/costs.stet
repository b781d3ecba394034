// What the subdivision costs, and how that's shared among the plots. All sums are whole shillings.
import json { Json }

pub type Price = Int
  where 0 <= it <= 100_000_000_000, "Enter whole shillings, from 0 to 100 billion."

pub data Prices is Json {
  land: Price = 0,
  road_per_metre: Price = 0,
  per_culvert: Price = 0,
  fees_per_plot: Price = 0,
  other: Price = 0,
}

pub data Quantities { road_metres: Size, culverts: Size, plots: Size }

pub type Bill {
  pub readonly land: Int,
  pub readonly roads: Int,
  pub readonly culverts: Int,
  pub readonly fees: Int,
  pub readonly other: Int,
  pub readonly total: Int,
  pub readonly shares: List<Int>,  // What each plot pays, from plot 1 on.
}
  claim @total == @land + @roads + @culverts + @fees + @other
  // The shares add up to the total, to the shilling.
  claim @shares.is_empty() or @shares.sum() == @total
  // Nobody is paid to take a plot, and nobody pays over a shilling more than a neighbour.
  claim every share in @shares { share >= 0 }
  claim every mine in @shares {
    every theirs in @shares { mine <= theirs + 1 }
  }
  // The odd shillings go to the lowest numbers.
  claim every i in 1..@shares.size { @shares[i - 1] >= @shares[i] }

// Each line is its price times its quantity, and there's a share for each plot.
pub spec fn is_bill_for(bill: Bill, prices: Prices, quantities: Quantities) -> Bool {
  bill.shares.size == quantities.plots
    and bill.land == prices.land
    and bill.roads == prices.road_per_metre * quantities.road_metres
    and bill.culverts == prices.per_culvert * quantities.culverts
    and bill.fees == prices.fees_per_plot * quantities.plots
    and bill.other == prices.other
}

pub fn Bill.new(prices: Prices, quantities: Quantities) -> Bill {
  claim is_bill_for(result, prices, quantities)

  roads: Int = prices.road_per_metre * quantities.road_metres
  culverts: Int = prices.per_culvert * quantities.culverts
  fees: Int = prices.fees_per_plot * quantities.plots
  total = prices.land + roads + culverts + fees + prices.other
  shares = share_out(total, quantities.plots)
  Bill { land: prices.land, roads, culverts, fees, other: prices.other, total, shares }
}

// The shillings that don't divide evenly go one each to the lowest numbers.
fn share_out(total: Int, count: Size) -> List<Int> {
  require total >= 0
  claim result.size == count
  claim count == 0 or result.sum() == total
  claim every share in result { total / count <= share <= total / count + 1 }
  claim every i in 1..result.size { result[i - 1] >= result[i] }

  if count == 0 { return [] }
  (even_share, odd_shillings) = (total / count, total % count)
  List.filled(odd_shillings, even_share + 1) + List.filled(count - odd_shillings, even_share)
}
