// What the subdivision costs, and how that's shared among the plots. All sums are whole shillings.
import json { Json }

pub type Price = Int
  where 0 <= it <= 100_000_000_000, "Enter whole shillings, from 0 to 100 billion."

pub data Prices is Json {
  land: Price = 0,
  road_per_metre: Price = 0,
  per_culvert: Price = 0,
  fees_per_plot: Price = 0,
  other: Price = 0,
}

// The shillings that the shares are rounded to.
pub type Step = Int where it is 1 | 100 | 1000

pub const share_steps: List<Step> = [1, 100, 1000]

pub data Quantities { road_metres: Size, culverts: Size, plots: Size }

pub type Bill {
  pub readonly land: Int,
  pub readonly roads: Int,
  pub readonly culverts: Int,
  pub readonly fees: Int,
  pub readonly other: Int,
  pub readonly total: Int,
  pub readonly step: Step,
  pub readonly shares: List<Int>,  // What each plot pays, from plot 1 on.
}
  claim @total == @land + @roads + @culverts + @fees + @other
  // The shares add up to the total, to the shilling.
  claim @shares.is_empty() or @shares.sum() == @total
  // Nobody is paid to take a plot, and nobody pays over a step more than a neighbour.
  claim every share in @shares { share >= 0 }
  claim every mine in @shares {
    every theirs in @shares { mine <= theirs + @step }
  }
  // The larger shares go to the lowest numbers.
  claim every i in 1..@shares.size { @shares[i - 1] >= @shares[i] }
  // Every share is round, but for one if the total itself isn't.
  claim @shares.count(share => share % @step != 0) <= if @total % @step == 0 { 0 } else { 1 }

// Each line is its price times its quantity, and there's a share for each plot.
pub spec fn is_bill_for(bill: Bill, prices: Prices, quantities: Quantities) -> Bool {
  bill.shares.size == quantities.plots
    and bill.land == prices.land
    and bill.roads == prices.road_per_metre * quantities.road_metres
    and bill.culverts == prices.per_culvert * quantities.culverts
    and bill.fees == prices.fees_per_plot * quantities.plots
    and bill.other == prices.other
}

pub fn Bill.new(prices: Prices, quantities: Quantities, step: Step) -> Bill {
  claim is_bill_for(result, prices, quantities) and result.step == step

  roads: Int = prices.road_per_metre * quantities.road_metres
  culverts: Int = prices.per_culvert * quantities.culverts
  fees: Int = prices.fees_per_plot * quantities.plots
  total = prices.land + roads + culverts + fees + prices.other
  shares = share_out(total, quantities.plots, step)
  Bill { land: prices.land, roads, culverts, fees, other: prices.other, total, step, shares }
}

// The steps that don't divide evenly go one each to the lowest numbers. Any shillings that are left
// go to the next plot, so that the shares still add up to the total.
fn share_out(total: Int, count: Size, step: Step) -> List<Int> {
  require total >= 0
  claim result.size == count
  claim count == 0 or result.sum() == total
  spec least = total / step / count * step
  claim every share in result { least <= share <= least + step }
  claim every i in 1..result.size { result[i - 1] >= result[i] }
  claim result.count(share => share % step != 0) <= if total % step == 0 { 0 } else { 1 }

  if count == 0 { return [] }
  (steps, odd_shillings) = (total / step, total % step)
  (even_share, odd_steps) = (steps / count * step, steps % count)
  List.filled(odd_steps, even_share + step)
    + [even_share + odd_shillings]
    + List.filled(count - odd_steps - 1, even_share)
}

// The plots with the numbers from `first` to `last`, which all pay the same.
pub data Payers { first: Int, last: Int, share: Int }

pub fn payers_of(shares: [Int]) -> List<Payers> {
  // Read out in order, they give each plot its own share.
  claim result.is_empty() == shares.is_empty()
  claim result.is_empty() or (result[0].first == 1 and result[result.size - 1].last == shares.size)
  claim every i in 1..result.size { result[i].first == result[i - 1].last + 1 }
  claim every payers in result {
    1 <= payers.first <= payers.last <= shares.size
      and every number in payers.first..=payers.last { shares[number - 1] == payers.share }
  }

  var groups = List<Payers>()
  for i, share in shares {
    if i > 0 and shares[i - 1] == share {
      groups[groups.size - 1].last = i + 1
    } else {
      groups.push(Payers { first: i + 1, last: i + 1, share })
    }
  }

  groups
}
