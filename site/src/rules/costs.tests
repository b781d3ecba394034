fn land_shared_among(land: Price, plots: Size, step: Step = 1) -> List<Int> {
  Bill(Prices { land }, Quantities { road_metres: 0, culverts: 0, plots }, step).shares
}

expect land_shared_among(1001, 3) == [334, 334, 333]
expect land_shared_among(2, 4) == [1, 1, 0, 0]
expect land_shared_among(900, 1) == [900]
expect land_shared_among(900, 0) == []

expect land_shared_among(10_000, 3, step: 100) == [3400, 3300, 3300]
expect land_shared_among(11_000, 3, step: 1000) == [4000, 4000, 3000]
expect land_shared_among(900, 0, step: 1000) == []

test "what's left of a step goes to the first plot that doesn't pay the larger share" {
  expect land_shared_among(10_250, 3, step: 1000) == [4000, 3250, 3000]
  expect land_shared_among(11_999, 3, step: 1000) == [4000, 4000, 3999]
  expect land_shared_among(9001, 3, step: 1000) == [3001, 3000, 3000]
  expect land_shared_among(250, 3, step: 1000) == [250, 0, 0]
  expect land_shared_among(1250, 1, step: 100) == [1250]
}

test "the shares are what dealing out the total a step at a time gives" (total: u16, others: u8) {
  step = each<Step>(1, 100, 1000)
  var dealt = List.filled(Int(others) + 1, 0), left = Int(total), turn = 0
  while left > 0 {
    note = min(left, step)
    dealt[turn % dealt.size] += note
    left -= note
    turn += 1
  }

  expect land_shared_among(total, dealt.size, step: step) == dealt
}

test "each price is multiplied by its own quantity" {
  prices = Prices { land: 10_000, road_per_metre: 20, per_culvert: 700, fees_per_plot: 3, other: 5 }
  bill = Bill(prices, Quantities { road_metres: 150, culverts: 2, plots: 4 }, 1)
  expect (bill.roads, bill.culverts, bill.fees, bill.total) == (3000, 1400, 12, 14_417)
  expect bill.shares == [3605, 3604, 3604, 3604]
}
