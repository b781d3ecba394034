fn land_shared_among(land: Price, plots: Size) -> List<Int> {
  Bill(Prices { land }, Quantities { road_metres: 0, culverts: 0, plots }).shares
}

expect land_shared_among(1001, 3) == [334, 334, 333]
expect land_shared_among(2, 4) == [1, 1, 0, 0]
expect land_shared_among(900, 1) == [900]
expect land_shared_among(900, 0) == []

test "each price is multiplied by its own quantity" {
  prices = Prices { land: 10_000, road_per_metre: 20, per_culvert: 700, fees_per_plot: 3, other: 5 }
  bill = Bill(prices, Quantities { road_metres: 150, culverts: 2, plots: 4 })
  expect (bill.roads, bill.culverts, bill.fees, bill.total) == (3000, 1400, 12, 14_417)
  expect bill.shares == [3605, 3604, 3604, 3604]
}
