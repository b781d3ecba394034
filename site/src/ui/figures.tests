import ../rules/costs { Price, Prices, Quantities }

fn sharing_of(land: Price, plots: Size) -> Text {
  sharing(Bill(Prices { land }, Quantities { road_metres: 0, culverts: 0, plots }))
}

expect sharing_of(9000, 3) == "Plots 1 to 3 pay KSh 3,000 each."
expect sharing_of(9002, 3) == "Plots 1 to 2 pay KSh 3,001 each. Plot 3 pays KSh 3,000."
expect sharing_of(9000, 0) == "No plot counts yet, so there's nobody to share the cost."
expect acres(40_469) == "10.00 acres" and percent(1, 8) == "12.5%"
