import ../rules/costs { Price, Prices, Quantities, Step }

fn sharing_of(land: Price, plots: Size, step: Step = 1) -> Text {
  sharing(Bill(Prices { land }, Quantities { road_metres: 0, culverts: 0, plots }, step))
}

expect sharing_of(9000, 3) == "Plots 1 to 3 pay KSh 3,000 each."
expect sharing_of(9002, 3) == "Plots 1 to 2 pay KSh 3,001 each. Plot 3 pays KSh 3,000."
expect sharing_of(9000, 0) == "No plot counts yet, so there's nobody to share the cost."
expect sharing_of(10_000, 3, step: 100) == "Plot 1 pays KSh 3,400. Plots 2 to 3 pay KSh 3,300 each."

expect sharing_of(17_250, 5, step: 1000)
  == "Plots 1 to 2 pay KSh 4,000 each. Plot 3 pays KSh 3,250. Plots 4 to 5 pay KSh 3,000 each."

expect sharing_of(9001, 3, step: 1000) == "Plot 1 pays KSh 3,001. Plots 2 to 3 pay KSh 3,000 each."
expect acres(40_469) == "10.00 acres" and percent(1, 8) == "12.5%"
