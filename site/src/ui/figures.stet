// Numbers as the page writes them.
import ../layout/schedule { Spares }
import ../rules/costs { Bill, Payers, payers_of }

const square_metres_per_acre = 4046.8564224

pub fn shillings(amount: Int) -> Text { "KSh {amount.with_commas()}" }
pub fn square_metres(area: Int) -> Text { "{area.with_commas()} m²" }
pub fn acres(area: Int) -> Text { "{(F64(area) / square_metres_per_acre).to_fixed(2)} acres" }

pub fn percent(part: Int, whole: Int) -> Text { "{(100.0 * F64(part) / F64(whole)).to_fixed(1)}%" }

// Says who pays what.
pub fn sharing(bill: Bill) -> Text {
  if bill.shares.is_empty() {
    return "No plot counts yet, so there's nobody to share the cost."
  }

  payers_of(bill.shares).map(plots_pay).join(" ")
}

fn plots_pay(payers: Payers) -> Text {
  share = shillings(payers.share)
  if payers.first == payers.last { return "Plot {payers.first} pays {share}." }
  "Plots {payers.first} to {payers.last} pay {share} each."
}

// Gives the step, and owns up to any share that isn't round.
pub fn rounding(bill: Bill) -> Text {
  rule = "The shares are rounded to {shillings(bill.step)}."
  index = bill.shares.find_where(share => share % bill.step != 0) else return rule
  odd_shillings = shillings(bill.shares[index] % bill.step)
  "{rule} Plot {index + 1} also pays the {odd_shillings} that's left, to make up the total."
}

// Says who carries what the members' own shares leave of the total.
pub fn shortfall(spares: Spares) -> Text {
  sum = shillings(spares.shares)
  if spares.plots == 1 {
    return "The spare plot's share comes to {sum}. The cooperative carries this until it's sold."
  }

  "The {spares.plots} spare plots' shares come to {sum}. "
    + "The cooperative carries this until they're sold."
}
