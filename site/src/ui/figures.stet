// Numbers as the page writes them.
import ../layout/schedule { Spares }
import ../rules/costs { Bill }

const square_metres_per_acre = 4046.8564224

pub fn shillings(amount: Int) -> Text { "KSh {amount.with_commas()}" }
pub fn square_metres(area: Int) -> Text { "{area.with_commas()} m²" }
pub fn acres(area: Int) -> Text { "{(F64(area) / square_metres_per_acre).to_fixed(2)} acres" }

pub fn percent(part: Int, whole: Int) -> Text { "{(100.0 * F64(part) / F64(whole)).to_fixed(1)}%" }

// Says who pays the shillings that don't divide evenly.
pub fn sharing(bill: Bill) -> Text {
  most = bill.shares.max() else return "No plot counts yet, so there's nobody to share the cost."
  (count, paying_most) = (bill.shares.size, bill.shares.count(share => share == most))
  if paying_most == count { return "{plots_pay(1, count, most)}." }
  "{plots_pay(1, paying_most, most)}. {plots_pay(paying_most + 1, count, most - 1)}."
}

fn plots_pay(first: Int, last: Int, share: Int) -> Text {
  if first == last { return "Plot {first} pays {shillings(share)}" }
  "Plots {first} to {last} pay {shillings(share)} each"
}

// Says who carries what the members' own shares leave of the total.
pub fn shortfall(spares: Spares) -> Text {
  sum = shillings(spares.shares)
  if spares.plots == 1 {
    return "The spare plot's share comes to {sum}. The cooperative carries this until it's sold."
  }

  "The {spares.plots} spare plots' shares come to {sum}. "
    + "The cooperative carries this until they're sold."
}
