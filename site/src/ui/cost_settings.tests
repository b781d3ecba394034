import test_tabs { BrowserTab, role }
import ../plan/plan { Members, Plan }
import ../testing/page_steps { open_plan, text_of }
import ../testing/plans { priced_street }

with test_tabs

// 22 plots count. The first 18 pay KSh 446,182, and the last 4 pay a shilling less.
fn costs_for(members: Members) -> BrowserTab {
  tab = open_plan(Plan { ..priced_street(), members })
  tab.click(role(:tab, "Costs"))
  expect text_of(tab, "aside .bill .total dd") == "KSh 9,816,000"
  tab
}

// What the Costs tab says of the spares, which the draft has to say too.
fn spares_line(members: Members) -> Text {
  tab = costs_for(members)
  line = text_of(tab, "aside .spares")
  tab.click("See the draft")
  expect text_of(tab, ".sheet .spares") == line
  line
}

test "the treasurer sees what the spare plots' shares come to" {
  expect spares_line(20)
    == "The 2 spare plots' shares come to KSh 892,362. The cooperative carries this until they're sold."
  expect spares_line(21)
    == "The spare plot's share comes to KSh 446,181. The cooperative carries this until it's sold."
}

test "the spares are the highest numbers, of which some may have an odd shilling" {
  expect spares_line(17).starts_with("The 5 spare plots' shares come to KSh 2,230,906.")
}

test "there's no such line if no plot is spare" { expect spares_line(each(22, 23)) == "" }
