// Rounding the shares, from the choice on the Costs tab to each place where a share appears.
import json
import test_tabs { BrowserTab, css, open_tab, role }
import ../geometry/point { point }
import ../plan/plan { Plan }
import ../testing/page_steps {
  click_at, enter, make_field, open_plan, plots_drawn, saved_plan, start_drag, text_of,
}
import ../testing/plans { high_street, priced_street }

with test_tabs

const choice = "Round the shares to"

fn choose_step(tab: BrowserTab, step: Str) {
  tab.click(role(:tab, "Costs"))
  tab.type(choice, step)
}

fn street_in(step: Str) -> BrowserTab {
  tab = open_plan(priced_street())
  choose_step(tab, step)
  tab
}

// Each run is so many plots and what they pay. This leaves the Costs tab showing.
fn expect_shares(tab: BrowserTab, runs: [(Size, Int)], sentence: Str) {
  shares = runs.flat_map(((plots, share)) => List.filled(plots, share))
  tab.click("See the draft")
  expect text_of(tab, ".sheet .sharing") == sentence
  expect tab.texts(css(".sheet .headline .figure"))[1] == "KSh {shares[0].with_commas()}"
  expect tab.texts(css(".plots td:nth-child(5)")) == shares.map(share => share.with_commas())
  expect text_of(tab, ".shares-total")
    == "The shares add up to {text_of(tab, ".sheet .bill .total dd")}."
  tab.click("Plot list")
  list = tab.downloads().last() else panic("nothing was downloaded")
  expect list.text().lines()[1..].map(row => row.replace("\"", "").trim().cut_last(',').1?.to_int())
    == shares.map(share => some(share))

  tab.click("Back to the map")
  var number = 0
  for (plots, share) in runs {
    for picked in [number + 1, number + plots] {
      tab.type("Pick a plot", "Plot {picked}")
      expect text_of(tab, ".inspector dl div:last-child dd") == "KSh {share.with_commas()}"
    }

    number += plots
  }

  tab.click(role(:tab, "Costs"))
  expect text_of(tab, "aside .sharing") == sentence
  expect tab.texts(css("aside .headline .figure"))[1] == "KSh {shares[0].with_commas()}"
}

fn expect_spares(tab: BrowserTab, sum: Str) {
  expect text_of(tab, "aside .spares").contains(" to KSh {sum}. ")
  tab.set_printing(true)
  expect text_of(tab, ".sheet .spares").contains(" to KSh {sum}. ")
  tab.set_printing(false)
}

// What the draft says after its lines on frontage, houses and the one road.
fn further_assumptions(tab: BrowserTab) -> List<Text> {
  tab.click("See the draft")
  tab.texts(css(".assumptions li"))[3..]
}

fn expect_thousands(tab: BrowserTab) {
  expect_shares(
    tab,
    [(4, 447_000), (18, 446_000)],
    "Plots 1 to 4 pay KSh 447,000 each. Plots 5 to 22 pay KSh 446,000 each.",
  )
  expect_spares(tab, "892,000")
  expect tab.value(choice) == "1000"
}

fn open_file(tab: BrowserTab, name: Str, text: Str) {
  tab.add_file(name, "application/json", text.bytes)
  tab.click("File")
  tab.type(css("input[type=file]"), name)
}

test "a plan that was saved before there were steps is shared to the shilling" {
  tab = open_tab("/")
  older = json.encode(priced_street()).replace(`,"share_step":1`, "")
  expect not older.contains("step")
  tab.store(:local, "plan", older)
  tab.reload()
  expect_shares(
    tab,
    [(18, 446_182), (4, 446_181)],
    "Plots 1 to 18 pay KSh 446,182 each. Plots 19 to 22 pay KSh 446,181 each.",
  )
  expect_spares(tab, "892,362")
  expect tab.value(choice) == "1"
  expect text_of(tab, "aside option") == "KSh 1 | KSh 100 | KSh 1,000"
  expect further_assumptions(tab) == []
}

test "the cost is shared in hundreds, and nothing else in the plan changes" {
  tab = street_in("KSh 100")
  expect_shares(
    tab,
    [(18, 446_200), (4, 446_100)],
    "Plots 1 to 18 pay KSh 446,200 each. Plots 19 to 22 pay KSh 446,100 each.",
  )
  expect_spares(tab, "892,200")
  expect saved_plan(tab) == Plan { ..priced_street(), share_step: 100 }
  expect further_assumptions(tab) == ["The shares are rounded to KSh 100."]
}

test "the step survives a reload, and Undo takes another back" {
  tab = street_in("KSh 1,000")
  expect_thousands(tab)
  tab.reload()
  expect_thousands(tab)
  tab.type(choice, "KSh 100")
  expect_spares(tab, "892,200")
  tab.click("Undo")
  expect tab.value(choice) == "1000"
  expect_thousands(tab)
  expect further_assumptions(tab) == ["The shares are rounded to KSh 1,000."]
}

test "a file keeps its step, and is refused with any other" {
  first = street_in("KSh 1,000")
  first.click("File")
  first.click("Save the plan to a file")
  file = first.downloads()[0].text()

  tab = open_tab("/", browser: "treasurer")
  open_file(tab, "plan.json", file)
  expect_thousands(tab)
  open_file(tab, "fifty.json", file.replace(`"share_step":1000`, `"share_step":50`))
  expect tab.is_visible("That file isn't a plan that was saved from this page.")
  expect saved_plan(tab) == Plan { ..priced_street(), share_step: 1000 }
  expect tab.value(choice) == "1000" and not tab.is_visible("Replace this plan?")
}

test "round shares follow the plots" {
  tab = street_in("KSh 1,000")
  tab.click("Water point")
  click_at(tab, (20, 60.5))
  expect text_of(tab, "aside .bill .total dd") == "KSh 9,798,000"
  expect_shares(
    tab,
    [(12, 467_000), (9, 466_000)],
    "Plots 1 to 12 pay KSh 467,000 each. Plots 13 to 21 pay KSh 466,000 each.",
  )
  expect_spares(tab, "466,000")
}

test "a total that divides evenly gives the same shares with every step" {
  tab = street_in(each("KSh 1", "KSh 100", "KSh 1,000"))
  enter(tab, "Price of the land", "9084000")
  expect_shares(tab, [(22, 450_000)], "Plots 1 to 22 pay KSh 450,000 each.")
}

test "a total that isn't round leaves one share that isn't, and the draft says whose" {
  tab = street_in("KSh 1,000")
  enter(tab, "Legal and other costs", "16250")
  expect_shares(
    tab,
    [(20, 447_000), (1, 446_250), (1, 446_000)],
    "Plots 1 to 20 pay KSh 447,000 each. Plot 21 pays KSh 446,250. Plot 22 pays KSh 446,000.",
  )
  expect_spares(tab, "892,250")
  expect further_assumptions(tab) == [
    "The shares are rounded to KSh 1,000. Plot 21 also pays the KSh 250 that's left, to make up the total.",
  ]
}

test "a new field keeps the step" {
  tab = street_in("KSh 1,000")
  make_field(tab, "Metres east, then north", "0 0\n69 0\n69 90\n0 90")
  expect tab.value(choice) == "1000" and saved_plan(tab).corners[1] == point(69, 0)
  expect text_of(tab, "aside .sharing")
    == "No plot counts yet, so there's nobody to share the cost."
}

test "the example starts with KSh 1, and keeps its plots and beacons with KSh 100" {
  set_time_limit(120s)
  tab = open_tab("/")
  tab.type("Pick a plot", "Plot 1")
  expect text_of(tab, ".inspector dl div:last-child dd") == "KSh 314,986"
  tab.click(role(:tab, "Costs"))
  expect tab.value(choice) == "1"
  tab.type(choice, "KSh 100")
  expect_shares(
    tab,
    [(48, 315_000), (8, 314_900)],
    "Plots 1 to 48 pay KSh 315,000 each. Plots 49 to 56 pay KSh 314,900 each.",
  )
  expect plots_drawn(tab) == 56
  tab.click("See the draft")
  tab.click("Beacon list")
  expect tab.downloads()[1].text().lines()[1..].size == 143
}

test "round shares follow a road while it's dragged" {
  tab = street_in("KSh 1,000")
  start_drag(tab, (150, 50), (90, 50))
  expect text_of(tab, "aside .bill .total dd") == "KSh 9,504,000"
  expect text_of(tab, "aside .sharing")
    == "Plots 1 to 12 pay KSh 679,000 each. Plots 13 to 14 pay KSh 678,000 each."
}
