import test_tabs { css, role }
import ../testing/page_steps { open_plan, rows_of, text_of }
import ../testing/plans { priced_street, road }

with test_tabs

test "the list, the draft and the surveyor's sheets agree on which roads have their width" {
  others = [road((0, 98), (150, 98)), road((0, -20), (150, -20))]
  tab = open_plan(priced_street(others: others))
  expect text_of(tab, "aside .headline .figure") == "22 for 20 members | KSh 465,273"
  tab.click(role(:tab, "Roads"))
  expect rows_of(tab, "aside", 4) == [
    "Road A 150.0 m 9.0 m Connected",
    "Road B 150.0 m 6.5 of 9.0 m Narrow",
    "Road C 0.0 m 9.0 m Outside the field",
  ]

  tab.click("See the draft")
  expect tab.texts(css(".assumptions li"))[2..] == [
    "Road A is 9.0 m wide.",
    "Road B has 6.5 m of its 9.0 m width in the field, at its narrowest.",
    "Road C is outside the field.",
  ]

  tab.click("Add the surveyor's sheets")
  expect tab.texts(css(".centre-lines tr:nth-child(odd) td:last-child"))
    == ["9.0 m", "9.0 m, with 6.5 m in the field at its narrowest", "9.0 m, outside the field"]
}

test "the roads are named from A to ZZ, and no more can be added" {
  set_time_limit(120s)
  tab = open_plan(priced_street(others: List.filled(51, road((0, 50), (150, 50)))))
  expect text_of(tab, "aside .headline .figure") == "22 for 20 members | KSh 446,182"
  tab.click(role(:tab, "Roads"))
  letters = "A B C D E F G H I J K L M N O P Q R S T U V W X Y Z".words().list()
  expect tab.texts(css("aside td:first-child"))
    == letters.map(it => "Road {it}") + letters.map(it => "Road {it}{it}")
  tab.click("Add a road")
  expect tab.is_visible("A plan can have up to 52 roads.")
}
