import test_tabs { css }
import ./helpers { open_small_household }

with test_tabs

test "the headline and the receipt itemize the ordinary month" {
  tab = open_small_household()
  expect tab.texts(css(".answer strong, .figure"))
    == ["$1,320.00", "$1,380.00", "$110.00", "+$20.00"]
  expect tab.is_visible("Recent rises add $60.00 a month")
  expect tab.texts(css(".rhythms .amount"))
    == ["$130.00", "$1,000.00", "$100.00", "$90.00", "+$20.00"]
  expect tab.texts(css(".items :is(.name, .amount), .total b")).join(" ")
    == "Home $1,100.00 Fun $130.00 Food $90.00 Clothes +$20.00 $1,320.00"
  expect tab.attribute(css("[aria-label=Home] .kind-yearly"), "style") == "width: 9.09%;"
}

test "a category and then a rhythm reshape the receipt, the chart and the calendar" {
  tab = open_small_household()
  tab.click("Home")
  expect tab.texts(css(".rhythms .amount")) == ["$0.00", "$1,000.00", "$100.00", "$0.00", "$0.00"]
  expect tab.attribute("March 2026", "data-tip") == "March 2026: $2,370.00"
  expect tab.texts(css(".purchase")) == ["Landlord", "Insurer"]

  tab.click("Only Yearly bills")
  expect tab.texts(css(".answer *"))
    == ["An ordinary month of Yearly bills · Home costs", "$100.00"]
  expect tab.attribute("March 2026", "data-tip") == "March 2026: $1,320.00"
  expect tab.texts(css(".purchase, .ordinary-line")) == ["Ordinary $100", "Insurer"]

  tab.click("Show everything")
  expect tab.texts(css(".answer strong")) == ["$1,320.00"]
}

test "the chart stacks what was paid, or else spreads the bills out" {
  tab = open_small_household()
  yearly = css("[aria-label='March 2026'] .kind-yearly")
  expect tab.attribute(css(".ordinary-line"), "style") == "bottom: 46.54%;"
  expect tab.attribute(yearly, "style") == "bottom: 45.36%; height: 44.52%;"
  expect tab.attribute(css("[aria-label='April 2026'] .kind-one_time"), "style")
    == "bottom: 0%; height: 2.02%;"

  tab.click("Bills spread out")
  expect tab.attribute(yearly, "style") == "bottom: 45.7%; height: 7.42%;"
  expect tab.attribute("March 2026", "data-tip") == "March 2026: $1,755.10"
  expect tab.attribute("July 2025", "data-tip") == "July 2025: $1,100.00"
}

test "a pick keeps the chosen month, unless it has nothing in that month" {
  tab = open_small_household()
  tab.click("April 2026")
  tab.click("Food")
  expect tab.is_visible("Why April 2026 cost $64.90")

  tab.type("Find a merchant or category", "gy")
  tab.press("enter")
  expect tab.is_visible("Why May 2025 cost $40.00")
  expect tab.texts(css(".picked")) == ["Gym"]
}

test "picks that nothing fits say so, and can be removed" {
  tab = open_small_household()
  tab.click("Food")
  tab.click("Yearly bills")
  expect tab.has_text(css(".no-match"), "No transaction fits")
  tab.click("Remove Food")
  expect tab.count(css(".no-match")) == 0 and tab.texts(css(".answer strong")) == ["$100.00"]
}
