import test_tabs { css }
import ../helpers { bill_rows, open_small_household, open_with_rows }

with test_tabs

test "each bill is listed with its rhythm and its prices" {
  tab = open_small_household()
  expect bill_rows(tab) == [
    "Landlord|Every month||Apr 1, 2026|$1,000.00|up 5% $1,050.00|$1,000.00",
    "Piano|Every week||Apr 30, 2026|$30.00|$30.00|$130.00",
    "Insurer|Every year||Mar 10, 2026|$1,200.00|up 10% $1,320.00|$100.00",
    "Gym|Every month||May 15, 2025|$40.00|$40.00|Stopped",
  ]
  expect tab.attribute(css("[aria-label='2 payments'] i:first-child"), "style")
    == "left: 2.12%; height: 90.91%;"
}

test "the kinds add up to the cent, for a month and for everything" {
  tab = open_small_household()
  tab.click("All of March 2026")
  expect tab.texts(css(".sum dd"))
    == ["$120.00", "$1,050.00", "$1,320.00", "$115.10", "$300.00", "= $2,905.10"]
  tab.click("All months")
  expect tab.texts(css(".sum dd"))
    == ["$270.00", "$14,220.00", "$2,520.00", "$180.00", "$240.00", "= $17,430.00"]
}

test "a matched refund is listed under its purchase's category" {
  tab = open_small_household()
  tab.click("Clothes")
  tab.click("All months")
  expect tab.texts(css(".transactions td:not(:first-child)")) == [
    "Apr 3, 2026", "Clothes", "One-time", "−$60.00", "", "Mar 10, 2026", "Clothes", "One-time",
    "$300.00", "what was found",
  ]
  expect tab.is_visible("Refund of a purchase on Mar 10, 2026")
}

test "two similar purchases aren't listed as a bill" {
  tab = open_with_rows("2026-01-05, Gym, 40\n2026-02-05, Gym, 40")
  expect tab.has_text(css(".bills"), "No bills here.")
  expect tab.texts(css(".answer strong")) == ["$0.00"]
}

test "a metered bill shows its average, and no latest price" {
  tab = open_with_rows("2026-01-05, Gas, 80\n2026-02-05, Gas, 100\n2026-03-05, Gas, 105")
  expect tab.texts(css(".bills td")).last_items(3) == ["$95.00", "varies", "$95.00"]
}
