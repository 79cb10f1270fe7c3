// The figures that a household budgets by, read back from the page for one bill at a time.
import test_tabs { css }
import ./helpers { bill_rows, open_with, steps_to }
import ./rules/helpers as fixtures

with test_tabs

test "a year of gas is one bill, and its winter is prices" {
  tab = open_with(fixtures.year_of_gas())
  expect bill_rows(tab) == ["Gas|Every month||Dec 12, 2026|$104.67|varies|$104.67"]
  expect tab.attribute(css(".beats"), "aria-label") == "12 payments"
  expect steps_to(tab, "January 2026") == ["$104.67", "$0.00", "+$155.33", "$0.00", "$260.00"]
}

test "a repair stays out of the gas bill" {
  tab = open_with(fixtures.year_of_gas() + [fixtures.paid("2026-07-27", "Gas", 900_00)])
  expect steps_to(tab, "July 2026") == ["$104.67", "$0.00", "−$82.67", "+$900.00", "$922.00"]
  expect tab.texts(css(".cause-extra small")) == ["one-time"]
}

test "a handset stays out of the phone bill" {
  phone = fixtures.paid_monthly("2026-01-08", "Phone", List.filled(12, 50_00))
  tab = open_with(phone + [fixtures.paid("2026-06-09", "Phone", 900_00)])
  expect steps_to(tab, "June 2026") == ["$50.00", "$0.00", "$0.00", "+$900.00", "$950.00"]
  expect tab.texts(css(".cause-extra small")) == ["one-time"]
}
