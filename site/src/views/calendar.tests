import test_tabs { css }
import ../helpers { open_small_household, open_with_rows }

with test_tabs

test "each purchase is on its day, under the right weekday" {
  tab = open_small_household()
  expect tab.count(css(".day")) == 31
  expect tab.texts(css(".day[style='grid-column: 7;'] time")) == ["1", "8", "15", "22", "29"]
  expect tab.texts(css(".day:has(b) > *")).join(" ")
    == "1 $1,050 Landlord 2 $20 Deli 5 $30 Piano "
      + "10 $1,620 Insurer Outfitter 12 $30 Piano 13 $45 Deli 19 $30 Piano 24 $50 Deli 26 $30 Piano"

  tab.click("Days of April 2026")
  expect tab.texts(css(".day:has(.refund) > *")) == ["3", "−$60", "Outfitter"]
}

test "picking a purchase leaves only its merchant's dots" {
  tab = open_small_household()
  expect tab.count(css(".dots i")) == 34
  tab.click(css(".purchase", text: "Insurer"))
  expect tab.count(css(".dots i")) == 2
  dot = css("[aria-label='Days of March 2025'] .kind-yearly")
  expect tab.attribute(dot, "data-tip") == "Mar 10, 2025: $1,200.00"
  expect tab.attribute(dot, "style") == "grid-column: 11; width: 16px;"
}

test "in a long history, the dots follow the chosen month" {
  tab = open_with_rows("2021-12-01, Vet, 90\n2026-12-01, Deli, 5")
  expect tab.texts(css(".year")) == ["2022", "2023", "2024", "2025", "2026"]
  expect tab.texts(css(".dots b")) == ["2021", "2022"]
  tab.click("March 2026")
  expect tab.texts(css(".dots b")) == ["2025", "2026"] and tab.count(css(".dots")) == 24
}
