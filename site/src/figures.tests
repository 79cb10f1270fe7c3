// The figures that a household budgets by, read back from the page for one bill at a time.
import test_tabs { css }
import time
import ./helpers { bill_rows, open_with, steps_to }
import ./rules/helpers as fixtures

with test_tabs

test "a year of gas is one bill, and its winter is prices" {
  tab = open_with(fixtures.year_of_gas())
  expect bill_rows(tab) == ["Gas|Every month||Dec 12, 2026|$104.67|varies|$104.67"]
  expect tab.attribute(css(".beats"), "aria-label") == "12 payments"
  expect steps_to(tab, "January 2026") == ["$104.67", "$0.00", "+$155.33", "$0.00", "$260.00"]
}

test "a repair stays out of the gas bill" {
  tab = open_with(fixtures.year_of_gas() + [fixtures.paid("2026-07-27", "Gas", 900_00)])
  expect steps_to(tab, "July 2026") == ["$104.67", "$0.00", "−$82.67", "+$900.00", "$922.00"]
  expect tab.texts(css(".cause-extra small")) == ["one-time"]
}

test "a handset stays out of the phone bill" {
  phone = fixtures.paid_monthly("2026-01-08", "Phone", List.filled(12, 50_00))
  tab = open_with(phone + [fixtures.paid("2026-06-09", "Phone", 900_00)])
  expect steps_to(tab, "June 2026") == ["$50.00", "$0.00", "$0.00", "+$900.00", "$950.00"]
  expect tab.texts(css(".cause-extra small")) == ["one-time"]
}

test "daycare on the 1st and the 15th is a monthly bill, and every month is ordinary" {
  tab = open_with(fixtures.year_of_daycare([1, 15]))
  expect bill_rows(tab) == ["Daycare|Twice a month||Dec 15, 2026|$600.00|$600.00|$1,200.00"]
  for month in time.month_names {
    expect steps_to(tab, "{month} 2026") == ["$1,200.00", "$0.00", "$0.00", "$0.00", "$1,200.00"]
  }

  tab.click("Monthly bills")
  expect tab.texts(css(".answer strong")) == ["$1,200.00"]
}

test "daycare on the 5th and the 20th survives weekends and a price rise" {
  var daycare = fixtures.year_of_daycare([5, 20])
  for edit payment in daycare {
    while payment.date.weekday() > 5 { payment.date = fixtures.shifted(payment.date, 1) }
    if payment.date.month >= 10 { payment.cents = 650_00 }
  }

  tab = open_with(daycare)
  expect bill_rows(tab) == ["Daycare|Twice a month||Dec 21, 2026|$600.00|up 8% $650.00|$1,200.00"]
  expect tab.texts(css(".headline .figure")) == ["$1,300.00", "$0.00", "$0.00"]
  expect steps_to(tab, "October 2026") == ["$1,200.00", "$0.00", "+$100.00", "$0.00", "$1,300.00"]
}

test "daycare every 14 days keeps its 26 payments" {
  tab = open_with(fixtures.paid_every(14, "2026-01-02", "Daycare", List.filled(26, 600_00)))
  expect bill_rows(tab) == ["Daycare|Every 2 weeks||Dec 18, 2026|$600.00|$600.00|$1,300.00"]
  expect steps_to(tab, "January 2026") == ["$1,300.00", "+$500.00", "$0.00", "$0.00", "$1,800.00"]
}

test "a partial refund reduces its own category, and a whole one the purchase of its price" {
  (refund, category, clothes, toys) = each(
    (40_00, "Clothes", "$160.00", "$90.00"),
    (40_00, "Refunds", "$200.00", "$50.00"),
    (90_00, "Clothes", "$200.00", "$0.00"),
  )
  tab = open_with([
    fixtures.paid("2026-01-05", "Target", 200_00, category: "Clothes"),
    fixtures.paid("2026-01-12", "Target", 90_00, category: "Toys"),
    fixtures.paid("2026-01-15", "Target", -refund, category: category),
  ])
  tab.click("Clothes")
  expect tab.is_visible("Why January 2026 cost {clothes}")
  tab.click("Toys")
  expect tab.is_visible("Why January 2026 cost {toys}")
}

test "shoes that went back aren't the third payment of a bill, unless just part came back" {
  shoes = fixtures.paid_monthly("2026-01-05", "Shoes", List.filled(3, 80_00))
  refund = each(80_00, 30_00)
  tab = open_with(shoes + [fixtures.paid("2026-03-07", "Shoes", -refund)])
  if refund == 80_00 {
    expect tab.has_text(css(".bills"), "No bills here.")
  } else {
    expect bill_rows(tab) == ["Shoes|Every month||Mar 5, 2026|$80.00|$80.00|$80.00"]
  }

  expect tab.texts(css(".answer strong")) == [if refund == 80_00 { "$0.00" } else { "$80.00" }]
  tab.click("All months")
  expect tab.count(css(".transactions .swatch")) == 4
  expect tab.count(css(".transactions .kind-one_time")) == if refund == 80_00 { 4 } else { 0 }
}

test "a renewal that was refunded doesn't make a yearly bill" {
  renewals = fixtures.paid_every(365, "2025-03-10", "Club", [600_00, 600_00])
  tab = open_with(renewals + [fixtures.paid("2026-03-15", "Club", -600_00)])
  expect tab.has_text(css(".bills"), "No bills here.")
  expect tab.texts(css(".answer strong")) == ["$0.00"]
}

test "preschool runs through its summer break, and stops if it doesn't come back" {
  terms = ["2024-09-01", "2025-09-01"].flat_map(
    it => fixtures.paid_monthly(it, "Preschool", List.filled(10, 500_00))
  )
  (last_day, each_month, ordinary) =
    each(("2026-08-31", "$416.67", "$416.67"), ("2026-10-20", "Stopped", "$0.00"))
  tab = open_with(terms + [fixtures.paid(last_day, "Deli", 5_00, category: "Food")])
  expect bill_rows(tab) == ["Preschool|Every month||Jun 1, 2026|$500.00|$500.00|{each_month}"]
  expect tab.texts(css(".answer strong")) == [ordinary]
}

test "insurance that goes from monthly to quarterly costs what it did, with no rise" {
  monthly = fixtures.paid_monthly("2025-01-10", "Insurer", List.filled(12, 100_00))
  quarterly = ["01", "04", "07", "10"].map(it => fixtures.paid("2026-{it}-10", "Insurer", 300_00))
  tab = open_with(monthly + quarterly)
  expect bill_rows(tab) == [
    "Insurer|Every 3 months||Oct 10, 2026|$300.00|$300.00|$100.00",
    "Insurer|Every month||Dec 10, 2025|$100.00|$100.00|Stopped",
  ]
  expect tab.texts(css(".answer strong")) == ["$100.00"]
  expect tab.texts(css(".headline .figure")) == ["$100.00", "$100.00", "$0.00"]
  for at in 0..22 {
    expect steps_to(tab, "{time.month_names[at % 12]} {2025 + at / 12}")[2] == "$0.00"
  }

  tab.click("All months")
  expect tab.texts(css(".sum dd"))
    == ["$0.00", "$1,200.00", "$1,200.00", "$0.00", "$0.00", "= $2,400.00"]
}

test "daycare that drops from twice a month to once counts once" {
  daycare = fixtures.year_of_daycare([1, 15]).filter(it => it.date.day == 1 or it.date.month <= 6)
  tab = open_with(daycare)
  expect bill_rows(tab) == [
    "Daycare|Every month||Dec 1, 2026|$600.00|$600.00|$600.00",
    "Daycare|Twice a month||Jun 15, 2026|$600.00|$600.00|Stopped",
  ]
  expect tab.texts(css(".headline .figure")) == ["$600.00", "$0.00", "$0.00"]
  expect steps_to(tab, "December 2026") == ["$600.00", "$0.00", "$0.00", "$0.00", "$600.00"]
  tab.click("All months")
  expect tab.texts(css(".sum dd"))
    == ["$0.00", "$10,800.00", "$0.00", "$0.00", "$0.00", "= $10,800.00"]
}

test "rent that the bank refiles is one bill, under the category that it had" {
  tab = open_with(
    fixtures.paid_monthly("2026-01-01", "Landlord", List.filled(10, 1_500_00))
      + fixtures.paid_monthly("2026-11-01", "Landlord", List.filled(2, 1_500_00), category: "Rent")
      + [fixtures.paid("2026-12-30", "Deli", 5_00, category: "Food")]
  )
  expect bill_rows(tab) == ["Landlord|Every month||Dec 1, 2026|$1,500.00|$1,500.00|$1,500.00"]
  expect tab.attribute(css(".beats"), "aria-label") == "12 payments"
  expect tab.texts(css(".items .name")) == ["Home", "Food"]
  expect tab.texts(css(".answer strong")) == ["$1,500.00"]

  tab.click(css(".bills button", text: "Landlord"))
  tab.type("File it under", "Rent")
  expect tab.texts(css(".items .name")) == ["Rent"]
  expect tab.texts(css(".answer strong")) == ["$1,500.00"]
}

test "water and trash from one city are two bills" {
  tab = open_with(
    fixtures.paid_monthly("2026-01-01", "City", List.filled(12, 60_00), category: "Water")
      + fixtures.paid_monthly("2026-01-15", "City", List.filled(12, 60_00), category: "Trash")
  )
  for (category, day) in [("Water", 1), ("Trash", 15)] {
    tab.click(category)
    expect bill_rows(tab) == ["City|Every month||Dec {day}, 2026|$60.00|$60.00|$60.00"]
  }
}

test "water that just alternates between two prices is two bills, which add up to the same" {
  water = [("02", 90_00), ("05", 150_00), ("08", 90_00), ("11", 150_00)].flat_map(
    ((month, cents)) => [2025, 2026].map(
      it => fixtures.paid("{it}-{month}-10", "City Water", cents)
    )
  )
  tab = open_with(fixtures.two_years_of_rent() + water)
  expect bill_rows(tab)[1..] == [
    "City Water|Every 6 months||Nov 10, 2026|$150.00|$150.00|$25.00",
    "City Water|Every 6 months||Aug 10, 2026|$90.00|$90.00|$15.00",
  ]
  expect tab.texts(css(".answer strong, .figure")).first_items(3)
    == ["$1,040.00", "$1,040.00", "$40.00"]
}
