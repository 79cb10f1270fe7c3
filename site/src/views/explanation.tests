import test_tabs { css }
import ../helpers { open_small_household, open_with }
import ../rules/helpers as fixtures

with test_tabs

test "the page starts by explaining the most expensive month" {
  tab = open_small_household()
  expect tab.texts(css(".explanation hgroup *")) == [
    "Why March 2026 cost $2,905.10",
    "That's $1,585.10 more than an ordinary month. The main reason is timing.",
  ]
  expect tab.texts(css(".step b"))
    == ["$1,320.00", "+$1,150.00", "+$170.00", "+$265.10", "$2,905.10"]
  expect tab.texts(css(".cause-timing :is(span, b, small)")) == [
    "Insurer", "+$1,100.00", "covers other months too",
    "Outfitter", "+$60.00", "refunded in a later month",
    "Piano", "−$10.00", "4 payments fell in this month",
  ]
  expect tab.texts(css(".cause-prices small"))
    == ["$1,320.00, usually $1,200.00", "$1,050.00, usually $1,000.00"]
  expect tab.texts(css(".cause-extra b")) == ["+$240.00", "+$25.10"]
  expect tab.attribute(css(".step:nth-child(2) i"), "style") == "left: 45.44%; width: 39.59%;"
}

test "a cheap month steps backward, and the last month has no next" {
  tab = open_small_household()
  next = css(".explanation [aria-label='Next month']")
  tab.click(next)
  expect tab.is_visible("That's $115.10 less than an ordinary month. The main reason is timing.")
  expect tab.texts(css(".step b")) == ["$1,320.00", "−$140.00", "+$50.00", "−$25.10", "$1,204.90"]
  expect tab.texts(css(".cause h3")) == ["Timing", "Higher prices", "Less spending"]
  expect tab.attribute(css(".step:nth-child(2) i"), "style") == "left: 89.39%; width: 10.61%;"
  expect tab.is_disabled(next)
}

test "a reason narrows the page to its merchant" {
  tab = open_small_household()
  tab.click(css(".cause-prices .reason:last-child"))
  expect tab.is_visible("Why March 2026 cost $1,050.00")
  expect tab.is_visible(
    "That's $50.00 more than an ordinary month. The main reason is higher prices."
  )
}

test "a different restaurant each week is one habit, apart from a banquet" {
  names = "Ada Bo Cy Di Ed Flo Gus Hal Ida Jo Kit Lou".words().list()
  meals = List.filled_by(
    12,
    at => fixtures.paid(
      "2026-0{at / 4 + 1}-{(at % 4 * 8 + 4).zero_pad(2)}",
      "{names[at]}'s",
      if at < 8 { 21_00 } else { 36_00 },
      category: "Meals",
    ),
  )
  tab = open_with(meals + [fixtures.paid("2026-03-14", "Ritz", 400_00, category: "Meals")])
  expect tab.texts(css(".answer strong")) == ["$104.00"]
  expect tab.texts(css(".cause-extra :is(span, b)")) == ["Ritz", "+$400.00", "Meals", "+$40.00"]
}

test "the reasons that are folded away show their sum" {
  names = "Ada Bo Cy Di Ed Flo".words().list()
  tab = open_with(List.filled_by(6, at => fixtures.paid("2026-01-05", names[at], (at + 1) * 10_00)))
  expect tab.texts(css(".cause-extra .rest *")) == ["2 more", "+$30.00"]
}

test "a bill that was paused says so" {
  tab = open_with(
    ["2025-01-05", "2026-06-05"].flat_map(
      it => fixtures.paid_monthly(it, "Gym", List.filled(3, 40_00))
    )
  )
  tab.click("October 2025")
  expect tab.texts(css(".cause-extra :is(span, b, small)")) == ["Gym", "−$40.00", "was paused"]
}
