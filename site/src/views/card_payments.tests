import test_tabs { css }
import ../helpers { confirm, of_export, open_with_rows, ordinary, preview, steps_to }
import ../reading/helpers as samples

with test_tabs

test "payments that a card's export lacks count only in their months, and the page says why" {
  set_time_limit(120s)
  (from, to, month, payments, cause) = each(
    ("01-01", "09-30", "November 2026", "3 payments to it, for $225.00", "timing"),
    ("10-26", "12-31", "April 2026", "10 payments to it, for $750.00", "extra"),
  )
  tab = open_with_rows(samples.year_of_autopay() + samples.visa(from, to))
  expect tab.texts(css(".answer strong, .figure")) == ["$1,075.00", "$1,075.00", "$0.00", "+$0.42"]
  expect tab.texts(css(".card-payments b")) == ["Account 2's rows don't cover {payments}."]
  expect tab.has_text(css(".card-payments"), "It adds nothing to the ordinary month")
  expect steps_to(tab, month) == ["$1,075.00", "$0.00", "$0.00", "$0.00", "$1,075.00"]
  expect tab.texts(css(".cause-{cause} small"))[0] == "stands in for its card's missing rows"
  tab.click("All of {month}")
  expect tab.texts(css(".transactions small"))
    == ["Pays Account 2, whose own bills and habits are counted"]
}

test "once a transfer to a card is undone, a payment that's just like it is a purchase too" {
  set_time_limit(120s)
  second = "2026-09-25,Visa Autopay,75.00\n"
  tab = open_with_rows(samples.year_of_autopay() + second + samples.visa("01-01", "09-30"))
  expect tab.texts(css(".card-payments b"))
    == ["Account 2's rows don't cover 4 payments to it, for $300.00."]
  expect ordinary(tab) == "$1,075.00" and tab.texts(css(".figure")).last() == "+$0.42"

  tab.click("Undo Visa Autopay, Sep 25, 2026")
  tab.reload()
  expect tab.texts(css(".card-payments b"))
    == ["Account 2's rows don't cover 3 payments to it, for $225.00."]
  expect ordinary(tab) == "$1,075.00" and tab.texts(css(".figure")).last() == "+$12.92"
}

test "savings that only get transfers are treated as a card is" {
  set_time_limit(120s)
  savings = [10, 11, 12].map(it => "2026-{it}-17,Transfer In,-500.00\n").join("")
  tab = preview(
    samples.year()
      + samples.each_month(16, "To Savings,500.00", months: 12)
      + "{samples.checking_header}\n{savings}"
  )
  tab.type(of_export(2, "select"), "Positive")
  confirm(tab)
  expect tab.is_visible("3 transfers, for $1,500.00")
  expect tab.texts(css(".card-payments b"))
    == ["Account 2's rows don't cover 9 payments to it, for $4,500.00."]
  expect steps_to(tab, "April 2026") == ["$1,000.00", "$0.00", "$0.00", "+$500.00", "$1,500.00"]
}
