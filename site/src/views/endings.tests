import test_tabs { BrowserTab, css }
import ../helpers { bill_rows, confirm, name_export, open_file, open_with_rows, ordinary, steps_to }
import ../reading/helpers as samples

with test_tabs

const groceries = """
  2026-01-03,Grocer,40.00
  2026-01-14,Grocer,65.00
  2026-01-19,Grocer,95.00
  2026-02-09,Grocer,120.00
  2026-02-12,Grocer,80.00
  2026-03-06,Grocer,55.00
  2026-03-23,Grocer,35.00
  2026-03-30,Grocer,110.00
  """

fn open_with_short_card() -> BrowserTab {
  open_with_rows(
    "{samples.checking_header}\n{samples.each_month(1, "Landlord,-1000.00", months: 12)}"
      + "{samples.card_header}\n{samples.each_month(3, "Gym,60.00")}{groceries}"
  )
}

fn says_missing(tab: BrowserTab, month: Str) -> Bool {
  _ = steps_to(tab, month)
  tab.has_text(css(".explanation"), "missing")
}

test "an account that ends early keeps its bills and habits, and the page says it's missing" {
  tab = open_with_short_card()
  expect ordinary(tab) == "$1,260.00"
  expect bill_rows(tab)[1] == "Gym|Every month||Mar 3, 2026|$60.00|$60.00|$60.00"
  expect tab.texts(css("[aria-label=Habits] .amount")) == ["$200.00"]
  expect tab.texts(css(".ending b")) == ["Account 2 ends on Mar 31, 2026."]
  expect not says_missing(tab, "March 2026") and says_missing(tab, "April 2026")
  expect steps_to(tab, "June 2026") == ["$1,260.00", "−$260.00", "$0.00", "$0.00", "$1,000.00"]
  expect tab.has_text(
    css(".explanation hgroup"),
    "Account 2 is missing from this month, since it ends on Mar 31, 2026.",
  )
}

test "with nothing since, they've stopped, through a reload, a new name and another export" {
  set_time_limit(120s)
  tab = open_with_short_card()
  tab.click("Nothing since")
  expect ordinary(tab) == "$1,000.00"
  expect bill_rows(tab)[1] == "Gym|Every month||Mar 3, 2026|$60.00|$60.00|Stopped"
  expect not tab.has_text(css("main"), "ends on") and not says_missing(tab, "June 2026")

  tab.reload()
  tab.click("Edit transactions")
  name_export(tab, 2, "Visa")
  open_file(tab, "april.csv", "{samples.card_header}\n2026-04-10,Vet,9.00")
  confirm(tab)
  expect ordinary(tab) == "$1,000.00" and tab.is_checked("Nothing since")

  tab.click("Nothing since")
  expect tab.texts(css(".ending b")) == ["Visa ends on Apr 10, 2026."]
  expect says_missing(tab, "April 2026") and tab.has_text(css(".explanation"), "part of this month")

  tab.click("Forget mine")
  tab.click("Forget them")
  expect tab.stored(:local, "household") == `{"family":0,"corrections":{},"chosen":[]}`
}
