// Setting one purchase, read back from the page.
import test_tabs { BrowserTab, css, open_tab }
import ../helpers {
  bill_rows, confirm, name_export, open_file, open_with_rows, ordinary, paste, set_purchase,
  steps_to, table_rows,
}
import ../reading/helpers as samples

with test_tabs

const state_farm = "2026-03-10,State Farm,1200.00\n"
const insurance = "State Farm, Mar 10, 2026, $1,200.00"
const party = "Grocer, Feb 21, 2026, $150.00"

// The ordinary month, and then what it is at the latest prices, what's set aside and what's on top.
fn figures(tab: BrowserTab) -> List<Text> { tab.texts(css(".answer strong, .figure")) }

fn cost_of(tab: BrowserTab, month: Str) -> Text { steps_to(tab, month)[4] }

fn bills(tab: BrowserTab) -> List<Text> {
  tab.click("Repeating bills")
  bill_rows(tab)
}

fn add_export(tab: BrowserTab, rows: Str) {
  tab.click("Edit transactions")
  open_file(tab, "more.csv", "{samples.card_header}\n{rows}")
  confirm(tab)
}

test "insurance that's been paid once can be a yearly bill, through a reload, and be set back" {
  set_time_limit(120s)
  tab = open_with_rows(samples.year() + state_farm)
  as_found = figures(tab)
  expect as_found == ["$1,000.00", "$1,000.00", "$0.00", "+$100.42"]

  set_purchase(tab, insurance, "a yearly bill")
  expect figures(tab) == ["$1,100.00", "$1,100.00", "$100.00", "+$0.42"]
  tab.reload()
  expect figures(tab) == ["$1,100.00", "$1,100.00", "$100.00", "+$0.42"]
  expect bills(tab)[1] == "State Farm|Every year||Mar 10, 2026|$1,200.00|$1,200.00|$100.00"
  expect steps_to(tab, "June 2026") == ["$1,100.00", "−$100.00", "$0.00", "$0.00", "$1,000.00"]
  expect steps_to(tab, "March 2026") == ["$1,100.00", "+$1,100.00", "$0.00", "$0.00", "$2,200.00"]

  tab.click("All of March 2026")
  expect tab.count(css(".is-set")) == 1 and tab.value(css(".is-set")) == "yearly"
  tab.type(css(".is-set"), "what was found")
  expect figures(tab) == as_found and tab.count(css(".is-set")) == 0
}

test "two purchases from one merchant are set one at a time, and are two bills" {
  tab = open_with_rows("{samples.year()}2026-02-10,Geico,600.00\n2026-08-10,Geico,660.00")
  set_purchase(tab, "Geico, Feb 10, 2026, $600.00", "a yearly bill")
  expect ordinary(tab) == "$1,050.00"
  expect tab.texts(css(".sum .kind-one_time dd")) == ["$665.00"]
  set_purchase(tab, "Geico, Aug 10, 2026, $660.00", "a yearly bill")
  expect ordinary(tab) == "$1,105.00"
  expect bills(tab)[1..] == [
    "Geico|Every year||Aug 10, 2026|$660.00|$660.00|$55.00",
    "Geico|Every year||Feb 10, 2026|$600.00|$600.00|$50.00",
  ]
}

test "a party's groceries leave the grocer's habit, and their month costs the same" {
  (choice, habit, total, on_top) = each(
    ("what was found", "$250.00", "$1,250.00", "$0.00"),
    ("one-time", "$200.00", "$1,200.00", "+$50.00"),
    ("a yearly bill", "$200.00", "$1,212.50", "$0.00"),
  )
  tab = open_with_rows(samples.quarter())
  set_purchase(tab, party, choice)
  expect tab.texts(css("[aria-label=Habits] .amount")) == [habit]
  expect ordinary(tab) == total and figures(tab)[3] == on_top
  expect cost_of(tab, "February 2026") == "$1,350.00"
}

test "a purchase's choice goes before its merchant's, unless that's not spending" {
  set_time_limit(120s)
  tab = open_with_rows(samples.quarter())
  set_purchase(tab, party, "a yearly bill")
  tab.click(css(".transactions tr:has(.is-set) button", text: "Grocer"))
  tab.type("Count it as", "one-time")
  tab.click("Show everything")
  expect ordinary(tab) == "$1,012.50"

  tab.click(css(".transactions tr:has(.is-set) button", text: "Grocer"))
  tab.type("Count it as", "not spending")
  expect ordinary(tab) == "$1,000.00"
  expect tab.texts(css(".not-spending td")).first_items(3) == ["Grocer", "9", "$750.00"]
  expect table_rows(tab, "unfollowed")
    == ["Grocer|Feb 21, 2026|$150.00|a yearly bill|its merchant is counted as not spending|Clear"]
  tab.click("Bring back Grocer")
  expect ordinary(tab) == "$1,212.50" and tab.count(css(".unfollowed")) == 0
}

test "a repair that's set to one-time leaves the bill's usual price" {
  gas = [(7, 350), (8, 100), (9, 120), (10, 110), (11, 130), (12, 90)].map(
    ((month, dollars)) => "2026-{month.zero_pad(2)}-12,City Gas,{dollars}.00\n"
  )
  tab = open_with_rows(samples.year() + gas.join(""))
  expect ordinary(tab) == "$1,150.00"
  set_purchase(tab, "City Gas, Jul 12, 2026, $350.00", "one-time")
  expect ordinary(tab) == "$1,110.00"
  expect bills(tab)[1] == "City Gas|Every month||Dec 12, 2026|$110.00|varies|$110.00"
  expect tab.count(css(".beats[aria-label='5 payments']")) == 1
}

fn open_insured_and_add(rows: Str) -> BrowserTab {
  tab = open_with_rows(samples.year() + state_farm)
  set_purchase(tab, insurance, "a yearly bill")
  add_export(tab, samples.each_month(1, "Landlord,1000.00").replace("2026", "2027") + rows)
  tab
}

test "a yearly bill lasts through an added export, until it's over 40 days overdue" {
  set_time_limit(120s)
  (rows, total, each_month) = each(
    ("2027-03-30,Bakery,6.00", "$1,100.00", "$100.00"),
    ("2027-04-01,Landlord,1000.00\n2027-04-30,Bakery,6.00", "$1,000.00", "Stopped"),
  )
  tab = open_insured_and_add(rows)
  expect ordinary(tab) == total
  expect bills(tab)[1] == "State Farm|Every year||Mar 10, 2026|$1,200.00|$1,200.00|{each_month}"
}

test "a renewal makes one bill of two payments, whether or not it's set too" {
  set_time_limit(120s)
  tab = open_insured_and_add("2027-03-10,State Farm,1260.00\n2027-03-30,Bakery,6.00")
  for choice in ["what was found", "a yearly bill"] {
    set_purchase(tab, "State Farm, Mar 10, 2027, $1,260.00", choice)
    expect figures(tab).first_items(2) == ["$1,100.00", "$1,105.00"]
    expect bills(tab)[1..]
      == ["State Farm|Every year||Mar 10, 2027|$1,200.00|up 5% $1,260.00|$100.00"]
    expect tab.count(css(".beats[aria-label='2 payments']")) == 1
  }
}

test "of two identical rows just one is set, through a new name, until they're forgotten" {
  set_time_limit(120s)
  rows = samples.year() + "2026-05-04,Swim Club,120.00\n".repeat(2)
  swims = [9, 10].map(it => css(".transactions tbody tr:nth-child({it}) select"))
  (first, second) = each((0, 1), (1, 0))
  tab = open_with_rows(rows)
  tab.click("All months")
  tab.type(swims[first], "a yearly bill")
  expect ordinary(tab) == "$1,010.00" and tab.texts(css(".sum .kind-one_time dd")) == ["$125.00"]

  tab.click("Edit transactions")
  name_export(tab, 1, "Checking")
  confirm(tab)
  tab.reload()
  tab.click("All months")
  expect ordinary(tab) == "$1,010.00"
  expect tab.value(swims[first]) == "yearly" and tab.value(swims[second]) == ""
  tab.type(swims[second], "a yearly bill")
  expect ordinary(tab) == "$1,020.00"

  tab.click("Forget mine")
  tab.click("Forget them")
  expect tab.stored(:local, "household")?.contains("Swim") == false
  paste(tab, rows)
  confirm(tab)
  expect ordinary(tab) == "$1,000.00"
}

test "a choice outlasts the removal of its export, if a longer one has its row" {
  set_time_limit(120s)
  tab = open_with_rows(samples.year() + state_farm)
  set_purchase(tab, insurance, "a yearly bill")
  tab.click("Edit transactions")
  open_file(tab, "all.csv", "{samples.year()}{state_farm}2027-01-01,Landlord,1000.00")
  tab.click("Remove Pasted rows")
  confirm(tab)
  expect ordinary(tab) == "$1,100.00"
}

test "two tabs each set a purchase, and both see both" {
  first = open_with_rows(samples.year() + state_farm)
  second = open_tab("/")
  set_purchase(first, insurance, "a yearly bill")
  set_purchase(second, "Deli, Dec 30, 2026, $5.00", "a yearly bill")
  expect ordinary(first) == "$1,100.42" and ordinary(second) == "$1,100.42"
}

test "the notice about less than two years leads to the choices" {
  set_time_limit(120s)
  tab = open_with_rows(samples.year() + state_farm)
  tab.resize(360, 740)
  expect tab.has_text(css(".short-history"), "set that purchase to “a yearly bill”")
  tab.click("Go to the table")
  expect tab.is_focused(css("#records-title")) and tab.is_visible("Set {insurance} to")
  expect 0.0 <= tab.bounding_box(css(".sum")).y < 740.0
}

test "a refund has no choice of its own" {
  tab = open_with_rows("2026-01-05,Shop,40\n2026-01-06,Shop,9\n2026-01-09,Shop,-10")
  tab.click("All months")
  expect tab.count(css(".transactions tbody tr")) == 3
    and tab.count(css(".transactions td select")) == 2
}

test "a row keeps its place and the focus when it's set, and its month stays" {
  tab = open_with_rows("{samples.year()}2026-03-10,Vet,30.00\n{state_farm}2026-06-10,Inn,90.00")
  tab.click("Only One-time")
  tab.click("All of March 2026")
  tab.type("Set {insurance} to", "a yearly bill")
  expect tab.texts(css(".transactions td:first-child")) == ["Vet"]

  tab.click("Show everything")
  vet = "Set Vet, Mar 10, 2026, $30.00 to"
  tab.focus(vet)
  for choice in ["a yearly bill", "one-time"] {
    tab.type(vet, choice)
    expect tab.is_focused(vet)
    expect tab.texts(css(".transactions td:first-child button"))
      == ["Vet", "State Farm", "Landlord"]
  }
}

test "a made-up family's purchase can be set on a phone, and goes when the family does" {
  set_time_limit(120s)
  tab = open_tab("/")
  tab.resize(360, 740)
  tab.click("All months")
  tab.type(css(".records input[type=search]"), "Paper Moon")
  tab.type(css(".transactions td select"), "a yearly bill")
  field = tab.bounding_box(css(".is-set"))
  expect field.x >= 0.0 and field.x + field.width <= 360.0
  expect not tab.overflows_horizontally(css("html"))

  tab.reload()
  expect bill_rows(tab).any(it => it.starts_with("Paper Moon Gifts|Every year|"))
  tab.click("Another family")
  expect tab.stored(:local, "household")?.contains("Paper Moon") == false
}

test "a row says why its yearly bill adds no twelfth of its own" {
  (rows, notes, total): (Text, List<Text>, Text) = each(
    ("", [], "$100.00"),
    ("2026-03-20,State Farm,-1200.00", ["Refunded in full, so it can't be a bill"], "$0.00"),
    (
      "2026-06-10,State Farm,1200.00\n2026-09-10,State Farm,1200.00",
      ["Already in a bill that comes every 3 months"],
      "$400.00",
    ),
    ("2027-04-20,Deli,5.00", ["Stopped, since it's over 40 days overdue"], "$0.00"),
    (
      "2027-03-10,State Farm,99.00\n2027-04-10,State Farm,99.00\n2027-05-10,State Farm,99.00",
      ["Stopped, since it's over 40 days overdue"],
      "$99.00",
    ),
    (samples.each_month(10, "State Farm,90.00", months: 12).lines()[3..].join("\n"), [], "$190.00"),
  )
  tab = open_with_rows("{samples.card_header}\n{state_farm}{rows}")
  set_purchase(tab, insurance, "a yearly bill")
  expect tab.texts(css(".transactions tr:has(.is-set) small")) == notes and ordinary(tab) == total
}

test "a purchase that turns out to be a transfer is listed, and is set again if that's undone" {
  set_time_limit(120s)
  tab = open_with_rows(samples.year() + state_farm)
  set_purchase(tab, insurance, "a yearly bill")
  tab.click("Edit transactions")
  open_file(tab, "card.csv", "Posted,Description,Debit,Credit\n2026-03-11,Payment,,1200.00")
  confirm(tab)
  expect ordinary(tab) == "$1,000.00"
  expect table_rows(tab, "unfollowed")
    == ["State Farm|Mar 10, 2026|Account 1|$1,200.00|a yearly bill|it's part of a transfer|Clear"]
  tab.click("Undo State Farm, Mar 10, 2026")
  expect ordinary(tab) == "$1,100.00" and tab.count(css(".unfollowed")) == 0
}

test "a choice whose row has gone is listed until it's cleared" {
  tab = open_with_rows(samples.year() + state_farm)
  set_purchase(tab, insurance, "one-time")
  tab.click("Edit transactions")
  tab.type("Rows", samples.year())
  confirm(tab)
  expect tab.texts(css(".left-out h3")) == ["1 choice that can't be followed"]
  tab.click("Clear State Farm, Mar 10, 2026")
  expect tab.count(css(".left-out")) == 0
  expect tab.stored(:local, "household")?.contains("State Farm") == false
}
