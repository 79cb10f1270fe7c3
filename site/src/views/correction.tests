import test_tabs { css }
import ../helpers { confirm, open_small_household, open_with_rows }

with test_tabs

test "a bill that's called one-time leaves the ordinary month, until that's undone" {
  tab = open_small_household()
  tab.click("Yearly bills")
  tab.click(css(".purchase", text: "Insurer"))
  tab.type("Count it as", "one-time")
  expect tab.texts(css(".rhythms .amount")) == ["$0.00", "$0.00", "$0.00", "$0.00", "+$110.00"]
  expect tab.count(css(".purchase.kind-one_time")) == 1

  tab.reload()
  expect tab.texts(css(".answer strong")) == ["$1,220.00"]
  tab.click(css(".purchase", text: "Insurer"))
  tab.type("Count it as", "what was found")
  expect tab.texts(css(".answer strong")) == ["$100.00"]
}

test "a refund follows its purchase to another category, and forgetting erases the correction" {
  tab = open_small_household()
  tab.click(css(".purchase", text: "Outfitter"))
  tab.type("File it under", "Kids")
  tab.click("Show everything")
  expect tab.texts(css(".items .name")) == ["Home", "Fun", "Food", "Kids"]
  expect tab.texts(css("[aria-label=Kids] .amount")) == ["+$20.00"]

  tab.click("Forget mine")
  tab.click("Forget them")
  expect tab.stored(:local, "household")?.contains("Outfitter") == false
}

test "a correction outlasts an edit that spells its merchant another way, or empties its category" {
  tab = open_with_rows("2026-02-05,Netflix.com,4,Media\n2026-02-06,Gym,40,Fun")
  tab.click(css(".purchase", text: "Netflix.com"))
  tab.type("File it under", "Fun")
  tab.click("Edit transactions")
  tab.type("Rows", each("2026-01-05,NETFLIX COM,3,Media\n", "") + "2026-02-05,Netflix.com,4,Media")
  confirm(tab)
  expect tab.texts(css(".items .name")) == ["Fun"]

  tab.click(css(".purchase"))
  expect tab.value("File it under") == "Fun"
  tab.type("File it under", "its own category")
  expect tab.texts(css(".items .name")) == ["Media"]
}

test "the latest correction holds through a run of edits, however they spell things" {
  set_time_limit(120s)
  spellings = [("Book Club", "Fun"), ("BOOK-CLUB", "FUN"), ("bookclub #12", "fun")]
  tab = open_with_rows("2026-01-05,Book Club,4,Media\n2026-01-06,Gym,40,Fun")
  for (treatment, next) in [("a habit", each(1, 2)), ("one-time", 0), ("a habit", each(0, 2))] {
    tab.click(css(".purchase[data-tip*='$4.00']"))
    tab.type("Count it as", treatment)
    if tab.value("File it under") == "" { tab.type("File it under", "Fun") }

    (merchant, category) = spellings[next]
    tab.click("Edit transactions")
    tab.type("Rows", "2026-01-05,{merchant},4,Media\n2026-01-06,Gym,40,{category}")
    confirm(tab)
    expect tab.texts(css(".items .name")) == [category]
    expect tab.texts(css(".answer strong"))
      == [if treatment == "a habit" { "$4.00" } else { "$0.00" }]
  }
}

test "the box is beside the picks, and stays in view on a phone" {
  set_time_limit(120s)
  tab = open_small_household()
  tab.resize(360, 740)
  tab.click(css(".bills button", text: "Insurer"))
  box = tab.bounding_box(css(".pick-bar .correction"))
  expect box.y >= 0.0 and box.y + box.height < 240.0
  expect not tab.overflows_horizontally(css("html"))
}
