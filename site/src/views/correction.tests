import test_tabs { css }
import ../helpers { open_small_household, open_with_rows }

with test_tabs

test "a bill that's called one-time leaves the ordinary month, until that's undone" {
  tab = open_small_household()
  tab.click("Yearly bills")
  tab.click(css(".purchase", text: "Insurer"))
  tab.type("Count it as", "one-time")
  expect tab.texts(css(".rhythms .amount")) == ["$0.00", "$0.00", "$0.00", "$0.00", "+$110.00"]
  expect tab.count(css(".purchase.kind-one_time")) == 1

  tab.reload()
  expect tab.texts(css(".answer strong")) == ["$1,220.00"]
  tab.click(css(".purchase", text: "Insurer"))
  tab.type("Count it as", "what was found")
  expect tab.texts(css(".answer strong")) == ["$100.00"]
}

test "a refund follows its purchase to another category, and forgetting erases the correction" {
  tab = open_small_household()
  tab.click(css(".purchase", text: "Outfitter"))
  tab.type("File it under", "Kids")
  tab.click("Show everything")
  expect tab.texts(css(".items .name")) == ["Home", "Fun", "Food", "Kids"]
  expect tab.texts(css("[aria-label=Kids] .amount")) == ["+$20.00"]

  tab.click("Forget mine")
  tab.click("Forget them")
  expect tab.stored(:local, "household")?.contains("Outfitter") == false
}

test "a correction outlasts an edit that spells its merchant another way, or empties its category" {
  tab = open_with_rows("2026-02-05,Netflix.com,4,Media\n2026-02-06,Gym,40,Fun")
  tab.click(css(".purchase", text: "Netflix.com"))
  tab.type("File it under", "Fun")
  tab.click("Edit transactions")
  tab.type("Rows", each("2026-01-05,NETFLIX COM,3,Media\n", "") + "2026-02-05,Netflix.com,4,Media")
  tab.click("Find my ordinary month")
  expect tab.texts(css(".items .name")) == ["Fun"]

  tab.click(css(".purchase"))
  expect tab.value("File it under") == "Fun"
  tab.type("File it under", "its own category")
  expect tab.texts(css(".items .name")) == ["Media"]
}
