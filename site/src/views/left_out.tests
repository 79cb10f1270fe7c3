import test_tabs { BrowserTab, css, open_tab }
import ../helpers { confirm, name_export, open_file, open_with_rows, table_rows }
import ../reading/helpers as samples

with test_tabs

fn counted(tab: BrowserTab) -> List<Text> {
  tab.click("All months")
  tab.texts(css(".sum .all *"))
}

test "transfers are listed with both rows and their accounts, and repeats with their total" {
  tab = open_with_rows(samples.checking() + samples.card().repeat(2))
  expect tab.texts(css(".provenance"))
    == ["Your 8 transactions, Jan 1, 2026 to Mar 31, 2026 (14 rows left out)"]
  expect tab.texts(css(".left-out h3")) == ["3 transfers, for $180.00", "8 repeats, for $12.00"]
  expect tab.has_text(css(".left-out"), "That's $192.00 out, less $180.00 in.")
  expect table_rows(tab, "transfers") == ["Mar", "Feb", "Jan"].map(
    it => "Visa Autopay Account 1 · {it} 25, 2026|Payment Thank You Account 2 · {it} 24, 2026|$60.00|Undo"
  )
  expect table_rows(tab, "repeats").first_items(3).join("\n") == """
    Deli|Mar 30, 2026|Account 2|$5.00
    Deli|Mar 29, 2026|Account 2|$7.00
    Payment Thank You|Mar 24, 2026|Account 2|−$60.00
    """
}

test "an undone transfer's rows pair with nothing else, and stay undone" {
  set_time_limit(120s)
  card = "{samples.card()}2026-03-10,Payment Thank You,-300.00\n"
  tab = open_with_rows(
    "{samples.checking()}2026-03-10,Sofa Barn,-300.00\n2026-03-13,Visa Payment,-300.00\n{card}"
  )
  expect counted(tab) == ["9 transactions", "= $3,492.00"]
  expect table_rows(tab, "transactions")
    .has("Sofa Barn|Mar 10, 2026|Account 1|Other|One-time|$300.00")

  tab.click("Undo Visa Payment, Mar 13, 2026")
  expect counted(tab) == ["10 transactions", "= $3,792.00"]
  tab.reload()
  expect counted(tab) == ["10 transactions", "= $3,792.00"]
  expect table_rows(tab, "other-rows")
    == ["Payment Thank You|Line 19|Account 2|it looks like income or a transfer"]

  // The card's export gives way to another, and both accounts are renamed.
  tab.click("Edit transactions")
  open_file(tab, "card.csv", card)
  tab.click("Remove Pasted rows, from line 10")
  name_export(tab, 1, "Account 2")
  name_export(tab, 2, "Visa")
  confirm(tab)
  expect counted(tab) == ["10 transactions", "= $3,792.00"]

  tab.click("Pair them again")
  expect counted(tab) == ["9 transactions", "= $3,492.00"] and not tab.is_visible("Pair them again")
}

test "two transfers that are just alike are undone one at a time, from either of two tabs" {
  first = open_with_rows(
    "{samples.checking()}{"2026-03-10,Visa,-9.00\n".repeat(2)}".repeat(2)
      + "{samples.card()}{"2026-03-10,Card pmt,-9.00\n".repeat(2)}"
  )
  second = open_tab("/")
  first.click(css(".transfers tr:nth-child(3) button"))
  expect counted(second) == ["9 transactions", "= $3,201.00"]
  second.click("Undo Visa, Mar 10, 2026")
  expect counted(first) == ["10 transactions", "= $3,210.00"]
}

test "every row that's left out is listed, however many there are" {
  tab = open_with_rows("2026-01-05,Deli,4\n" + "2026-01-32,Vet,9\n".repeat(60))
  expect tab.texts(css(".left-out h3")) == ["60 other rows"]
  expect table_rows(tab, "other-rows")[9] == "Vet|Line 11|its date can't be read"
  tab.click(css(".left-out [aria-label='Next page']"))
  expect table_rows(tab, "other-rows")[0] == "Vet|Line 12|its date can't be read"
}
