import test_tabs { BrowserTab, css, open_tab }
import ../helpers { confirm, name_export, open_file, open_with_rows, ordinary, paste, table_rows }
import ../reading/helpers as samples

with test_tabs

fn counted(tab: BrowserTab) -> List<Text> {
  tab.click("All months")
  tab.texts(css(".sum .all *"))
}

test "transfers are listed with both rows and their accounts, and repeats with their total" {
  tab = open_with_rows(samples.checking() + samples.card().repeat(2))
  expect tab.texts(css(".provenance"))
    == ["Your 8 transactions, Jan 1, 2026 to Mar 31, 2026 (14 rows left out)"]
  expect tab.texts(css(".left-out h3")) == ["3 transfers, for $180.00", "8 repeats, for $12.00"]
  expect tab.has_text(css(".left-out"), "That's $192.00 out, less $180.00 in.")
  expect table_rows(tab, "transfers") == ["Mar", "Feb", "Jan"].map(
    it => "Visa Autopay Account 1 · {it} 25, 2026|Payment Thank You Account 2 · {it} 24, 2026|$60.00|Undo"
  )
  expect table_rows(tab, "repeats").first_items(3).join("\n") == """
    Deli|Mar 30, 2026|Account 2|$5.00
    Deli|Mar 29, 2026|Account 2|$7.00
    Payment Thank You|Mar 24, 2026|Account 2|−$60.00
    """
}

test "an undone transfer's rows pair with nothing else, and stay undone" {
  set_time_limit(120s)
  card = "{samples.card()}2026-03-10,Payment Thank You,-300.00\n"
  tab = open_with_rows(
    "{samples.checking()}2026-03-10,Sofa Barn,-300.00\n2026-03-13,Visa Payment,-300.00\n{card}"
  )
  expect counted(tab) == ["9 transactions", "= $3,492.00"]
  expect table_rows(tab, "transactions")
    .has("Sofa Barn|Mar 10, 2026|Account 1|Other|One-time|$300.00|what was found")

  tab.click("Undo Visa Payment, Mar 13, 2026")
  expect counted(tab) == ["10 transactions", "= $3,792.00"]
  tab.reload()
  expect counted(tab) == ["10 transactions", "= $3,792.00"]
  expect table_rows(tab, "other-rows")
    == ["Payment Thank You|Line 19|Account 2|it looks like income or a transfer"]

  // The card's export gives way to another, and both accounts are renamed.
  tab.click("Edit transactions")
  open_file(tab, "card.csv", card)
  tab.click("Remove Pasted rows, from line 10")
  name_export(tab, 1, "Account 2")
  name_export(tab, 2, "Visa")
  confirm(tab)
  expect counted(tab) == ["10 transactions", "= $3,792.00"]

  tab.click("Pair them again")
  expect counted(tab) == ["9 transactions", "= $3,492.00"] and not tab.is_visible("Pair them again")
}

test "two transfers that are just alike are undone one at a time, from either of two tabs" {
  first = open_with_rows(
    "{samples.checking()}{"2026-03-10,Visa,-9.00\n".repeat(2)}".repeat(2)
      + "{samples.card()}{"2026-03-10,Card pmt,-9.00\n".repeat(2)}"
  )
  second = open_tab("/")
  first.click(css(".transfers tr:nth-child(3) button"))
  expect counted(second) == ["9 transactions", "= $3,201.00"]
  second.click("Undo Visa, Mar 10, 2026")
  expect counted(first) == ["10 transactions", "= $3,210.00"]
}

test "every row that's left out is listed, however many there are" {
  tab = open_with_rows("2026-01-05,Deli,4\n" + "2026-01-32,Vet,9\n".repeat(60))
  expect tab.texts(css(".left-out h3")) == ["60 other rows"]
  expect table_rows(tab, "other-rows")[9] == "Vet|Line 11|its date can't be read"
  tab.click(css(".left-out [aria-label='Next page']"))
  expect table_rows(tab, "other-rows")[0] == "Vet|Line 12|its date can't be read"
}

fn count_as_not_spending(tab: BrowserTab, merchant: Str) {
  tab.click(css(".bills button", text: merchant))
  tab.type("Count it as", "not spending")
}

test "a merchant that isn't spending leaves every figure, until it's brought back" {
  set_time_limit(120s)
  ally = samples.each_month(16, "Ally Bank,-500.00") + "2026-03-20,Ally Bank,200.00\n"
  tab = open_with_rows(samples.checking() + ally)
  expect ordinary(tab) == "$1,560.00"
  count_as_not_spending(tab, "Ally Bank")
  for _ in 0..2 {
    expect ordinary(tab) == "$1,060.00" and tab.is_visible("Why March 2026 cost $1,060.00")
    expect table_rows(tab, "not-spending") == ["Ally Bank|4|$1,300.00|Bring back"]
    tab.reload()
  }

  count_as_not_spending(tab, "Landlord")
  count_as_not_spending(tab, "Visa Autopay")
  tab.reload()
  expect tab.is_visible("Nothing is left to count. Every row is listed below.")
  expect tab.texts(css(".provenance, .left-out h3"))
    == ["Your 0 transactions (10 rows left out)", "3 merchants that aren't spending, for $4,480.00"]

  // The choice outlasts an edit that spells the merchant another way.
  tab.click("Edit transactions")
  tab.type("Rows", samples.checking() + ally.replace("Ally Bank", "ALLY-BANK"))
  expect tab.is_visible("10 rows that you count as not spending will be left out.")
  confirm(tab)
  for merchant in ["Ally-Bank", "Landlord", "Visa Autopay"] { tab.click("Bring back {merchant}") }
  expect ordinary(tab) == "$1,560.00" and tab.count(css(".left-out")) == 0
}

test "a made-up family's merchant can be left out too, but not one's own of that name" {
  set_time_limit(120s)
  tab = open_tab("/")
  before = ordinary(tab)
  count_as_not_spending(tab, "Treehouse Club")
  expect ordinary(tab) != before and tab.is_visible("Bring back Treehouse Club")
  paste(tab, "2026-01-05,Treehouse Club,4")
  expect tab.texts(css(".preview p"))
    == ["1 transaction from Jan 5, 2026 to Jan 5, 2026, for $4.00 in all."]
  confirm(tab)
  expect tab.count(css(".left-out")) == 0
}

test "a saved statement that turns out to be all transfers still opens" {
  tab = open_tab("/")
  rows = `Date,Name,Amount\n2026-01-05,Visa,60\nDate,Payee,Amount\n2026-01-05,Payment,60 CR`
  tab.store(:local, "household", `{"pasted":{"text":"` + rows + `"}}`)
  expect tab.is_visible("Nothing is left to count. Every row is listed below.")
  tab.click("Undo Visa, Jan 5, 2026")
  expect tab.is_visible("Why January 2026 cost $60.00")
  tab.click("Pair them again")
  expect tab.is_visible("1 transfer, for $60.00")
}

test "a type of Return makes a refund only of money in from a merchant that was paid" {
  tab = open_with_rows("""
    Date,Description,Amount,Type
    2026-01-05,Target,80.00,Sale
    2026-01-06,Deli,500.00,Sale
    2026-01-10,Target,200.00,Return
    2026-01-11,Hatter,30.00,Return
    2026-01-12,Cobbler Refund,9.00,Return
    """)
  expect counted(tab) == ["4 transactions", "= $371.00"]
  expect table_rows(tab, "transactions").first_items(2) == [
    "Cobbler Refund with no matching purchase|Jan 12, 2026|Other|One-time|−$9.00|",
    "Target Refund with no matching purchase|Jan 10, 2026|Shopping|One-time|−$200.00|",
  ]
  expect table_rows(tab, "other-rows") == ["Hatter|Line 5|it looks like income or a transfer"]
}
