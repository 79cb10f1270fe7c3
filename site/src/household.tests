import test_tabs { css, open_tab }
import ./helpers { as_rows, open_small_household, open_with_rows, ordinary }
import ./rules/helpers as fixtures

with test_tabs

const gym = "2026-01-05, Gym, €40\n2026-02-05, Gym, €40\n2026-03-05, Gym, €40"

test "the preview says what was read and what wasn't" {
  tab = open_tab("/")
  tab.click("Paste your own")
  expect tab.is_disabled("Find my ordinary month")
  tab.type("Rows", "my bank statement")
  expect tab.has_text(css(".preview"), "No row has a date")
    and tab.is_disabled("Find my ordinary month")
  tab.type("Rows", "Date,Merchant,Amount")
  expect tab.has_text(css(".preview"), "no transactions")
    and tab.is_disabled("Find my ordinary month")

  tab.type("Rows", "{gym}\n2026-03-32, Deli, 4")
  expect tab.texts(css(".preview :is(p, li)")) == [
    "3 transactions from Jan 5, 2026 to Mar 5, 2026, for €120.00 in all.",
    "1 row will be left out:",
    "Line 4 (Deli): its date can't be read.",
  ]
  tab.click("Find my ordinary month")
  expect tab.texts(css(".answer strong")) == ["€40.00"]
  expect tab.texts(css(".provenance"))
    == ["Your 3 transactions, Jan 1, 2026 to Mar 5, 2026 (1 row left out)"]
}

test "pasted transactions outlast a reload and a canceled edit, until they're forgotten" {
  tab = open_with_rows(gym)
  tab.reload()
  tab.click("Edit transactions")
  expect tab.value("Rows") == gym
  tab.type("Rows", "2026-01-05, Deli, 4")
  tab.click("Cancel")
  tab.click("Forget mine")
  tab.click("Cancel")
  expect tab.texts(css(".answer strong")) == ["€40.00"]
  expect tab.stored(:local, "household")?.contains("Gym") == true

  tab.click("Forget mine")
  tab.click("Forget them")
  expect tab.has_text(css(".provenance"), "A made-up family's")
  expect tab.stored(:local, "household")?.contains("Gym") == false
}

test "a dropped file is read, and its dates can be read day first" {
  tab = open_tab("/")
  tab.click("Paste your own")
  tab.add_file("bank.csv", "text/csv", "1/2/26,Deli,4".bytes)
  tab.drop_files("Rows", ["bank.csv"])
  expect tab.has_text(css(".preview"), "from Jan 2, 2026")
  tab.type("Dates", "Day first")
  expect tab.has_text(css(".preview"), "from Feb 1, 2026")
}

test "when one tab changes the transactions, another drops its picks and follows" {
  first = open_small_household()
  second = open_tab("/")
  second.click("Food")
  first.click("Edit transactions")
  first.type("Rows", gym)
  first.click("Find my ordinary month")
  expect second.texts(css(".answer *")) == ["An ordinary month costs", "€40.00"]
}

test "another family has another ordinary month" {
  tab = open_tab("/")
  before = tab.texts(css(".answer strong"))
  tab.click("Another family")
  expect tab.texts(css(".answer strong")) != before
}

test "transactions are still shown when the browser has no room to keep them" {
  tab = open_tab("/")
  tab.set_storage_full(true)
  tab.click("Paste your own")
  tab.paste("Rows", gym)
  tab.click("Find my ordinary month")
  expect tab.texts(css(".answer strong")) == ["€40.00"]
}

test "income from a merchant who was also paid is left out, and listed" {
  tab = open_tab("/")
  tab.click("Paste your own")
  tab.paste(
    "Rows",
    "2026-01-03,Venmo,80.00,Kids\n2026-01-15,Venmo,-2100.00,Income\n2026-01-20,Deli,17.00,Food",
  )
  expect tab.texts(css(".preview :is(p, li)")) == [
    "2 transactions from Jan 3, 2026 to Jan 20, 2026, for $97.00 in all.",
    "1 row will be left out:",
    "Line 2 (Venmo): it looks like income or a transfer.",
  ]
  tab.click("Find my ordinary month")
  expect tab.is_visible("Why January 2026 cost $97.00")
}

test "a refund that's filed as income reduces its purchase's category" {
  tab = open_with_rows(
    "2026-01-03,Shoe Shop,80.00,Clothes\n2026-01-15,Shoe Shop,-80.00,Income\n2026-01-20,Deli,17.00,Food"
  )
  expect tab.texts(css(".provenance")) == ["Your 3 transactions, Jan 1, 2026 to Jan 20, 2026"]
  expect tab.is_visible("Why January 2026 cost $17.00")
  tab.click("Clothes")
  expect tab.is_visible("Why January 2026 cost $0.00")
}

test "two files that are dropped together are both read" {
  tab = open_tab("/")
  tab.click("Paste your own")
  tab.add_file("january.csv", "text/csv", "2026-01-05,Deli,4".bytes)
  tab.add_file("february.csv", "text/csv", "2026-02-05,Gym,40".bytes)
  tab.drop_files("Rows", ["january.csv", "february.csv"])
  expect tab.texts(css(".preview p"))
    == ["2 transactions from Jan 5, 2026 to Feb 5, 2026, for $44.00 in all."]
}

test "files that are dropped together are all added, or else none is and the page says so" {
  set_time_limit(120s)
  (count, unreadable) = each((3, -1), (2, 0), (3, 2))
  tab = open_tab("/")
  tab.click("Paste your own")
  tab.paste("Rows", gym)
  names = List.filled_by(count, at => "{at}.csv")
  for at, name in names {
    text = "\u{feff}\"Date\",Name,Amount\r\n2026-0{at + 1}-05,Deli,4{"\r\n".repeat(at % 2)}"
    tab.add_file(name, "text/csv", if at == unreadable { [0xff, 0xfe] } else { text.bytes })
  }

  tab.drop_files("Rows", names)
  expect tab.texts(css(".paste [role=alert], .preview p"))
    == if unreadable < 0 {
      ["6 transactions from Jan 5, 2026 to Mar 5, 2026, for €132.00 in all."]
    } else {
      [
        "That file isn't UTF-8 text. Try pasting its rows.",
        "3 transactions from Jan 5, 2026 to Mar 5, 2026, for €120.00 in all.",
      ]
    }
}

test "Escape doesn't throw away rows that were just typed" {
  tab = open_tab("/")
  tab.click("Paste your own")
  tab.paste("Rows", gym)
  tab.press("escape")
  tab.click("Keep editing")
  expect tab.value("Rows") == gym
}

test "Escape closes the dialog at once just when nothing in it has changed" {
  set_time_limit(120s)
  tab = open_with_rows(gym)
  tab.click("Edit transactions")
  tab.press("escape")
  expect tab.count(css(".paste")) == 0

  for (field, text) in [("Rows", ""), ("Dates", "Day first"), ("Spending is", "Positive")] {
    tab.click("Edit transactions")
    tab.type(field, text)

    // A second press only answers the question.
    for _ in 0..4 { tab.press("escape") }
    expect tab.count(css(".paste")) == 1

    tab.press("escape")
    tab.click("Discard them")
    expect tab.count(css(".paste")) == 0 and tab.texts(css(".answer strong")) == ["€40.00"]
  }
}

test "forgetting erases the transactions even when nothing can be saved" {
  tab = open_with_rows(gym)
  tab.set_storage_full(true)
  tab.click("Forget mine")
  tab.click("Forget them")
  tab.reload()
  expect tab.has_text(css(".provenance"), "A made-up family's")
}

test "whatever the browser was holding, forgetting leaves none of it" {
  set_time_limit(120s)
  tab = open_with_rows(gym)

  // Another version of the page may have saved what this one can't read, in part or at all.
  match each(0..3) {
    0 => tab.store(:local, "household", `{"pasted":{"text":"Gym"}}`)
    1 => tab.store(:local, "household", `{"pasted":{"text":"Gym","date_order":"newer"}}`)
    else => {
      tab.store(:local, "household", `{"pasted":{"text":"2026-01-05,Gym,4"},"newer":1}`)
      tab.click(css(".purchase"))
      tab.type("Count it as", "a habit")
    }
  }

  tab.click("Forget mine")
  tab.click("Forget them")
  for key in ["household", "household.unread", "household.replaced"] {
    expect not (tab.stored(:local, key) else "").contains("Gym")
  }

  expect not tab.is_visible("Forget mine")
}

test "money in with no category is left out as income, unless a purchase has room for it" {
  tab = open_tab("/")
  tab.click("Paste your own")
  tab.paste("Rows", "2026-01-03,Costco,80.00\n2026-01-15,Costco,-2100.00\n2026-01-20,Deli,17.00")
  expect tab.texts(css(".preview :is(p, li)")) == [
    "2 transactions from Jan 3, 2026 to Jan 20, 2026, for $97.00 in all.",
    "1 row will be left out:",
    "Line 2 (Costco): it looks like income or a transfer.",
  ]

  tab.type("Rows", "2026-01-03,Costco,80.00\n2026-01-15,Costco,-30.00\n2026-01-20,Deli,17.00")
  expect tab.texts(css(".preview :is(p, li)"))
    == ["3 transactions from Jan 3, 2026 to Jan 20, 2026, for $67.00 in all."]
  tab.click("Find my ordinary month")
  expect tab.is_visible("Why January 2026 cost $67.00")
}

test "a row that's mistyped into next year is left out and listed, and the rent still runs" {
  rent = as_rows(fixtures.paid_monthly("2026-01-01", "Landlord", List.filled(12, 1_000_00)))
  (date, is_kept) = each(("2027-11-20", false), ("2027-01-20", true))
  tab = open_tab("/")
  tab.click("Paste your own")
  tab.paste("Rows", "{rent}\n2026-12-30,Deli,5.00,Food\n{date},Deli,8.00,Food")
  if is_kept {
    expect tab.texts(css(".preview :is(p, li)"))
      == ["14 transactions from Jan 1, 2026 to Jan 20, 2027, for $12,013.00 in all."]
  } else {
    expect tab.texts(css(".preview :is(p, li)")) == [
      "13 transactions from Jan 1, 2026 to Dec 30, 2026, for $12,005.00 in all.",
      "1 row will be left out:",
      "Line 14 (Deli): it's dated long after the rest.",
    ]
  }

  tab.click("Find my ordinary month")
  expect tab.texts(css(".answer strong")) == ["$1,000.00"]
  expect tab.attribute(css(".bar:last-child"), "aria-label")
    == if is_kept { "January 2027" } else { "December 2026" }
}

// As the page wrote it in January 2027.
const saved_with_everything = `{"pasted":{"text":"Date,Name,Amount\n2026-01-05,Sofa Barn,300\n`
  + `2026-01-10,State Farm,1200\nDate,Payee,Amount\n2026-01-06,Payment,-300\n2026-03-30,Deli,5",`
  + `"files":[],"choices":[{"account":"Bank","undone":[{"date":"2026-01-05",`
  + `"description":"Sofa Barn","cents":30000}],"has_nothing_since":true,"chosen":[{`
  + `"date":"2026-01-10","description":"State Farm","cents":120000,"choices":["yearly"]}],`
  + `"is_copy":false},{"account":"Visa","undone":[{"date":"2026-01-06","description":"Payment",`
  + `"cents":-30000}],"has_nothing_since":false,"chosen":[],"is_copy":false}]},"family":0,`
  + `"corrections":{},"chosen":[]}`

test "a save opens with its names, undone transfers and choices, and is written back the same" {
  tab = open_tab("/")
  tab.store(:local, "household", saved_with_everything)
  tab.reload()
  expect tab.has_text(css(".provenance"), "Your 3 transactions") and ordinary(tab) == "$100.00"
  expect tab.count(css(".transfers")) == 0 and tab.is_visible("Bank is closed or idle.")

  tab.click("Nothing since")
  expect tab.stored(:local, "household") != saved_with_everything
  tab.click("Nothing since")
  expect tab.stored(:local, "household") == saved_with_everything

  tab.click("Pair them again")
  expect tab.has_text(css(".provenance"), "Your 2 transactions") and ordinary(tab) == "$100.00"
  expect tab.is_visible("1 transfer, for $300.00")
}
