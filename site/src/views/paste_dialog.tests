import test_tabs { BrowserTab, css }
import ../helpers {
  as_rows, confirm, gym, open_dialog, open_file, open_with_rows, ordinary, preview,
}
import ../rules/helpers as fixtures

with test_tabs

fn preview_lines(tab: BrowserTab) -> List<Text> { tab.texts(css(".preview :is(p, li)")) }

test "the preview says what was read and what wasn't" {
  tab = open_dialog()
  expect tab.is_disabled("Find my ordinary month")
  tab.type("Rows", "my bank statement")
  expect tab.has_text(css(".preview"), "No row has a date")
    and tab.is_disabled("Find my ordinary month")
  tab.type("Rows", "Date,Merchant,Amount")
  expect tab.has_text(css(".preview"), "no transactions")
    and tab.is_disabled("Find my ordinary month")

  tab.type("Rows", "{gym}\n2026-03-32, Deli, 4")
  expect preview_lines(tab) == [
    "3 transactions from Jan 5, 2026 to Mar 5, 2026, for €120.00 in all.",
    "1 row will be left out:",
    "Line 4 (Deli): its date can't be read.",
  ]
  confirm(tab)
  expect ordinary(tab) == "€40.00"
  expect tab.texts(css(".provenance"))
    == ["Your 3 transactions, Jan 1, 2026 to Mar 5, 2026 (1 row left out)"]
}

test "a dropped file is read, and its dates can be read day first" {
  tab = open_dialog()
  open_file(tab, "bank.csv", "1/2/26,Deli,4")
  expect tab.has_text(css(".preview"), "from Jan 2, 2026")
  tab.type("Dates", "Day first")
  expect tab.has_text(css(".preview"), "from Feb 1, 2026")
}

test "income from a merchant who was also paid is left out, and listed" {
  tab = preview(
    "2026-01-03,Venmo,80.00,Kids\n2026-01-15,Venmo,-2100.00,Income\n2026-01-20,Deli,17.00,Food"
  )
  expect preview_lines(tab) == [
    "2 transactions from Jan 3, 2026 to Jan 20, 2026, for $97.00 in all.",
    "1 row will be left out:",
    "Line 2 (Venmo): it looks like income or a transfer.",
  ]
  confirm(tab)
  expect tab.is_visible("Why January 2026 cost $97.00")
}

test "a refund that's filed as income reduces its purchase's category" {
  tab = open_with_rows(
    "2026-01-03,Shoe Shop,80.00,Clothes\n2026-01-15,Shoe Shop,-80.00,Income\n2026-01-20,Deli,17.00,Food"
  )
  expect tab.texts(css(".provenance")) == ["Your 3 transactions, Jan 1, 2026 to Jan 20, 2026"]
  expect tab.is_visible("Why January 2026 cost $17.00")
  tab.click("Clothes")
  expect tab.is_visible("Why January 2026 cost $0.00")
}

test "two files that are dropped together are both read" {
  tab = open_dialog()
  tab.add_file("january.csv", "text/csv", "2026-01-05,Deli,4".bytes)
  tab.add_file("february.csv", "text/csv", "2026-02-05,Gym,40".bytes)
  tab.drop_files("Rows", ["january.csv", "february.csv"])
  expect tab.texts(css(".preview p"))
    == ["2 transactions from Jan 5, 2026 to Feb 5, 2026, for $44.00 in all."]
}

test "files that are dropped together are all added, or else none is and the page says so" {
  set_time_limit(120s)
  (count, unreadable) = each((3, -1), (2, 0), (3, 2))
  tab = preview(gym)
  names = List.filled_by(count, at => "{at}.csv")
  for at, name in names {
    text = "\u{feff}\"Date\",Name,Amount\r\n2026-0{at + 1}-05,Deli,4{"\r\n".repeat(at % 2)}"
    tab.add_file(name, "text/csv", if at == unreadable { [0xff, 0xfe] } else { text.bytes })
  }

  tab.drop_files("Rows", names)
  expect tab.texts(css(".paste [role=alert], .preview p"))
    == if unreadable < 0 {
      ["6 transactions from Jan 5, 2026 to Mar 5, 2026, for €132.00 in all."]
    } else {
      [
        "That file isn't UTF-8 text. Try pasting its rows.",
        "3 transactions from Jan 5, 2026 to Mar 5, 2026, for €120.00 in all.",
      ]
    }
}

test "Escape doesn't throw away rows that were just typed" {
  tab = preview(gym)
  tab.press("escape")
  tab.click("Keep editing")
  expect tab.value("Rows") == gym
}

test "Escape closes the dialog at once just when nothing in it has changed" {
  set_time_limit(120s)
  tab = open_with_rows(gym)
  tab.click("Edit transactions")
  tab.press("escape")
  expect tab.count(css(".paste")) == 0

  for (field, text) in [("Rows", ""), ("Dates", "Day first"), ("Spending is", "Positive")] {
    tab.click("Edit transactions")
    tab.type(field, text)

    // A second press only answers the question.
    for _ in 0..4 { tab.press("escape") }
    expect tab.count(css(".paste")) == 1

    tab.press("escape")
    tab.click("Discard them")
    expect tab.count(css(".paste")) == 0 and ordinary(tab) == "€40.00"
  }
}

test "money in with no category is left out as income, unless a purchase has room for it" {
  tab = preview("2026-01-03,Costco,80.00\n2026-01-15,Costco,-2100.00\n2026-01-20,Deli,17.00")
  expect preview_lines(tab) == [
    "2 transactions from Jan 3, 2026 to Jan 20, 2026, for $97.00 in all.",
    "1 row will be left out:",
    "Line 2 (Costco): it looks like income or a transfer.",
  ]

  tab.type("Rows", "2026-01-03,Costco,80.00\n2026-01-15,Costco,-30.00\n2026-01-20,Deli,17.00")
  expect preview_lines(tab)
    == ["3 transactions from Jan 3, 2026 to Jan 20, 2026, for $67.00 in all."]
  confirm(tab)
  expect tab.is_visible("Why January 2026 cost $67.00")
}

test "a row that's mistyped into next year is left out and listed, and the rent still runs" {
  year = as_rows(fixtures.year_of_rent())
  (date, is_kept) = each(("2027-11-20", false), ("2027-01-20", true))
  tab = preview("{year}\n{date},Deli,8.00,Food")
  if is_kept {
    expect preview_lines(tab)
      == ["14 transactions from Jan 1, 2026 to Jan 20, 2027, for $12,013.00 in all."]
  } else {
    expect preview_lines(tab) == [
      "13 transactions from Jan 1, 2026 to Dec 30, 2026, for $12,005.00 in all.",
      "1 row will be left out:",
      "Line 14 (Deli): it's dated long after the rest.",
    ]
  }

  confirm(tab)
  expect ordinary(tab) == "$1,000.00"
  expect tab.attribute(css(".bar:last-child"), "aria-label")
    == if is_kept { "January 2027" } else { "December 2026" }
}
