import test_tabs { css, open_tab }
import ../helpers { confirm, export_names, name_export, of_export, open_file, ordinary, preview }
import ../reading/helpers as samples

with test_tabs

test "two accounts with one header are told apart by their names, or by their signs" {
  set_time_limit(120s)
  tab = preview(samples.bank_and_visa())
  expect export_names(tab) == ["Account 1", "Account 1"]
  is_named = each(true, false)
  if is_named {
    name_export(tab, 1, "Bank")
    name_export(tab, 2, "Visa")
  } else {
    tab.type(of_export(1, "select"), "Negative")
    tab.type(of_export(2, "select"), "Positive")
  }

  expect tab.texts(css(".export .about *")) == [
    "Pasted rows, from line 1",
    "Jan 1, 2026 to Mar 1, 2026 · 3 transactions, for $4,500.00",
    "Pasted rows, from line 6",
    "Jan 3, 2026 to Mar 30, 2026 · 4 transactions, for $185.00",
  ]
  expect tab.texts(css(".preview li"))
    == ["Line 5 (Acme Payroll): it looks like income or a transfer."]
  confirm(tab)
  expect ordinary(tab) == "$1,560.00"

  // They last through a reload, a broken edit and another export.
  tab.reload()
  expect ordinary(tab) == "$1,560.00"
  tab.click("Edit transactions")
  tab.type("Rows", "\"")
  tab.type("Rows", samples.checking() + samples.bank_and_visa())
  expect export_names(tab)
    == if is_named {
      ["Account 1", "Bank", "Visa"]
    } else {
      ["Account 2", "Account 1", "Account 1"]
    }

  expect tab.value(of_export(2, "select")) == if is_named { "" } else { "negative" }
}

test "rows that two exports of an account both have count once, until they're two accounts" {
  cafe = "2026-02-10,Cafe,4.00\n"
  first = "2026-01-01,Landlord,1000.00\n2026-02-01,Landlord,1000.00\n{cafe.repeat(2)}"
  second = "2026-02-01,Landlord,1000.00\n2026-03-01,Landlord,1000.00\n{cafe.repeat(3)}"
  tab = preview("{samples.card_header}\n{first}{samples.card_header}\n{second}")
  expect tab.texts(css(".preview p")) == [
    "6 transactions from Jan 1, 2026 to Mar 1, 2026, for $3,012.00 in all.",
    "3 repeats will be left out.",
  ]
  expect tab.texts(of_export(2, "small"))
    == ["Feb 1, 2026 to Mar 1, 2026 · 2 transactions, for $1,004.00 · 3 repeats"]

  name_export(tab, 2, "ACCOUNT 1")
  expect tab.is_visible("3 repeats will be left out.")
  name_export(tab, 2, "Visa")
  expect tab.texts(css(".preview p"))
    == ["9 transactions from Jan 1, 2026 to Mar 1, 2026, for $4,020.00 in all."]
}

test "an export can be removed, and the others keep their names" {
  tab = preview(samples.bank_and_visa())
  name_export(tab, 2, "Visa")
  tab.click("Remove Pasted rows, from line 1")
  expect export_names(tab) == ["Visa"] and not tab.value("Rows").contains("Landlord")
  tab.click("Remove Pasted rows")
  expect tab.value("Rows") == "" and tab.is_disabled("Find my ordinary month")
}

test "a file's mistakes are given by its name and its own lines, and can be mended" {
  tab = preview(samples.checking())
  open_file(tab, "card.csv", "2026-01-05;Deli;4\n2026-01-32;Vet;9")
  expect tab.texts(css(".preview li")) == ["card.csv, line 2 (Vet): its date can't be read."]
  tab.click("Rows of card.csv")
  tab.type("Text of card.csv", "2026-01-05;Deli;4\n2026-01-31;Vet;9")
  expect tab.texts(of_export(2, "small"))
    == ["Jan 5, 2026 to Jan 31, 2026 · 2 transactions, for $13.00"]

  open_file(tab, "letter.txt", "Dear Sam")
  expect tab.has_text(css(".preview"), "letter.txt: No row has a date")
  expect tab.is_disabled("Find my ordinary month")
  tab.click("Remove this file")
  expect export_names(tab) == ["Account 1", "Account 2"]
}

test "a statement that an earlier page saved still opens, with its sign and its corrections" {
  set_time_limit(120s)
  tab = open_tab("/")
  rows = `1/2/26,Deli,-4\n1/3/26,Deli,4\n2/3/26,Vet,9`
  choices = `"date_order":"day_first","spending_sign":"negative"`
  corrections = `"corrections":{"Deli":{"treatment":"habit","category":"Pets"}}`
  tab.store(
    :local,
    "household",
    `{"pasted":{"text":"` + rows + `",` + choices + "}," + corrections + "}",
  )
  tab.reload()
  for _ in 0..2 {
    expect tab.texts(css(".provenance"))
      == ["Your 2 transactions, Feb 1, 2026 to Mar 1, 2026 (1 row left out)"]
    expect tab.texts(css(".items .name")) == ["Pets"]
    tab.click("Edit transactions")
    expect tab.value("Spending is") == "negative"
    confirm(tab)
  }
}

test "a file keeps the name that it started with when rows are pasted before it" {
  set_time_limit(120s)
  tab = preview("")
  open_file(tab, "card.csv", samples.card())
  tab.type("Rows", samples.checking())
  expect export_names(tab) == ["Account 2", "Account 1"]
}

test "the preview says which columns it had to guess under a header" {
  (header, taken): (Text, List<Text>) = each(
    ("Date,Vendor,Amount,Notes", []),
    ("Date,Who,Amount,Notes", ["“Who” for the merchant"]),
    ("Day,Payee,Local amount,Notes", ["“Day” for the date, “Local amount” for the amount"]),
    ("When,Who,Sum,Notes", ["“When” for the date, “Who” for the merchant, “Sum” for the amount"]),
  )
  rows = [
    "01-01,Landlord,1000.00,January", "02-01,Landlord,1000.00,February",
    "03-01,Landlord,1000.00,March",
  ]
  tab = preview("{header}\n2026-{rows.join("\n2026-")}")
  expect tab.texts(css(".guess")) == taken.map(it => "The page had to guess, and took {it}.")
  confirm(tab)
  expect ordinary(tab) == "$1,000.00"
}

test "a late row isn't among its export's dates, and is listed before any amount of pay" {
  pay = List.filled_by(5, at => samples.each_month(at + 1, "Acme,-100.00", months: 12)).join("")
  tab = preview("{samples.year()}{pay}2027-11-20,Deli,8.00")
  tab.type("Spending is", "Positive")
  expect tab.texts(of_export(1, "small"))
    == ["Jan 1, 2026 to Dec 30, 2026 · 13 transactions, for $12,005.00"]
  expect tab.is_visible("61 rows will be left out:")
  listed = tab.texts(css(".preview li"))
  expect listed.first() == "Line 75 (Deli): it's dated long after the rest."
  expect listed.last() == "…and 11 more."
}

test "a description goes before a vendor, and that's no guess" {
  tab = preview("Date,Vendor,Description,Amount\n{samples.each_month(1, "Landlord,Rent,1000.00")}")
  expect tab.count(css(".guess")) == 0
  confirm(tab)
  expect tab.texts(css(".bills td:first-child")) == ["Rent"]
}

test "the first column of words is the merchant only if most of its rows are filled in" {
  (february, taken, count, left_out): (Text, Text, Text, List<Text>) = each(
    ("", "Where", "3 transactions", []),
    ("Sam", "Who", "2 transactions", ["Line 4: it has no merchant."]),
  )
  tab = preview("""
    Date,Who,Where,Amount
    2026-01-01,Sam,Landlord,1000.00
    2026-02-01,{february},Landlord,1000.00
    2026-03-01,,Landlord,1000.00
    """)
  expect tab.texts(css(".guess")) == ["The page had to guess, and took “{taken}” for the merchant."]
  expect tab.texts(css(".preview b")) == [count] and tab.texts(css(".preview li")) == left_out
}
