// A household with several accounts, read back from the page.
import test_tabs { css }
import ./helpers {
  bill_rows, confirm, export_names, name_export, open_dialog, open_file, open_with_rows, ordinary,
  preview,
}
import ./reading/helpers as samples

with test_tabs

test "paying the card isn't spending, however often the card is pasted" {
  copies = each(1, 2)
  tab = preview(samples.checking() + samples.card().repeat(copies))
  expect export_names(tab) == ["Account 1"] + List.filled(copies, Text("Account 2"))
  expect tab.texts(css(".preview p"))
    == [
      "8 transactions from Jan 1, 2026 to Mar 30, 2026, for $3,192.00 in all.",
      "3 transfers, for $180.00, will be left out.",
      "8 repeats will be left out.",
    ].first_items(copies + 1).map(it => Text(it))
  confirm(tab)
  expect ordinary(tab) == "$1,060.00"
  expect tab.texts(css(".bills td:first-child")) == ["Landlord", "Gym"]
}

test "paying a card that isn't here is spending" {
  tab = open_with_rows(samples.checking())
  expect ordinary(tab) == "$1,060.00"
  expect bill_rows(tab)[1] == "Visa Autopay|Every month||Mar 25, 2026|$60.00|$60.00|$60.00"
}

test "a second file is read by itself, and a bill is found across both" {
  set_time_limit(120s)
  tab = open_dialog()
  open_file(
    tab,
    "checking.csv",
    samples.checking() + samples.each_month(9, "Netflix,-15.00", months: 2),
  )
  confirm(tab)
  tab.click("Edit transactions")
  open_file(tab, "card.csv", "{samples.card_rows()}2026-03-09,Netflix,15.00".replace(",", ";"))
  expect export_names(tab) == ["Account 1", "Account 2"]
  expect tab.is_visible("3 transfers, for $180.00, will be left out.")
  confirm(tab)
  expect ordinary(tab) == "$1,075.00"
  expect bill_rows(tab)[2] == "Netflix|Every month||Mar 9, 2026|$15.00|$15.00|$15.00"
  tab.click("All of March 2026")
  expect tab.texts(css(".transactions tbody tr:first-child td"))
    == ["Deli", "Mar 30, 2026", "Account 2", "Other", "One-time", "$5.00", "what was found"]

  tab.click("Edit transactions")
  tab.click("Remove card.csv")
  confirm(tab)
  expect ordinary(tab) == "$1,060.00"
  expect tab.texts(css(".transactions th"))
    == ["Merchant", "Date", "Category", "Kind", "Amount", "Set to"]
  tab.click("Repeating bills")
  expect tab.texts(css(".bills td:first-child")) == ["Landlord", "Visa Autopay"]
}

test "a file of rows that were already pasted changes nothing, though its dates read either way" {
  set_time_limit(120s)
  [grocer, rent] = [(15, "Grocer,40.00"), (1, "Landlord,1000.00")].map(
    ((on, rest)) => [1, 2, 3].map(it => "{on.zero_pad(2)}/0{it}/2026,{rest}\n").join("")
  ) else panic("there are two")
  tab = open_with_rows("{samples.card_header}\n{grocer}{samples.checking_header}\n{rent}")
  expect ordinary(tab) == "$1,040.00"
  tab.click("Edit transactions")
  open_file(tab, "rent.csv", "{samples.checking_header}\n{rent}")
  confirm(tab)
  for _ in 0..2 {
    expect ordinary(tab) == "$1,040.00"
    expect tab.texts(css(".left-out h3")) == ["3 repeats, for $3,000.00"]
    tab.click("All months")
    expect tab.texts(css(".sum .all dd")) == ["= $3,120.00"]
    tab.reload()
  }
}

// It has transfers, repeats, income and a card that ends early.
fn bit_of_everything() -> Text {
  "{samples.checking()}2026-06-01,Landlord,-1000.00\n2026-06-02,Acme,900.00\n{samples.card().repeat(2)}"
}

test "several accounts fit a phone, however long their names" {
  set_time_limit(120s)
  tab = preview(bit_of_everything())
  tab.resize(360, 740)
  name = "Household".repeat(8)
  for number in [2, 3] { name_export(tab, number, name) }
  open_file(tab, "{name}.csv", "2026-06-03,{name},4")
  expect not tab.overflows_horizontally(css(".paste"))
  confirm(tab)
  tab.click("All months")
  tab.click(css(".transactions button", text: name))
  expect not tab.overflows_horizontally(css("html"))
  tab.type("Count it as", "not spending")
  expect tab.count(css(".left-out h3")) == 4 and tab.is_visible("Nothing since")
  expect not tab.overflows_horizontally(css("html"))
}

test "clicking at random never breaks a page with several accounts" {
  set_time_limit(120s)
  tab = preview(bit_of_everything())
  if each(true, false) { confirm(tab) }
  tab.run_random_steps(40)
}
