// What's saved, and what's forgotten.
import test_tabs { css, open_tab }
import ./helpers { confirm, gym, open_small_household, open_with_rows, ordinary, paste }

with test_tabs

test "pasted transactions outlast a reload and a canceled edit, until they're forgotten" {
  tab = open_with_rows(gym)
  tab.reload()
  tab.click("Edit transactions")
  expect tab.value("Rows") == gym
  tab.type("Rows", "2026-01-05, Deli, 4")
  tab.click("Cancel")
  tab.click("Forget mine")
  tab.click("Cancel")
  expect ordinary(tab) == "€40.00"
  expect tab.stored(:local, "household")?.contains("Gym") == true

  tab.click("Forget mine")
  tab.click("Forget them")
  expect tab.has_text(css(".provenance"), "A made-up family's")
  expect tab.stored(:local, "household")?.contains("Gym") == false
}

test "when one tab changes the transactions, another drops its picks and follows" {
  first = open_small_household()
  second = open_tab("/")
  second.click("Food")
  first.click("Edit transactions")
  first.type("Rows", gym)
  confirm(first)
  expect second.texts(css(".answer *")) == ["An ordinary month costs", "€40.00"]
}

test "another family has another ordinary month" {
  tab = open_tab("/")
  before = ordinary(tab)
  tab.click("Another family")
  expect ordinary(tab) != before
}

test "transactions are still shown when the browser has no room to keep them" {
  tab = open_tab("/")
  tab.set_storage_full(true)
  paste(tab, gym)
  confirm(tab)
  expect ordinary(tab) == "€40.00"
}

test "forgetting erases the transactions even when nothing can be saved" {
  tab = open_with_rows(gym)
  tab.set_storage_full(true)
  tab.click("Forget mine")
  tab.click("Forget them")
  tab.reload()
  expect tab.has_text(css(".provenance"), "A made-up family's")
}

test "whatever the browser was holding, forgetting leaves none of it" {
  set_time_limit(120s)
  tab = open_with_rows(gym)

  // Another version of the page may have saved what this one can't read, in part or at all.
  match each(0..3) {
    0 => tab.store(:local, "household", `{"pasted":{"text":"Gym"}}`)
    1 => tab.store(:local, "household", `{"pasted":{"text":"Gym","date_order":"newer"}}`)
    else => {
      tab.store(:local, "household", `{"pasted":{"text":"2026-01-05,Gym,4"},"newer":1}`)
      tab.click(css(".purchase"))
      tab.type("Count it as", "a habit")
    }
  }

  tab.click("Forget mine")
  tab.click("Forget them")
  for key in ["household", "household.unread", "household.replaced"] {
    expect not (tab.stored(:local, key) else "").contains("Gym")
  }

  expect not tab.is_visible("Forget mine")
}

// As the page wrote it in January 2027.
const saved_with_everything = `{"pasted":{"text":"Date,Name,Amount\n2026-01-05,Sofa Barn,300\n`
  + `2026-01-10,State Farm,1200\nDate,Payee,Amount\n2026-01-06,Payment,-300\n2026-03-30,Deli,5",`
  + `"files":[],"choices":[{"account":"Bank","undone":[{"date":"2026-01-05",`
  + `"description":"Sofa Barn","cents":30000}],"has_nothing_since":true,"chosen":[{`
  + `"date":"2026-01-10","description":"State Farm","cents":120000,"choices":["yearly"]}],`
  + `"is_copy":false},{"account":"Visa","undone":[{"date":"2026-01-06","description":"Payment",`
  + `"cents":-30000}],"has_nothing_since":false,"chosen":[],"is_copy":false}]},"family":0,`
  + `"corrections":{},"chosen":[]}`

test "a save opens with its names, undone transfers and choices, and is written back the same" {
  tab = open_tab("/")
  tab.store(:local, "household", saved_with_everything)
  tab.reload()
  expect tab.has_text(css(".provenance"), "Your 3 transactions") and ordinary(tab) == "$100.00"
  expect tab.count(css(".transfers")) == 0 and tab.is_visible("Bank is closed or idle.")

  tab.click("Nothing since")
  expect tab.stored(:local, "household") != saved_with_everything
  tab.click("Nothing since")
  expect tab.stored(:local, "household") == saved_with_everything

  tab.click("Pair them again")
  expect tab.has_text(css(".provenance"), "Your 2 transactions") and ordinary(tab) == "$100.00"
  expect tab.is_visible("1 transfer, for $300.00")
}
