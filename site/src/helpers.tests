import test_tabs { BrowserTab, css, open_tab }
import ./rules/helpers as fixtures
import ./rules/transaction { Transaction }

pub const gym = "2026-01-05, Gym, €40\n2026-02-05, Gym, €40\n2026-03-05, Gym, €40"

pub fn open_dialog() -> BrowserTab {
  tab = open_tab("/")
  tab.click("Paste your own")
  tab
}

// Pastes the text in place of the made-up family, and leaves the dialog open.
pub fn paste(tab: BrowserTab, text: Str) {
  tab.click("Paste your own")
  tab.paste("Rows", text)
}

pub fn preview(text: Str) -> BrowserTab {
  tab = open_tab("/")
  paste(tab, text)
  tab
}

pub fn confirm(tab: BrowserTab) { tab.click("Find my ordinary month") }

pub fn open_with_rows(text: Str) -> BrowserTab {
  tab = preview(text)
  confirm(tab)
  tab
}

pub fn open_file(tab: BrowserTab, name: Str, text: Str) {
  tab.add_file(name, "text/csv", text.bytes)
  tab.drop_files("Rows", [name])
}

// Exports are numbered from 1.
pub fn of_export(number: Int, part: Str) -> Text { css(".export:nth-child({number}) {part}") }

pub fn name_export(tab: BrowserTab, number: Int, name: Str) {
  tab.type(of_export(number, "input"), name)
}

pub fn export_names(tab: BrowserTab) -> List<Text> {
  List.filled_by(tab.count(css(".export")), at => tab.value(of_export(at + 1, "input")))
}

pub fn ordinary(tab: BrowserTab) -> Text { tab.texts(css(".answer strong")).join("") }

pub fn open_with(transactions: [Transaction]) -> BrowserTab {
  open_with_rows(as_rows(transactions))
}

pub fn as_rows(transactions: [Transaction]) -> Text {
  rows = transactions.map(
    it => "{it.date},{it.merchant},{(F64(it.cents) / 100.0).to_fixed(2)},{it.category}"
  )
  rows.join("\n")
}

pub fn open_small_household() -> BrowserTab { open_with(fixtures.small_household()) }

// Picks a month, and reads back the ordinary month, timing, prices, extra and what it cost.
pub fn steps_to(tab: BrowserTab, month: Str) -> List<Text> {
  tab.click(css(".bar[aria-label='{month}']"))
  tab.texts(css(".step b"))
}

pub fn bill_rows(tab: BrowserTab) -> List<Text> {
  tab.texts(css(".bills td")).chunks(7).list().map(it => it.join("|"))
}

// The rows of the table that has this class.
pub fn table_rows(tab: BrowserTab, class: Str) -> List<Text> {
  List.filled_by(
    tab.count(css(".{class} tbody tr")),
    at => tab.texts(css(".{class} tbody tr:nth-child({at + 1}) td")).join("|"),
  )
}

// `purchase` has its merchant, its date and its amount, as the page writes them.
pub fn set_purchase(tab: BrowserTab, purchase: Str, choice: Str) {
  tab.click("All months")
  tab.type("Set {purchase} to", choice)
}
