import test_tabs { BrowserTab, open_tab }
import ./rules/helpers as fixtures
import ./rules/transaction { Transaction }

pub fn open_with_rows(text: Str) -> BrowserTab {
  tab = open_tab("/")
  tab.click("Paste your own")
  tab.paste("Rows", text)
  tab.click("Find my ordinary month")
  tab
}

pub fn open_with(transactions: [Transaction]) -> BrowserTab {
  rows = transactions.map(
    it => "{it.date},{it.merchant},{(F64(it.cents) / 100.0).to_fixed(2)},{it.category}"
  )
  open_with_rows(rows.join("\n"))
}

pub fn open_small_household() -> BrowserTab { open_with(fixtures.small_household()) }
