import test_tabs { BrowserTab, css, open_tab }
import ./rules/helpers as fixtures
import ./rules/transaction { Transaction }

pub fn open_with_rows(text: Str) -> BrowserTab {
  tab = open_tab("/")
  tab.click("Paste your own")
  tab.paste("Rows", text)
  tab.click("Find my ordinary month")
  tab
}

pub fn open_with(transactions: [Transaction]) -> BrowserTab {
  open_with_rows(as_rows(transactions))
}

pub fn as_rows(transactions: [Transaction]) -> Text {
  rows = transactions.map(
    it => "{it.date},{it.merchant},{(F64(it.cents) / 100.0).to_fixed(2)},{it.category}"
  )
  rows.join("\n")
}

pub fn open_small_household() -> BrowserTab { open_with(fixtures.small_household()) }

// Picks a month, and reads back the ordinary month, timing, prices, extra and what it cost.
pub fn steps_to(tab: BrowserTab, month: Str) -> List<Text> {
  tab.click(css(".bar[aria-label='{month}']"))
  tab.texts(css(".step b"))
}

pub fn bill_rows(tab: BrowserTab) -> List<Text> {
  tab.texts(css(".bills td")).chunks(7).list().map(it => it.join("|"))
}
