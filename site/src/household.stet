// Whose transactions the page is showing. They're kept in this browser, and go nowhere else.
import json { Json }
import storage
import ./reading/statement { Pasted, Statement }
import ./rules/books { Books }
import ./sample/family { make_up }
import ./selection

data Saved { pasted: Pasted? = none, family: u16 = 0 }
Saved is Json

live saved = storage.slot("household", Saved {}, on.outside_change: selection.clear())

pub live pasted: Pasted? = @saved.value.pasted
live own_statement: Statement? = if @pasted is some(text) { readable(text) } else { none }
live shown: Statement = @own_statement else Statement { transactions: make_up(@saved.value.family) }

pub live is_made_up: Bool = @own_statement is none
pub live currency: Text = @shown.currency
pub live transaction_count: Int = @shown.transactions.size
pub live skipped_count: Int = @shown.skipped.size

pub live books: Books =
  Books.of(@shown.transactions) else panic("only a statement with transactions is shown")

pub fn use_pasted(text: Pasted?) {
  @saved.change(it => it.pasted = copy text)
  selection.clear()
}

pub fn make_up_another() {
  @saved.change(it => it.family = it.family +% 1)
  selection.clear()
}

fn readable(text: Pasted) -> Statement? {
  found = text.read() catch _ { return none }
  if found.transactions.is_empty() { none } else { found }
}
