// Whose transactions the page is showing. They're kept in this browser, and go nowhere else.
import json { Json }
import storage
import ./reading/categories { usual_categories }
import ./reading/statement { Pasted, Statement }
import ./rules/books { Books }
import ./rules/corrections { Correction, Corrections }
import ./rules/focus { Focus }
import ./sample/family { make_up }
import ./selection

data Saved { pasted: Pasted? = none, family: u16 = 0, corrections: Corrections = Map() }
Saved is Json

live saved = storage.slot("household", Saved {}, on.outside_change: selection.clear())

pub live pasted: Pasted? = @saved.value.pasted
live own_statement: Statement? = if @pasted is some(text) { readable(text) } else { none }
live shown: Statement = @own_statement else Statement { transactions: make_up(@saved.value.family) }

pub live is_made_up: Bool = @own_statement is none
pub live currency: Text = @shown.currency
pub live transaction_count: Int = @shown.transactions.size
pub live skipped_count: Int = @shown.skipped.size

pub live categories: List<Text> =
  Set.of(@shown.transactions.map(it => it.category) + usual_categories()).keys().sorted()

pub live corrections: Corrections = @saved.value.corrections

pub live books: Books = Books.of(@shown.transactions, corrections: @corrections)
  else panic("only a statement with transactions is shown")

// Corrections outlast an edit, but not a change between the made-up family and a real one.
pub fn use_pasted(text: Pasted?) {
  @saved.change(it => {
    if it.pasted is none or text is none { it.corrections = Map() }
    it.pasted = copy text
  })

  selection.clear()
}

pub fn make_up_another() {
  @saved.change(it => it.family = it.family +% 1)
  selection.clear()
}

pub fn correct(merchant: Text, correction: Correction) {
  @saved.change(it => it.corrections[merchant] = copy correction)

  // The merchant may no longer be in the rhythm or the category that was picked.
  selection.look_at(Focus { merchant })
}

fn readable(text: Pasted) -> Statement? {
  found = text.read() catch _ { return none }
  if found.transactions.is_empty() { none } else { found }
}
