// Whose transactions the page is showing. They're kept in this browser, and go nowhere else.
import json { Json }
import storage
import unicode
import ./reading/categories { usual_categories }
import ./reading/chosen { Revision, Unfollowed, clearing, setting, unfollowed, with_choices }
import ./reading/exports { ChosenRows }
import ./reading/merchants { merchant_key }
import ./reading/movements { Movement }
import ./reading/pasted { Pasted }
import ./reading/statement { NotSpending, Statement }
import ./reading/transfers { Transfer }
import ./rules/books { Books }
import ./rules/corrections { Correction, Corrections }
import ./rules/endings { Endings, early_endings }
import ./rules/focus { Focus }
import ./rules/transaction { Choice }
import ./sample/family { make_up }
import ./selection

const storage_key = "household"

// `chosen` is for the made-up family's purchases. A real one's are kept with its exports.
data Saved {
  pasted: Pasted? = none,
  family: u16 = 0,
  corrections: Corrections = Map(),
  chosen: List<ChosenRows> = [],
}

Saved is Json

live saved = storage.slot(storage_key, Saved {}, on.outside_change: selection.clear())

pub live pasted: Pasted? = @saved.value.pasted

pub live not_spending = NotSpending {
  keys: Set.of(
    @saved.value.corrections
      .filter((_, it) => it.treatment == :not_spending)
      .keys()
      .map(it => merchant_key(it))
  ),
}

live own_statement: Statement? = if @pasted is some(text) {
  readable(text, @not_spending)
} else {
  none
}

pub live shown: Statement = @own_statement
  else Statement.made_of(make_up(@saved.value.family), @not_spending, @saved.value.chosen)

pub live is_made_up: Bool = @own_statement is none
pub live has_own_saved: Bool = @pasted is not none or @saved.is_unreadable
pub live has_several_accounts: Bool = @shown.accounts.size > 1
pub live has_undone_transfers: Bool = @pasted?.settings.any(it => not it.undone.is_empty()) == true
pub live currency: Text = @shown.currency
pub live transaction_count: Int = @shown.counted.size
pub live left_out_count: Int = @shown.left_out_count()
pub live unfollowed_choices: List<Unfollowed> = unfollowed(@shown)

live merchants: List<Text> =
  @shown.counted.map(it => it.transaction.merchant) + @shown.not_spending.map(it => it.merchant)

live own_categories: List<Text> =
  @shown.counted.map(it => it.transaction.category) + usual_categories()

pub live corrections: Corrections = respelled(@saved.value.corrections, @merchants, @own_categories)

// A category that a merchant was moved to may have lost its own rows since.
pub live categories: List<Text> =
  Set.of(@own_categories + @corrections.values().filter_map(it => it.category)).keys().sorted()

pub live endings: Endings = early_endings(@shown.transactions())

// The accounts that end early, but for those that have had nothing since.
pub live missing: Endings =
  @endings.filter((account, _) => not @shown.accounts[account].has_nothing_since)

pub live books: Books = Books.of(with_choices(@shown), corrections: @corrections, endings: @missing)
  else panic("the books are shown only if there are transactions")

pub fn account_name(account: Int) -> Text { @shown.accounts[account].name }

// Corrections outlast an edit, but not a change between the made-up family and a real one.
pub fn use_pasted(text: Pasted?) {
  @saved.change(it => {
    if it.pasted is none or text is none { it.corrections = Map() }
    it.pasted = copy text
    it.chosen = []
  })

  if text is none { erase_leftovers() }
  selection.clear()
}

// The slot keeps spare copies of what it couldn't read, and its old text if it couldn't save.
fn erase_leftovers() {
  for key in Storage.keys(:local) {
    if key.starts_with("{storage_key}.") or (key == storage_key and @saved.has_failed) {
      _ = Storage.set(:local, key, none)
    }
  }
}

pub fn make_up_another() {
  @saved.change(it => {
    it.family = it.family +% 1
    it.chosen = []
  })

  selection.clear()
}

pub fn correct(merchant: Text, correction: Correction) {
  save_correction(merchant, correction)

  // The merchant may no longer be in the rhythm or the category that was picked, or here at all.
  if correction.treatment == :not_spending {
    selection.clear()
  } else {
    selection.look_at(Focus { merchant })
  }
}

pub fn bring_back(merchant: Text) {
  correction = @corrections.get(merchant) else return
  save_correction(merchant, Correction { ..correction, treatment: none })
}

fn save_correction(merchant: Text, correction: Correction) {
  @saved.change(it => {
    it.corrections.retain((name, _) => merchant_key(name) != merchant_key(merchant))
    it.corrections[merchant] = copy correction
  })
}

// `position` is the purchase's place among the transactions.
pub fn set_purchase(position: Int, choice: Choice?) {
  // With a rhythm picked, another month could become the most expensive, and take the table away.
  selection.choose_month(selection.month.month)
  revise(setting(@shown, position, choice))
}

pub fn clear_unfollowed(row: Movement) { revise(clearing(@shown, row)) }

fn revise(revision: Revision) {
  is_family = copy @is_made_up
  @saved.change(it => {
    if is_family {
      revision.apply(edit it.chosen, is_keeper: true)
    } else if edit it.pasted is some(own) {
      own.revise(revision)
    }
  })
}

pub fn set_nothing_since(account: Int, is_ticked: Bool) {
  name = account_name(account)
  @saved.change(it => {
    edit own = it.pasted else return
    own.change_settings(name, settings => settings.has_nothing_since = is_ticked)
  })
}

pub fn undo(transfer: Transfer) {
  rows = [transfer.from, transfer.to].map(it => (account_name(it.account), it.key))
  @saved.change(it => {
    edit own = it.pasted else return
    for (account, key) in rows {
      own.change_settings(account, settings => settings.undone.push(key))
    }
  })
}

pub fn redo_transfers() {
  @saved.change(it => {
    edit own = it.pasted else return
    for edit settings in own.settings { settings.undone = [] }
  })
}

fn readable(text: Pasted, not_spending: NotSpending) -> Statement? {
  found = text.read(not_spending: not_spending) catch _ { return none }
  if found.counted.is_empty() and found.left_out_count() == 0 { none } else { found }
}

// An edit may have changed how the statement spells a merchant or a category.
fn respelled(given: Corrections, merchants: [Text], categories: [Text]) -> Corrections {
  merchant_for = Map.of(Set.of(merchants).keys(), it => (merchant_key(it), it))
  category_for = Map.of(Set.of(categories).keys(), it => (unicode.name_key(it), it))
  var found: Corrections = Map()
  for merchant, correction in given {
    category = correction.category.map(it => category_for.get(unicode.name_key(it)) else it)
    found[merchant_for.get(merchant_key(merchant)) else merchant] = Correction {
      ..correction,
      category,
    }
  }

  found
}
