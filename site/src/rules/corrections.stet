// What the household knows better than the page does, by merchant.
import json { Json }
import ./kinds { Pattern }
import ./transaction { Transaction }

// No merchant can be declared a bill by hand, since only its payments show a rhythm. What isn't
// spending has no pattern, and never reaches the books.
pub table Treatment | label: Str     | pattern: Pattern? {
  habit             | "a habit"      | :habit
  one_time          | "one-time"     | :one_time
  not_spending      | "not spending" | none
}

pub Treatment is Json

pub data Correction { treatment: Treatment? = none, category: Text? = none }
pub Correction is Json

pub type Corrections = Map<Text, Correction>

// Only a transaction's category can change, and only to the one that its merchant was moved to.
pub spec fn as_filed(given: Transaction, corrections: Corrections) -> Transaction {
  correction = corrections.get(given.merchant) else return given
  category = correction.category else return given
  Transaction {
    date: given.date,
    merchant: given.merchant,
    category,
    cents: given.cents,
    account: given.account,
    choice: given.choice,
    card_payment: given.card_payment,
  }
}

pub fn recategorized(transactions: [Transaction], corrections: Corrections) -> List<Transaction> {
  claim result.size == transactions.size
  claim result.sum(it => it.cents) == transactions.sum(it => it.cents)
  claim result == transactions.map(it => as_filed(it, corrections))

  transactions.map(it => Transaction {
    ..it,
    category: corrections.get(it.merchant)?.category else it.category,
  })
}
