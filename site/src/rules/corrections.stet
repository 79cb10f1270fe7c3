// What the household knows better than the page does, by merchant.
import json { Json }
import ./kinds { Pattern }
import ./transaction { Transaction }

// Nothing can be declared a bill by hand, since only its payments can establish one.
pub table Treatment | label: Str | pattern: Pattern {
  habit             | "a habit"  | :habit
  one_time          | "one-time" | :one_time
}

pub Treatment is Json

pub data Correction { treatment: Treatment? = none, category: Text? = none }
pub Correction is Json

pub type Corrections = Map<Text, Correction>

pub fn recategorized(transactions: [Transaction], corrections: Corrections) -> List<Transaction> {
  claim result.size == transactions.size
  claim result.sum(it => it.cents) == transactions.sum(it => it.cents)

  transactions.map(it => Transaction {
    ..it,
    category: corrections.get(it.merchant)?.category else it.category,
  })
}
