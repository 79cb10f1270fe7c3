// Tells income and transfers, which are left out, from spending and refunds, which count. A
// transfer with both its rows here has been taken out before this, by transfers.stet.
import ../rules/refunds { match_refunds }
import ../rules/transaction { Transaction }
import ./letters { letters_of, words_of }
import ./lines { Line }
import ./rows { Row }

// "Income" isn't here, since some banks file refunds under it.
const pay_and_transfer_categories: List<Text> = [
  "salary", "paycheck", "transfer", "banktransfer", "internaltransfer", "transferin", "transferout",
  "cardpayment", "creditcardpayment",
]

// These are pay only when they come in, since a nanny's wages are spending.
const incoming_pay_categories: List<Text> = ["pay", "payroll", "wage"]

pub const refund_words: List<Text> = ["refund", "return", "reversal"]

const tax_refund_phrases: List<Text> = [
  "tax refund", "tax refunds", "taxrefund", "tax ref", "tax return", "refund of tax",
  "refund of taxes",
]

// What a row is, as far as the row itself shows. `mark_income` settles the last kind.
pub type Nature = spending_or_refund | income_or_transfer | income_unless_matched

// A line that could be read, with the transaction that it is if it's counted.
pub data ReadRow { line: Line, transaction: Transaction, nature: Nature, is_income: Bool = false }

// `category` is the row's own, or else its merchant's. `was_paid` says that the statement has a
// purchase from that merchant.
pub fn nature_of(row: Row, cents: Int, category: Str, was_paid: Bool) -> Nature {
  is_from_a_stranger =
    cents < 0 and not was_paid and not mentions_refund("{row.description} {row.category}")
  if is_from_a_stranger or is_pay_or_transfer(row.category, cents) { return :income_or_transfer }
  if cents >= 0 { return :spending_or_refund }

  is_unexplained =
    row.category.is_empty() and not row.is_marked_as_refund and not mentions_refund(row.description)
  looks_like_income = is_unexplained
    or letters_of(category).contains("income")
    or [row.description, row.category, row.activity].any(it => mentions_tax_refund(it))
  if looks_like_income { :income_unless_matched } else { :spending_or_refund }
}

// What isn't matched takes nothing from a purchase, so the ledger finds the same matches without
// it.
pub fn mark_income(edit rows: List<ReadRow>) {
  claim rows.size == old rows.size

  for edit row in rows { row.is_income = row.nature == :income_unless_matched }

  // Of two that are otherwise alike, what's surely a refund goes first, however the rows are
  // ordered.
  order = List.filled_by(rows.size, at => at).sorted_by(at => rows[at].is_income)
  for matched, _ in match_refunds(order.map(at => rows[at].transaction)).matches {
    rows[order[matched]].is_income = false
  }
}

pub fn is_pay_or_transfer(category: Str, cents: Int) -> Bool {
  letters = letters_of(category)
  singular = letters.strip_suffix("s") else letters
  pay_and_transfer_categories.has(singular) or (cents < 0 and incoming_pay_categories.has(singular))
}

pub fn mentions_refund(text: Str) -> Bool {
  refund_words.any(it => text.lower_ascii().contains(it))
}

// These have to be whole words, since a taxi's refund isn't one.
fn mentions_tax_refund(text: Str) -> Bool {
  lower = text.lower_ascii()
  words = words_of(lower).filter(it => not it.is_empty())
  tax_refund_phrases.any(it => " {words.join(" ")} ".contains(" {it} "))
}
