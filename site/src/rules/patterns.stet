import time
import ./corrections { Corrections }
import ./endings { Endings, period_for }
import ./habits { count_early_visits, habitual, habitual_across_merchants }
import ./kinds { Pattern }
import ./period { Period }
import ./refiling { FiledBill, bills_across, payments_of }
import ./transaction { Purchase, Transaction, without }

// Only a bill has a category of its own, which its later payments may not have been filed under.
pub data Proposal { pattern: Pattern, category: Text? = none }

// Returns how each transaction seems to recur. Each search gets what the ones before it have left,
// and what's left at the end is one-time. So is a purchase that's set to a yearly bill and is in no
// bill here, since it's the ledger that gives it one of its own.
pub fn propose_patterns(
  transactions: [Transaction],
  unrefunded: [Int],
  corrections: Corrections,
  endings: Endings,
) -> List<Proposal> {
  claim result.size == transactions.size

  var search = Search { transactions }
  search.pass_over_one_time()
  search.pass_over_card_payments(corrections)
  search.find_merchants_bills(unrefunded, corrections)
  search.find_merchants_habits()
  search.find_category_habits(endings)
  List.filled_by(transactions.size, at => search.found.get(at) else Proposal { pattern: :one_time })
}

// `found` has the proposals by their transactions' positions.
type Search { transactions: [Transaction], found: Map<Int, Proposal> = Map() }

fn Search.pass_over_one_time(edit self) {
  for position, transaction in @transactions {
    if transaction.choice == :one_time { @found[position] = Proposal { pattern: :one_time } }
  }
}

// What the household has said about a payment, or about its merchant, goes first.
fn Search.pass_over_card_payments(edit self, corrections: Corrections) {
  for position, transaction in @transactions {
    payment = transaction.card_payment else continue
    if transaction.choice is none and corrections.get(transaction.merchant)?.treatment is none {
      @found[position] = Proposal { pattern: :card_payment(payment) }
    }
  }
}

// A purchase that got all its money back is left to the later searches, even if it's been set to a
// yearly bill.
fn Search.find_merchants_bills(edit self, unrefunded: [Int], corrections: Corrections) {
  for merchant, purchases in @rest_by(it => it.merchant) {
    kept = purchases.filter(it => unrefunded[it.position] > 0)
    yearly = kept.filter(it => @transactions[it.position].choice == :yearly)
    treated_as = corrections.get(merchant)?.treatment?.pattern
    if treated_as is some(pattern) { @mark(purchases, pattern) }
    @mark(yearly, :one_time)

    bills = if treated_as is none {
      @bills_of_every_rhythm(yearly, kept)
    } else {
      @rare_bills_set_to_yearly(yearly, kept)
    }

    for number, bill in bills {
      @mark(bill.payments, :bill(bill.cadence, number), category: bill.category)
    }
  }
}

// Finds all of a merchant's bills. The purchases that are set to `yearly` stay in one that's rarer
// than monthly, and the other bills are found without them.
fn Search.bills_of_every_rhythm(
  self,
  yearly: [Purchase],
  purchases: [Purchase],
) -> List<FiledBill> {
  found = @bills_among(purchases)
  if yearly.is_empty() { return found }
  rare = rarer_than_monthly(found)
  if without(yearly, payments_of(rare)).is_empty() { return found }
  rare + @bills_among(without(without(purchases, yearly), payments_of(rare)))
}

// Finds the only bills that a merchant keeps if it's counted as something else. They're rarer than
// monthly, and have just the purchases that are set to `yearly`.
fn Search.rare_bills_set_to_yearly(
  self,
  yearly: [Purchase],
  purchases: [Purchase],
) -> List<FiledBill> {
  if yearly.is_empty() { return [] }
  in_no_bill = without(yearly, payments_of(rarer_than_monthly(@bills_among(purchases))))
  rarer_than_monthly(@bills_among(without(yearly, in_no_bill)))
}

fn Search.bills_among(self, purchases: [Purchase]) -> List<FiledBill> {
  bills_across(purchases.group_by(it => @transactions[it.position].category))
}

fn rarer_than_monthly(bills: [FiledBill]) -> List<FiledBill> {
  bills.filter(it => it.cadence.kind == :yearly)
}

fn Search.find_merchants_habits(edit self) {
  for _, purchases in @rest_by(it => (it.merchant, it.category)) {
    early = count_early_visits(purchases)
    @mark(purchases[..early], :one_time)
    @mark(habitual(purchases[early..]), :habit)
  }
}

fn Search.find_category_habits(edit self, endings: Endings) {
  statement = Period.around(@transactions.map(it => it.date)) else return
  for _, purchases in @rest_by(it => it.category) {
    visits = habitual(purchases).map(it => @transactions[it.position])
    period = period_for(visits, statement, endings)
    weeks = time.days_between(period.first, period.last) / 7
    @mark(habitual_across_merchants(purchases, weeks), :category_habit)
  }
}

fn Search.mark(edit self, purchases: [Purchase], pattern: Pattern, category: Text? = none) {
  for purchase in purchases { @found[purchase.position] = Proposal { pattern, category } }
}

// Groups the purchases that have no pattern yet, and puts each group in order of date.
fn Search.rest_by<K: Key + Copy + Owned>(
  self,
  key_of: fn(Transaction) -> K,
) -> Map<K, List<Purchase>> {
  var groups = Map<K, List<Purchase>>()
  for position, transaction in @transactions {
    if not transaction.is_purchase() or @found.has(position) { continue }
    purchase = Purchase { position, date: transaction.date, cents: transaction.cents }
    groups.get_or_insert(key_of(transaction), []).push(purchase)
  }

  for _, edit purchases in groups { purchases.sort_by(it => (it.date, it.cents)) }

  groups
}
