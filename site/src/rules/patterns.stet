import ./bills { find_bills }
import ./corrections { Corrections }
import ./habits { habitual }
import ./kinds { Pattern }
import ./transaction { Purchase, Transaction }

// Returns how each transaction seems to recur. Bills are picked out first, then habits from what's
// left, and the rest is one-time.
pub fn propose_patterns(transactions: [Transaction], corrections: Corrections) -> List<Pattern> {
  claim result.size == transactions.size

  var patterns = List.filled(transactions.size, Pattern.one_time)
  for (merchant, _), purchases in by_merchant_and_category(transactions) {
    if corrections.get(merchant)?.treatment is some(treatment) {
      for purchase in purchases { patterns[purchase.position] = treatment.pattern }
      continue
    }

    for number, bill in find_bills(purchases) {
      for payment in bill.payments { patterns[payment.position] = :bill(bill.cadence, number) }
    }

    rest = purchases.filter(it => patterns[it.position] is :one_time)
    for visit in habitual(rest) { patterns[visit.position] = :habit }
  }

  patterns
}

fn by_merchant_and_category(transactions: [Transaction]) -> Map<(Text, Text), List<Purchase>> {
  var groups = Map<(Text, Text), List<Purchase>>()
  for position, transaction in transactions {
    if not transaction.is_purchase() { continue }
    purchase = Purchase { position, date: transaction.date, cents: transaction.cents }
    groups.get_or_insert((transaction.merchant, transaction.category), []).push(purchase)
  }

  for _, edit purchases in groups { purchases.sort_by(it => (it.date, it.cents)) }

  groups
}
