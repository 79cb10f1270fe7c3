// Finds the payments to a card that's here, from the days that its exports lack. They have no
// partner, and would count the card's spending a second time.
import time
import ../rules/transaction { CardPayment, Transaction }
import ../rules/transfers { most_days_apart }
import ./exports { Export }
import ./lines { Line }
import ./merchants { merchant_key, merchant_name }
import ./statement { Counted, Statement }

// A card that's in use has a row at least this often.
const longest_silence = 40

// Returns one for each of the statement's transactions.
pub fn card_payments(statement: Statement, lines: [Line], exports: [Export]) -> List<CardPayment?> {
  var found = List<CardPayment?>.filled(statement.counted.size, none)
  payees = statement.transfers.group_by(
    it => (it.from.account, merchant_key(merchant_name(it.from.key.description)))
  )
  if payees.is_empty() { return found }

  purchases = List
    .filled_by(found.size, at => at)
    .filter(at => statement.counted[at].transaction.is_purchase())
    .group_by(at => payee_of(statement.counted[at].transaction))
  cards = List.filled_by(statement.accounts.size, account => Card {
    account,
    days: lines.filter(it => it.account == account).filter_map(it => it.date).sorted(),
    has_nothing_since: statement.accounts[account].has_nothing_since,
  })

  for payee, transfers in payees {
    paid = Set.of(transfers.map(it => it.to.account)).keys().sorted()
    unpaired = purchases.get(payee) else continue
    unseen = unpaired.filter_map(at => {
      if was_undone(statement.counted[at], exports) { return none }
      date = statement.counted[at].transaction.date
      (at, try paid.filter_map(it => cards[it].unseen_payment(date)).first())
    })

    // A shop can pair by chance, and two cards can share a description. Then the rest don't pair.
    if transfers.size < 3 * (unpaired.size - unseen.size) { continue }
    for (at, payment) in unseen { found[at] = payment }
  }

  found
}

fn payee_of(purchase: Transaction) -> (Int, Text) {
  (purchase.account, merchant_key(purchase.merchant))
}

fn was_undone(purchase: Counted, exports: [Export]) -> Bool {
  key = purchase.movement().key
  exports.any(
    it => it.settings.undone.has(key) and it.account_key() == exports[purchase.export].account_key()
  )
}

// Any account that a transfer went into. `days` has the dates of its rows, in order.
data Card { account: Int, days: List<time.Date>, has_nothing_since: Bool }

// Returns none if the card's exports would have shown a payment from this day. Near either end of
// one, its partner may have been cut off.
fn Card.unseen_payment(self, date: time.Date) -> CardPayment? {
  since_last = time.days_between(@days[@days.size - 1], date)
  if @has_nothing_since and since_last > most_days_apart { return none }
  is_covered = @has_row(date, -longest_silence, -most_days_apart)
    and @has_row(date, most_days_apart, longest_silence)
  if is_covered { return none }
  CardPayment { card: @account, is_after_export: since_last > -most_days_apart }
}

// Whether a row is from `least` to `most` days after this date.
fn Card.has_row(self, date: time.Date, least: Int, most: Int) -> Bool {
  first = @days.get(@days.partition_point(it => time.days_between(date, it) < least))
  first is some(day) and time.days_between(date, day) <= most
}
