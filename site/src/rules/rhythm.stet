// Decides whether some purchases keep a bill's rhythm. They're always in order of date.
import ./averages { median }
import ./kinds { Cadence }
import ./transaction { Purchase }

// Winter's gas may cost this many times the middle payment, and summer's this many times less.
const widest_swing = 4

// With fewer payments than this, a rhythm could be chance, so the prices have to agree too.
const convincing_payments = 5

pub data Bill { cadence: Cadence, payments: List<Purchase> }

// Returns the bill that accounts for at least three quarters of these purchases, if there is one.
pub fn bill_among(purchases: [Purchase]) -> Bill? {
  claim if result is some(bill) { bill.payments.size >= bill.cadence.least_payments }

  if purchases.is_empty() { return none }
  middle = median(purchases.map(it => it.cents))
  plausible = purchases.filter(it => middle / widest_swing <= it.cents <= middle * widest_swing)
  for cadence in Cadence.all {
    payments = follow_beat(plausible, cadence)
    if payments.size < cadence.least_payments or payments.size * 4 < purchases.size * 3 { continue }
    strays = plausible.size - payments.size
    if keeps_time(payments, strays, cadence) and has_bill_prices(payments, cadence) {
      return Bill { cadence, payments }
    }
  }

  none
}

pub fn days_off_beat(earlier: Purchase, later: Purchase, cadence: Cadence) -> Int {
  (earlier.days_until(later) - cadence.period_days()).abs()
}

pub fn is_on_beat(earlier: Purchase, later: Purchase, cadence: Cadence) -> Bool {
  days_off_beat(earlier, later, cadence) <= cadence.slack_days
}

// One price could be a rise from the other if it's at most a third higher.
pub fn are_similar(a: Int, b: Int) -> Bool { max(a, b) * 3 <= min(a, b) * 4 }

// Whether most of the amounts after the first repeat the one before.
pub fn has_set_price(amounts: [Int]) -> Bool {
  steps = neighbors(amounts)
  steps.count(((a, b)) => a == b) * 2 > steps.size
}

fn neighbors<T: Copy + Owned>(items: [T]) -> List<(T, T)> {
  List.filled_by(max(items.size - 1, 0), at => (items[at], items[at + 1]))
}

// Picks one purchase for each period, which leaves out strays such as a fee or a double charge.
fn follow_beat(purchases: [Purchase], cadence: Cadence) -> List<Purchase> {
  var payments = List<Purchase>(), next = first_payment(purchases, cadence)
  while next is some(at) {
    payments.push(purchases[at])
    next = next_payment(payments, purchases[at + 1..], cadence).map(skipped => at + 1 + skipped)
  }

  payments
}

// A purchase that's out of step with what closely follows it, as a joining fee is, can't be first.
fn first_payment(purchases: [Purchase], cadence: Cadence) -> Int? {
  for at, purchase in purchases {
    soon = within_a_period(purchase, purchases[at + 1..], cadence)
    if soon.is_empty() or soon.any(it => is_on_beat(purchase, it, cadence)) { return at }
  }

  none
}

fn next_payment(paid: [Purchase], later: [Purchase], cadence: Cadence) -> Int? {
  last = try paid.last()
  best = within_a_period(last, later, cadence).find_min_by(
    it => (
      not is_on_beat(last, it, cadence),
      it.cents != last.cents,
      days_off_beat(last, it, cadence),
    )
  )
  if best is some(at) and is_on_beat(last, later[at], cadence) { return at }

  // The bill has paused, or was paid early or late. A late payment may be close to the next one.
  period = cadence.period_days()
  before_last = paid.get(paid.size - 2) else last
  was_late =
    period + cadence.slack_days < before_last.days_until(last) < 2 * period - cadence.slack_days
  later.find_where(it => was_late or last.days_until(it) * 2 > period)
}

fn within_a_period(last: Purchase, later: [Purchase], cadence: Cadence) -> [Purchase] {
  reach = cadence.period_days() + cadence.slack_days
  later[..later.partition_point(it => last.days_until(it) <= reach)]
}

// Two gaps in three have to be on the beat, and each stray counts as a gap that isn't. A bill's
// early and late days also cancel out, so a haircut every five weeks isn't monthly, although each
// of its gaps could pass for a month.
fn keeps_time(payments: [Purchase], strays: Int, cadence: Cadence) -> Bool {
  gaps = neighbors(payments)
  beats = gaps.filter(((a, b)) => is_on_beat(a, b, cadence))
  expected_days = beats.size * 365 / cadence.times_a_year
  drift = beats.sum(((a, b)) => a.days_until(b)) - expected_days
  beats.size * 3 >= (gaps.size + strays) * 2
    and drift.abs() <= cadence.slack_days + expected_days / 30
}

fn has_bill_prices(payments: [Purchase], cadence: Cadence) -> Bool {
  amounts = payments.map(it => it.cents)
  if not cadence.can_vary { return has_set_price(amounts) }
  amounts.size >= convincing_payments
    or has_set_price(amounts)
    or neighbors(amounts).all(((a, b)) => are_similar(a, b))
}
