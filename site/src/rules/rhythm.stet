// Decides whether some purchases keep a bill's rhythm. They're always in order of date.
import time
import ./averages { median }
import ./kinds { Cadence }
import ./seasons { could_be_seasonal, follows_a_meter, has_seasons, is_far_from, leap }
import ./transaction { Purchase }
import ./twice_monthly { follow_two_days, keeps_to_the_calendar }

// With fewer payments than this, a rhythm could be chance, so the prices have to agree too.
const convincing_payments = 5

pub data Bill { cadence: Cadence, payments: List<Purchase> }

fn Bill.amounts(self) -> List<Int> { @payments.map(it => it.cents) }

// With under five payments, most prices repeat the one before, or none is over a third higher than
// one beside it.
pub spec fn prices_agree_if_few(payments: [Purchase]) -> Bool {
  if payments.size >= 5 { return true }
  repeats =
    Int(repeats_at(1, payments)) + Int(repeats_at(2, payments)) + Int(repeats_at(3, payments))
  2 * repeats > payments.size - 1 or every at in 1..payments.size {
    3 * payments[at].cents <= 4 * payments[at - 1].cents
      and 3 * payments[at - 1].cents <= 4 * payments[at].cents
  }
}

spec fn repeats_at(at: Int, payments: [Purchase]) -> Bool {
  0 < at < payments.size and payments[at].cents == payments[at - 1].cents
}

// Returns the bill that accounts for at least three quarters of these purchases, if there is one.
pub fn bill_among(purchases: [Purchase]) -> Bill? {
  claim if result is some(bill) { bill.payments.size >= bill.cadence.least_payments }
  claim if result is some(bill) { prices_agree_if_few(bill.payments) }

  if purchases.is_empty() { return none }
  middle = median(purchases.map(it => it.cents))
  for cadence in Cadence.all {
    bill = bill_at(cadence, purchases, middle) else continue

    // The 1st and the 15th can pass for every two weeks.
    if cadence == :fortnightly and keeps_to_the_calendar(bill.payments) {
      return twice_monthly_bill(purchases, middle) else bill
    }

    return bill
  }

  none
}

// Only a bill that has seasons may take in purchases that are far from the middle price.
fn bill_at(cadence: Cadence, purchases: [Purchase], middle: Int) -> Bill? {
  if cadence == :twice_monthly { return twice_monthly_bill(purchases, middle) }
  near = purchases.filter(it => not is_far_from(it.cents, middle))
  if cadence.can_vary and near.size < purchases.size {
    candidates = purchases.filter(
      it => not is_far_from(it.cents, middle) or could_be_seasonal(it, purchases, cadence)
    )
    bill = Bill { cadence, payments: follow_beat(candidates, cadence, middle) }
    if bill.explains(purchases, middle) and has_seasons(bill.amounts(), cadence) { return bill }
  }

  bill = Bill { cadence, payments: without_stray_ends(follow_beat(near, cadence, middle), cadence) }
  if bill.explains(purchases, middle) { bill } else { none }
}

fn twice_monthly_bill(purchases: [Purchase], middle: Int) -> Bill? {
  near = purchases.filter(it => not is_far_from(it.cents, middle))
  bill = Bill { cadence: :twice_monthly, payments: try follow_two_days(near, middle) }
  if bill.is_enough_of(purchases) and has_set_price(bill.amounts()) { bill } else { none }
}

fn Bill.is_enough_of(self, purchases: [Purchase]) -> Bool {
  @payments.size >= @cadence.least_payments and @payments.size * 4 >= purchases.size * 3
}

fn Bill.explains(self, purchases: [Purchase], middle: Int) -> Bool {
  claim if result {
    @payments.size >= @cadence.least_payments and prices_agree_if_few(@payments)
  }

  strays = purchases.count(it => not is_far_from(it.cents, middle))
    - @payments.count(it => not is_far_from(it.cents, middle))
  @is_enough_of(purchases)
    and keeps_time(@payments, strays, @cadence)
    and has_bill_prices(@amounts(), @cadence)
}

// A bill that comes monthly or less often is due by the calendar, whatever the months' lengths.
pub fn days_from_due(
  earlier: Purchase,
  later: Purchase,
  cadence: Cadence,
  periods: Int = 1,
) -> Int {
  if cadence.times_a_year <= 12
      and earlier.date.plus_months(periods * 12 / cadence.times_a_year) is some(due) {
    return time.days_between(due, later.date).abs()
  }

  (earlier.days_until(later) - periods * cadence.period_days()).abs()
}

pub fn is_on_beat(earlier: Purchase, later: Purchase, cadence: Cadence) -> Bool {
  cadence.fits(earlier.days_until(later))
}

// One price could be a rise from the other if it's at most a third higher.
pub fn are_similar(a: Int, b: Int) -> Bool { max(a, b) * 3 <= min(a, b) * 4 }

// Whether most of the amounts after the first repeat the one before.
pub fn has_set_price(amounts: [Int]) -> Bool {
  steps = neighbors(amounts)
  steps.count(((a, b)) => a == b) * 2 > steps.size
}

pub fn neighbors<T: Copy + Owned>(items: [T]) -> List<(T, T)> {
  List.filled_by(max(items.size - 1, 0), at => (items[at], items[at + 1]))
}

// Picks one purchase for each period, which leaves out strays such as a fee or a double charge.
fn follow_beat(purchases: [Purchase], cadence: Cadence, middle: Int) -> List<Purchase> {
  var payments = List<Purchase>(), next = first_payment(purchases, cadence, middle)
  while next is some(at) {
    payments.push(purchases[at])
    next =
      next_payment(payments, purchases[at + 1..], cadence, middle).map(skipped => at + 1 + skipped)
  }

  payments
}

// Nothing vouches for a purchase at either end of a set price but its date or its price.
fn without_stray_ends(take payments: List<Purchase>, cadence: Cadence) -> List<Purchase> {
  if payments.is_empty() or follows_a_meter(payments.map(it => it.cents)) { return payments }
  while payments is [first, second, ..] and not could_follow(first, second, cadence) {
    _ = payments.remove(0)
  }

  while payments is [.., before, last] and not could_follow(before, last, cadence) {
    _ = payments.pop()
  }

  payments
}

fn could_follow(earlier: Purchase, later: Purchase, cadence: Cadence) -> Bool {
  is_on_beat(earlier, later, cadence) or are_similar(earlier.cents, later.cents)
}

// A purchase that's out of step with what closely follows it, as a joining fee is, can't be first.
fn first_payment(purchases: [Purchase], cadence: Cadence, middle: Int) -> Int? {
  for at, purchase in purchases {
    soon = within_a_period(purchase, purchases[at + 1..], cadence)
    if soon.is_empty() or soon.any(it => is_on_beat(purchase, it, cadence)) {
      return at + best_start(purchases[at..], cadence, middle)
    }
  }

  none
}

fn next_payment(paid: [Purchase], later: [Purchase], cadence: Cadence, middle: Int) -> Int? {
  last = try paid.last()
  if best_beside(last, within_a_period(last, later, cadence), cadence, middle) is some(at) {
    return at
  }

  // The bill has paused, or was paid early or late. A late payment may be close to the next one.
  period = cadence.period_days()
  before_last = paid.get(paid.size - 2) else last
  was_late =
    period + cadence.slack_days < before_last.days_until(last) < 2 * period - cadence.slack_days
  at = try later.find_where(it => was_late or last.days_until(it) * 2 > period)

  // A far price isn't taken for an early payment until the bill is seen to go on after it.
  ends_early = later.all(it => last.days_until(it) < period)
  if ends_early and is_far_from(later[at].cents, middle) { return none }
  at + best_start(later[at..], cadence, middle)
}

// The first purchase starts a run of payments, unless another leads better to the run's second.
fn best_start(purchases: [Purchase], cadence: Cadence, middle: Int) -> Int {
  soon = within_a_period(purchases[0], purchases, cadence)
  second = best_beside(purchases[0], soon, cadence, middle) else return 0
  best_beside(soon[second], soon[..second], cadence, middle) else panic("the first is on its beat")
}

// Of the purchases that are a period before or after this payment, finds the one that fits it best.
fn best_beside(payment: Purchase, purchases: [Purchase], cadence: Cadence, middle: Int) -> Int? {
  misfits = purchases.map(it => {
    (earlier, later) = if it.date < payment.date { (it, payment) } else { (payment, it) }
    (
      not is_on_beat(earlier, later, cadence),
      it.cents != payment.cents,
      leap(it.cents, payment.cents, middle),
      days_from_due(earlier, later, cadence),
      (it.cents - payment.cents).abs(),
    )
  })

  best = try misfits.find_min_by(it => it)
  is_off_beat = misfits[best].0
  if is_off_beat { none } else { best }
}

fn within_a_period(last: Purchase, later: [Purchase], cadence: Cadence) -> [Purchase] {
  reach = cadence.period_days() + cadence.slack_days
  later[..later.partition_point(it => last.days_until(it) <= reach)]
}

// Two gaps in three have to be on the beat, and each stray counts as a gap that isn't. A bill's
// early and late days also cancel out, so a haircut every five weeks isn't monthly, although each
// of its gaps could pass for a month.
fn keeps_time(payments: [Purchase], strays: Int, cadence: Cadence) -> Bool {
  gaps = neighbors(payments)
  beats = gaps.filter(((a, b)) => is_on_beat(a, b, cadence))
  expected_days = beats.size * 365 / cadence.times_a_year
  drift = beats.sum(((a, b)) => a.days_until(b)) - expected_days
  beats.size * 3 >= (gaps.size + strays) * 2
    and drift.abs() <= cadence.slack_days + expected_days / 30
}

fn has_bill_prices(amounts: [Int], cadence: Cadence) -> Bool {
  if not cadence.can_vary { return has_set_price(amounts) }
  amounts.size >= convincing_payments
    or has_set_price(amounts)
    or neighbors(amounts).all(((a, b)) => are_similar(a, b))
}
