// Finds all of one merchant's bills, which may be mixed with each other and with its shopping.
import ./changes { spells_among }
import ./kinds { Cadence }
import ./rhythm { Bill, are_similar, bill_among, is_on_beat, neighbors, prices_agree_if_few }
import ./transaction { Purchase, without }

const least_repeats_in_a_crowd = 3
const convincing_repeats = 8
const most_renewals = 3

// `purchases` are in order of date.
pub fn find_bills(purchases: [Purchase]) -> List<Bill> {
  claim every bill in result { prices_agree_if_few(bill.payments) }

  var bills = List<Bill>(), rest = purchases.list()
  loop {
    found = next_bills(rest)
    if found.is_empty() { return bills }
    rest = without(rest, found.flat_map(it => it.payments))
    bills.append(found)
  }
}

fn next_bills(purchases: [Purchase]) -> List<Bill> {
  claim every bill in result { prices_agree_if_few(bill.payments) }

  whole = spells_among(purchases)
  threads = price_threads(purchases)
  payments = whole.flat_map(it => it.payments)
  if not whole.is_empty() {
    apart = rare_bills_by_price(threads, purchases)
    if pass_for(apart, whole) { return apart }
    if not threads.any(it => take_part_of(payments, it)) { return whole }
  }

  // Each half of a six-monthly bill looks like a renewal.
  renewals = yearly_renewals(purchases)
  if not renewals.is_empty() {
    apart = rare_bills_by_price(threads, purchases)
    return if account_for(apart, renewals) { apart } else { renewals }
  }

  for thread in threads {
    if could_be_chance(thread, purchases.size, threads.size - 1) { continue }
    var spells = spells_among(thread)
    if spells.pop() is some(latest) { return spells + [with_loose_ends(latest, purchases)] }
  }

  whole
}

// The bills that are rarer than monthly, repeat their own prices and are never paid early.
fn rare_bills_by_price(threads: [List<Purchase>], purchases: [Purchase]) -> List<Bill> {
  claim every bill in result { prices_agree_if_few(bill.payments) }

  var bills = List<Bill>()
  for thread in threads {
    bill = bill_among(thread) else continue
    least_gap = bill.cadence.period_days() - bill.cadence.slack_days
    if bill.cadence.kind != :yearly
        or neighbors(thread).any(((a, b)) => a.days_until(b) < least_gap) {
      continue
    }

    bills.push(with_loose_ends(bill, without(purchases, bills.flat_map(it => it.payments))))
  }

  bills
}

// Whether these bills, between them, only seem to be the one that has the `spells`.
fn pass_for(bills: [Bill], spells: [Bill]) -> Bool {
  beats = spells.map(it => it.cadence.times_a_year).max() else return false

  // A bill whose prices come back with the seasons would fall into one for each season.
  fills_every_beat = bills.size > 2
    and neighbors(spells.flat_map(it => it.payments))
      .all(((a, b)) => a.days_until(b) * 2 < 365 / beats * 3)
  if fills_every_beat and bills.any(it => it.cadence != :quarterly) { return false }
  bills.count(it => it.cadence == :yearly) <= most_renewals
    and bills.all(it => it.cadence.times_a_year < beats)
    and account_for(bills, spells)
}

fn account_for(bills: [Bill], others: [Bill]) -> Bool {
  without(others.flat_map(it => it.payments), bills.flat_map(it => it.payments)).is_empty()
}

// A yearly bill may never repeat its price, so it's followed by its date. Any two purchases can be
// a year apart, so this takes only a few bills that make up three quarters of a merchant's
// purchases.
fn yearly_renewals(purchases: [Purchase]) -> List<Bill> {
  claim every bill in result { prices_agree_if_few(bill.payments) }

  var threads = List<List<Purchase>>()
  for purchase in purchases {
    match threads.find_where(thread => is_renewed_by(thread, purchase)) {
      some(at) => threads[at].push(purchase)
      none => threads.push([purchase])
    }
  }

  bills = threads.filter_map(it => bill_among(it))
  is_convincing =
    bills.size <= most_renewals and bills.sum(it => it.payments.size) * 4 >= purchases.size * 3
  if is_convincing { bills } else { [] }
}

fn is_renewed_by(thread: [Purchase], next: Purchase) -> Bool {
  thread.last() is some(last)
    and is_on_beat(last, next, :yearly)
    and are_similar(last.cents, next.cents)
}

// Following the beat can lead from one bill into another, and leave just a part of that one.
fn take_part_of(payments: [Purchase], thread: [Purchase]) -> Bool {
  other = bill_among(thread) else return false
  0 < without(other.payments, payments).size < other.payments.size
}

// In a crowd of purchases some prices recur by chance. The more of them do, the more often one has
// to before it means anything.
fn could_be_chance(thread: [Purchase], purchase_count: Int, other_threads: Int) -> Bool {
  is_in_a_crowd = thread.size * 4 < purchase_count
  repeats = thread.size - Set.of(thread.map(it => it.cents)).size
  is_in_a_crowd and repeats < min(least_repeats_in_a_crowd + other_threads, convincing_repeats)
}

// Groups the purchases whose price recurs. A price carries on the thread of a similar one that has
// stopped, since that's how a price rise looks.
fn price_threads(purchases: [Purchase]) -> List<List<Purchase>> {
  var threads = List<List<Purchase>>()
  for _, same_price in purchases.group_by(it => it.cents) {
    if same_price.size < 2 { continue }
    match threads.find_where(thread => carries_on(thread, same_price[0])) {
      some(at) => threads[at].extend(same_price)
      none => threads.push(same_price)
    }
  }

  threads
}

fn carries_on(thread: [Purchase], next: Purchase) -> Bool {
  thread.last() is some(last) and last.date < next.date and are_similar(last.cents, next.cents)
}

// A price that was paid only once is in no thread, so look for one on the beat at each end.
fn with_loose_ends(take bill: Bill, purchases: [Purchase]) -> Bill {
  claim if prices_agree_if_few(old bill.payments) { prices_agree_if_few(result.payments) }

  (first, last) = (bill.payments[0], bill.payments[bill.payments.size - 1])

  // A twice-monthly payment is due a month from the next but one.
  (skip, beat) = if bill.cadence == :twice_monthly {
    (1, Cadence.monthly)
  } else {
    (0, bill.cadence)
  }

  (early, late) = (bill.payments[skip], bill.payments[bill.payments.size - 1 - skip])
  loose = purchases.group_by(it => it.cents).values().filter(it => it.size == 1).flatten()
  before = loose.filter(it => it.date < first.date and is_on_beat(it, early, beat))
  after = loose.filter(it => it.date > last.date and is_on_beat(late, it, beat))
  if closest_in_price(before, first.cents) is some(payment) { bill.payments.insert(0, payment) }
  if closest_in_price(after, last.cents) is some(payment) { bill.payments.push(payment) }
  bill
}

fn closest_in_price(purchases: [Purchase], cents: Int) -> Purchase? {
  claim if result is some(found) {
    3 * found.cents <= 4 * cents and 3 * cents <= 4 * found.cents
  }

  closest = try purchases.min_by(it => (it.cents - cents).abs())
  if are_similar(closest.cents, cents) { closest } else { none }
}
