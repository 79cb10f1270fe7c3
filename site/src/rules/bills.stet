// Finds all of one merchant's bills, which may be mixed with each other and with its shopping.
import ./changes { spells_among }
import ./kinds { Cadence }
import ./rhythm { Bill, are_similar, bill_among, is_on_beat, neighbors, prices_agree_if_few }
import ./transaction { Purchase, without }

const least_repeats_in_a_crowd = 3
const convincing_repeats = 8
const most_renewals = 3

// Four yearly bills on one rhythm look just like the four seasons of a single bill.
const most_yearly_behind_one_bill = 3

// `purchases` are in order of date.
pub fn find_bills(purchases: [Purchase]) -> List<Bill> {
  claim every bill in result { prices_agree_if_few(bill.payments) }

  var bills = List<Bill>(), rest = purchases.list()
  loop {
    found = next_bills(rest)
    if found.is_empty() { return bills }
    rest = without(rest, payments_in(found))
    bills.append(found)
  }
}

// Each search has less to go on than the one before, and so gets only what that one can't explain.
fn next_bills(purchases: [Purchase]) -> List<Bill> {
  claim every bill in result { prices_agree_if_few(bill.payments) }

  // One rhythm through most of the purchases is the best evidence, and the only kind that a metered
  // bill has. It's in doubt if it takes just a part of a bill that repeats its own price.
  spells = spells_among(purchases)
  threads = price_threads(purchases)
  payments = payments_in(spells)
  is_one_bill = not spells.is_empty() and not threads.any(it => take_part_of(payments, it))

  // Yearly bills come before prices, since a renewal may never repeat its price.
  renewals = if is_one_bill { List<Bill>() } else { yearly_renewals(purchases) }

  // Both of those go by dates, which rarer bills can mimic.
  if rare_bills_behind(spells, renewals, threads, purchases) is some(bills) { return bills }
  if is_one_bill { return spells }
  if not renewals.is_empty() { return renewals }

  // A price that recurs picks a bill out of a crowd. If none does, a doubtful rhythm will do.
  bill_at_one_price(threads, purchases) else spells
}

fn payments_in(bills: [Bill]) -> List<Purchase> { bills.flat_map(it => it.payments) }

// Two policies three months apart look like one quarterly bill, and each half of a six-monthly bill
// looks like a renewal. Returns the real bills, if that's all that the `spells` or the `renewals`
// are.
fn rare_bills_behind(
  spells: [Bill],
  renewals: [Bill],
  threads: [List<Purchase>],
  purchases: [Purchase],
) -> List<Bill>? {
  claim if result is some(bills) {
    every bill in bills { prices_agree_if_few(bill.payments) }
  }

  if spells.is_empty() and renewals.is_empty() { return none }
  rare = rare_bills_by_price(threads, purchases)
  are_real = mimic_one_bill(rare, spells)
    or (not renewals.is_empty() and have_every_payment_of(rare, renewals))
  if are_real { rare } else { none }
}

// Returns the spells of the first thread that's a bill.
fn bill_at_one_price(threads: [List<Purchase>], purchases: [Purchase]) -> List<Bill>? {
  claim if result is some(bills) {
    every bill in bills { prices_agree_if_few(bill.payments) }
  }

  for thread in threads {
    if could_be_chance(thread, purchases.size, threads.size - 1) { continue }
    var spells = spells_among(thread)
    if spells.pop() is some(latest) { return spells + [with_loose_ends(latest, purchases)] }
  }

  none
}

// The bills that are rarer than monthly, repeat their own prices and are never paid early.
fn rare_bills_by_price(threads: [List<Purchase>], purchases: [Purchase]) -> List<Bill> {
  claim every bill in result { prices_agree_if_few(bill.payments) }

  var bills = List<Bill>()
  for thread in threads {
    bill = bill_among(thread) else continue
    least_gap = bill.cadence.period_days() - bill.cadence.slack_days
    if bill.cadence.kind != :yearly
        or neighbors(thread).any(((a, b)) => a.days_until(b) < least_gap) {
      continue
    }

    bills.push(with_loose_ends(bill, without(purchases, payments_in(bills))))
  }

  bills
}

// Whether these bills, between them, only seem to be the one that has the `spells`.
fn mimic_one_bill(bills: [Bill], spells: [Bill]) -> Bool {
  fastest = spells.map(it => it.cadence).max_by(it => it.times_a_year) else return false

  // A bill whose prices come back with the seasons would fall into one for each season.
  could_be_seasons = bills.size > 2 and fills_every_beat(payments_in(spells), fastest)
  if could_be_seasons and bills.any(it => it.cadence != :quarterly) { return false }
  bills.count(it => it.cadence == :yearly) <= most_yearly_behind_one_bill
    and bills.all(it => it.cadence.times_a_year < fastest.times_a_year)
    and have_every_payment_of(bills, spells)
}

// An empty beat leaves a gap of two periods, so a gap has none if it's nearer to one period, which
// is under one and a half.
fn fills_every_beat(payments: [Purchase], cadence: Cadence) -> Bool {
  neighbors(payments).all(((a, b)) => a.days_until(b) * 2 < cadence.period_days() * 3)
}

fn have_every_payment_of(bills: [Bill], others: [Bill]) -> Bool {
  without(payments_in(others), payments_in(bills)).is_empty()
}

// A yearly bill may never repeat its price, so it's followed by its date. Any two purchases can be
// a year apart, so this takes only a few bills that make up three quarters of a merchant's
// purchases.
fn yearly_renewals(purchases: [Purchase]) -> List<Bill> {
  claim every bill in result { prices_agree_if_few(bill.payments) }

  var threads = List<List<Purchase>>()
  for purchase in purchases {
    match threads.find_where(thread => is_renewed_by(thread, purchase)) {
      some(at) => threads[at].push(purchase)
      none => threads.push([purchase])
    }
  }

  bills = threads.filter_map(it => bill_among(it))
  is_convincing =
    bills.size <= most_renewals and bills.sum(it => it.payments.size) * 4 >= purchases.size * 3
  if is_convincing { bills } else { [] }
}

fn is_renewed_by(thread: [Purchase], next: Purchase) -> Bool {
  thread.last() is some(last)
    and is_on_beat(last, next, :yearly)
    and are_similar(last.cents, next.cents)
}

// Following the beat can lead from one bill into another, and leave just a part of that one.
fn take_part_of(payments: [Purchase], thread: [Purchase]) -> Bool {
  other = bill_among(thread) else return false
  0 < without(other.payments, payments).size < other.payments.size
}

// In a crowd of purchases some prices recur by chance. The more of them do, the more often one has
// to before it means anything.
fn could_be_chance(thread: [Purchase], purchase_count: Int, other_threads: Int) -> Bool {
  is_in_a_crowd = thread.size * 4 < purchase_count
  repeats = thread.size - Set.of(thread.map(it => it.cents)).size
  is_in_a_crowd and repeats < min(least_repeats_in_a_crowd + other_threads, convincing_repeats)
}

// Groups the purchases whose price recurs. A price carries on the thread of a similar one that has
// stopped, since that's how a price rise looks.
fn price_threads(purchases: [Purchase]) -> List<List<Purchase>> {
  var threads = List<List<Purchase>>()
  for _, same_price in purchases.group_by(it => it.cents) {
    if same_price.size < 2 { continue }
    match threads.find_where(thread => carries_on(thread, same_price[0])) {
      some(at) => threads[at].extend(same_price)
      none => threads.push(same_price)
    }
  }

  threads
}

fn carries_on(thread: [Purchase], next: Purchase) -> Bool {
  thread.last() is some(last) and last.date < next.date and are_similar(last.cents, next.cents)
}

// A price that was paid only once is in no thread, so look for one on the beat at each end.
fn with_loose_ends(take bill: Bill, purchases: [Purchase]) -> Bill {
  claim if prices_agree_if_few(old bill.payments) { prices_agree_if_few(result.payments) }

  (first, last) = (bill.payments[0], bill.payments[bill.payments.size - 1])

  // A twice-monthly payment is due a month from the next but one.
  (skip, beat) = if bill.cadence == :twice_monthly {
    (1, Cadence.monthly)
  } else {
    (0, bill.cadence)
  }

  (early, late) = (bill.payments[skip], bill.payments[bill.payments.size - 1 - skip])
  loose = purchases.group_by(it => it.cents).values().filter(it => it.size == 1).flatten()
  before = loose.filter(it => it.date < first.date and is_on_beat(it, early, beat))
  after = loose.filter(it => it.date > last.date and is_on_beat(late, it, beat))
  if closest_in_price(before, first.cents) is some(payment) { bill.payments.insert(0, payment) }
  if closest_in_price(after, last.cents) is some(payment) { bill.payments.push(payment) }
  bill
}

fn closest_in_price(purchases: [Purchase], cents: Int) -> Purchase? {
  claim if result is some(found) {
    3 * found.cents <= 4 * cents and 3 * cents <= 4 * found.cents
  }

  closest = try purchases.min_by(it => (it.cents - cents).abs())
  if are_similar(closest.cents, cents) { closest } else { none }
}
