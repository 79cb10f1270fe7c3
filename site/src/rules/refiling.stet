// Follows one merchant's bills when the bank files their later payments under another category.
// Purchases are in order of date.
import time
import ./averages { divide }
import ./bills { find_bills }
import ./breaks { due_after_break, due_after_first_term }
import ./kinds { Cadence, days_of_grace }
import ./rhythm { Bill, are_similar, bill_among, days_from_due, has_set_price, is_on_beat }
import ./seasons { follows_a_meter }
import ./transaction { Purchase, without }

// A category is the merchant's shopping if it had more other purchases than this while a bill ran.
const most_beside_a_bill = 2

// This many payments can establish a bill of any rhythm.
const enough_for_any_bill = 6

// A bill counts under the category that established it.
pub data FiledBill { category: Text, cadence: Cadence, payments: List<Purchase> }

pub fn bills_across(by_category: Map<Text, List<Purchase>>) -> List<FiledBill> {
  var followed = List<FiledBill>(), rest = copy by_category
  loop {
    bills = rest.map((category, purchases) => filed(category, find_bills(purchases))).flatten()
    next = if rest.size > 1 { first_that_goes_on(bills, rest) } else { [] }
    if next.is_empty() { return followed + bills }
    for _, edit purchases in rest { purchases = without(purchases, payments_of(next)) }

    followed.append(next)
  }
}

fn filed(category: Str, bills: [Bill]) -> List<FiledBill> {
  bills.map(bill => FiledBill { category, cadence: bill.cadence, payments: bill.payments })
}

pub fn payments_of(bills: [FiledBill]) -> List<Purchase> { bills.flat_map(it => it.payments) }

// Returns the earliest bill that goes on under another category, with all of its payments.
fn first_that_goes_on(
  bills: [FiledBill],
  by_category: Map<Text, List<Purchase>>,
) -> List<FiledBill> {
  known = broken_up(bills, by_category) + bills
  for it in known.sorted_by(it => (it.payments[0].date, it.category[..])) {
    spells = it.with_later_payments(known, by_category)
    if not spells.is_empty() { return filed(it.category, spells) }
  }

  []
}

// A bill that's filed now here and now there may no longer show in its own category. It did before
// the other was first used.
fn broken_up(bills: [FiledBill], by_category: Map<Text, List<Purchase>>) -> List<FiledBill> {
  first_days = by_category.values().filter_map(it => it.first()?.date).sorted()
  var found = List<FiledBill>()
  for category, purchases in by_category {
    for first_day in reverse first_days {
      before = purchases.filter(it => it.date < first_day)
      if before.size == purchases.size
          or bill_among(before.last_items(enough_for_any_bill)) is none {
        continue
      }

      for bill in filed(category, find_bills(before)) {
        is_known = bills.any(it => it.payments.starts_with(bill.payments))
          or found.any(it => it.payments.starts_with(bill.payments))
        if not is_known { found.push(bill) }
      }
    }
  }

  found
}

// Returns nothing unless the bill goes on under another category. It comes back as several if its
// rhythm changes too.
fn FiledBill.with_later_payments(
  self,
  bills: [FiledBill],
  by_category: Map<Text, List<Purchase>>,
) -> List<Bill> {
  free = @left_by_rivals(bills, by_category.values().flatten())
  offered = free.filter(it => it.date > @last().date or @has_room_for(it))
  own = by_category[@category]
  if without(offered, own).is_empty() { return [] }

  // Shopping is often on the beat by chance, so only a set price can be picked out from it.
  picked = @at_its_price(offered)
  meanwhile = free.filter(it => @was_paid_near(it))
  shopping = by_category.filter(
    (category, purchases) => category != @category
      and count_shared(purchases, meanwhile) > most_beside_a_bill
  )
  found = @search_with(without(offered, without(shopping.values().flatten(), picked)))
  spells = @spells_in(found, own)

  // A category that's new may turn out to be shopping too, unless two in three are timely payments.
  payments = spells.flat_map(it => it.payments)
  joined = without(payments, own)
  drawn_on = by_category.values().filter(it => count_shared(it, joined) > 0).flatten()
  timely = joined.count(
    it => @is_continued_by(it) or payments.any(earlier => is_on_beat(earlier, it, @cadence))
  )
  is_convincing = spells.size > 1 or (timely > 0 and timely * 3 >= count_shared(free, drawn_on) * 2)
  if is_convincing { return spells }
  in_other_rhythms = found.filter(it => it.cadence != @cadence).flat_map(it => it.payments)
  @spells_in(@search_with(without(picked, in_other_rhythms)), own)
}

// The purchases that repeat the bill's set price, or each other after a small change to it.
fn FiledBill.at_its_price(self, purchases: [Purchase]) -> List<Purchase> {
  if not has_set_price(@payments.map(it => it.cents)) { return [] }
  price = @last().cents
  alike = purchases.filter(it => are_similar(it.cents, price))
  alike.filter(it => it.cents == price or @is_repeated(it, alike))
}

// The other purchases, but for those that belong to the bills that run beside this one.
fn FiledBill.left_by_rivals(self, bills: [FiledBill], purchases: [Purchase]) -> List<Purchase> {
  // What looks like such a bill may be no more than this one's later payments, or another's.
  beside = bills.filter(it => @runs_beside(it))
  rivals =
    beside.filter(it => not @leads_into(it) and not beside.any(other => other.leads_into(it)))
  free = without(purchases, @payments + payments_of(rivals))
  going_on = rivals.filter(rival => free.any(it => rival.is_continued_by(it, free)))
  free.filter(it => not going_on.any(rival => rival.has_first_call(it, self)))
}

// What the usual search finds if these purchases are put with the bill's.
fn FiledBill.search_with(self, offered: [Purchase]) -> List<Bill> {
  find_bills((@payments + offered).sorted_by(it => (it.date, it.cents)))
}

// What has become of the bill, if it has kept all of its payments and goes on with some that aren't
// from its `own` category.
fn FiledBill.spells_in(self, found: [Bill], own: [Purchase]) -> List<Bill> {
  spells = found.filter(it => count_shared(it.payments, @payments) > 0)
  payments = spells.flat_map(it => it.payments)
  joined = without(payments, own)
  goes_on = joined.any(it => spells.size > 1 or @is_continued_by(it, joined))
  if goes_on and without(@payments, payments).is_empty() { spells } else { [] }
}

// Whether the purchase comes when a payment is due, before the bill has stopped. A set price may
// move by up to a third, or by more if one of the `others` repeats it a beat away.
fn FiledBill.is_continued_by(self, purchase: Purchase, others: [Purchase] = []) -> Bool {
  if not @has_room_for(purchase) { return false }
  paid = @paid_before(purchase)
  (last, dates) = (paid[paid.size - 1], paid.map(it => it.date))
  is_due = match due_after_break(dates, @cadence) else due_after_first_term(dates) {
    some(due) if time.days_between(due, purchase.date).abs() <= Cadence.yearly.slack_days => true
    else => @days_off_beat(purchase) <= @cadence.slack_days
      and last.days_until(purchase) <= @cadence.period_days() + days_of_grace
  }

  is_due
    and (are_similar(last.cents, purchase.cents)
      or (@cadence.can_vary and follows_a_meter(paid.map(it => it.cents)))
      or @is_repeated(purchase, others))
}

fn FiledBill.is_repeated(self, purchase: Purchase, others: [Purchase]) -> Bool {
  others.any(
    it => it.cents == purchase.cents
      and (is_on_beat(purchase, it, @cadence) or is_on_beat(it, purchase, @cadence))
  )
}

// Whether the bill was established by then, and has no payment of its own at about that time.
fn FiledBill.has_room_for(self, purchase: Purchase) -> Bool {
  @paid_before(purchase).size >= @cadence.least_payments and not @was_paid_near(purchase)
}

fn FiledBill.was_paid_near(self, purchase: Purchase) -> Bool {
  next = @paid_before(purchase).size
  @payments[max(next - 1, 0)..].first_items(2)
    .any(it => it.days_until(purchase).abs() * 2 <= @cadence.period_days())
}

// One payment may be near by chance, where one bill ends and the other begins.
fn FiledBill.runs_beside(self, other: FiledBill) -> Bool {
  other.payments[0].date <= @last().date
    and @payments[0].date <= other.last().date
    and other.payments.count(it => @was_paid_near(it)) > 1
    and count_shared(@payments, other.payments) == 0
}

fn FiledBill.leads_into(self, other: FiledBill) -> Bool {
  @category != other.category and @is_continued_by(other.payments[0])
}

// Of two bills that both lack a payment, it goes to the one whose price it repeats, or else to the
// one whose day it's nearer.
fn FiledBill.has_first_call(self, purchase: Purchase, other: FiledBill) -> Bool {
  @has_room_for(purchase)
    and other.has_room_for(purchase)
    and @misfit(purchase) < other.misfit(purchase)
}

fn FiledBill.misfit(self, purchase: Purchase) -> (Bool, Int) {
  (@paid_before(purchase).last()?.cents != purchase.cents, @days_off_beat(purchase))
}

// How far the purchase is from a whole number of periods after either of the two payments before
// it, since the last may have been late.
fn FiledBill.days_off_beat(self, purchase: Purchase) -> Int {
  offsets = @paid_before(purchase).last_items(2).map(paid => {
    periods = divide(paid.days_until(purchase) * @cadence.times_a_year, 365)
    days_from_due(paid, purchase, @cadence, periods: periods)
  })

  offsets.min() else panic("the bill was established by then")
}

fn FiledBill.last(self) -> Purchase { @payments[@payments.size - 1] }

fn FiledBill.paid_before(self, purchase: Purchase) -> [Purchase] {
  @payments[..@payments.partition_point(it => it.date < purchase.date)]
}

fn count_shared(purchases: [Purchase], others: [Purchase]) -> Int {
  purchases.size - without(purchases, others).size
}
