// Finds a bill that's due on two days of each month. Its gaps are uneven, so it's followed by the
// calendar, and not from one payment to the next. Purchases are in order of date.
import time
import ./kinds { Cadence }
import ./rhythm { days_from_due, is_on_beat }
import ./transaction { Purchase, without }

// The payments for one day of the month, by the dates that they were due.
type DueDay { day: Int, paid: Map<time.Date, Purchase> }

// Returns the payments, if they keep to two days of the month.
pub fn follow_two_days(purchases: [Purchase], middle: Int) -> List<Purchase>? {
  first = try DueDay.best(purchases, middle)
  second = try DueDay.best(without(purchases, first.paid.values()), middle)
  on_time = first.paid.values() + second.paid.values()
  prices = Set.of(on_time.map(it => it.cents))
  others = without(purchases, on_time).filter(it => prices.has(it.cents))
  if others.size * 4 > on_time.size { return none }

  // Irregular visits can all be within the slack, but a bill averages under two days from its own.
  // Two payments don't count, since the days were taken from them.
  if (first.total_days_off() + second.total_days_off()) * 3 > (on_time.size - 2) * 5 { return none }

  // One that's very early or late belongs too, if a due date was missed while the bill ran.
  (start, end) = (try on_time.map(it => it.date).min(), purchases[purchases.size - 1].date)
  var payments = on_time
  for due_day in [first, second] {
    reach = Cadence.twice_monthly.period_days()
    for due, payment in DueDay.of(due_day.day, without(others, payments), middle, reach).paid {
      if start <= due <= end and not due_day.paid.has(due) { payments.push(payment) }
    }
  }

  payments.sort_by(it => (it.date, it.cents))
  if a_month_apart(payments).size * 3 >= (payments.size - 2) * 2 { payments } else { none }
}

// Whether every other payment is nearer to a calendar month apart than to 28 days.
pub fn keeps_to_the_calendar(payments: [Purchase]) -> Bool {
  a_month_apart(payments).sum(((a, b)) => lean_to_calendar(a, b)) > 0
}

// If the payments keep to the calendar up to some point and then don't, or the other way around,
// returns the position where they turn.
pub fn turn_of_calendar(payments: [Purchase]) -> Int? {
  var leans = List.filled(1, 0)
  for at in 2..payments.size {
    (a, b) = (payments[at - 2], payments[at])
    leans.push(
      leans[at - 2] + (if is_on_beat(a, b, :monthly) { lean_to_calendar(a, b) } else { 0 })
    )
  }

  total = leans[leans.size - 1]

  // February's payments fit both, and a tie is every two weeks.
  turn = try List.filled_by(leans.size, at => at).max_by(at => {
    shift = total - 2 * leans[at]
    (shift.abs(), if shift > 0 { at } else { -at })
  })

  if leans[turn] * (total - leans[turn]) < 0 { turn } else { none }
}

// How many days nearer the gap is to a calendar month than to 28 days.
fn lean_to_calendar(earlier: Purchase, later: Purchase) -> Int {
  (earlier.days_until(later) - 28).abs() - days_from_due(earlier, later, :monthly)
}

// Pairs each payment with the one after next, if that came about a month later.
fn a_month_apart(payments: [Purchase]) -> List<(Purchase, Purchase)> {
  List
    .filled_by(max(payments.size - 2, 0), at => (payments[at], payments[at + 2]))
    .filter(((a, b)) => is_on_beat(a, b, :monthly))
}

// Each month in which a day is met counts for it, and counts for more the more closely it's met.
fn DueDay.best(purchases: [Purchase], middle: Int) -> DueDay? {
  slack = Cadence.twice_monthly.slack_days
  Set.of(purchases.map(it => it.date.day))
    .keys()
    .map(day => DueDay.of(day, purchases, middle, slack))
    .max_by(it => it.paid.size * (slack + 1) - it.total_days_off())
}

fn DueDay.total_days_off(self) -> Int { @paid.map((due, payment) => days_off(payment, due)).sum() }

// Each due date takes one purchase within `reach` days, and prefers the usual price to a fee.
fn DueDay.of(day: Int, purchases: [Purchase], middle: Int, reach: Int) -> DueDay {
  var paid = Map<time.Date, Purchase>()
  for due, around in purchases.group_by(it => nearest_due_date(it, day)) {
    near = around.filter(it => days_off(it, due) <= reach)
    paid[due] = near.min_by(it => ((it.cents - middle).abs(), days_off(it, due))) else continue
  }

  DueDay { day, paid }
}

fn nearest_due_date(purchase: Purchase, day: Int) -> time.Date {
  days_after = purchase.date.day - day
  months = if days_after > 15 { 1 } else if days_after < -15 { -1 } else { 0 }

  // The calendar's first and last months have no neighbor.
  (purchase.date.plus_months(months) else purchase.date).with_day(day)
}

fn days_off(purchase: Purchase, due: time.Date) -> Int {
  time.days_between(due, purchase.date).abs()
}
