// A stream is everything that one source has charged, and what that comes to in an ordinary month.
import time
import ./averages { divide }
import ./breaks { due_after_break }
import ./kinds { days_of_grace }
import ./ledger { Entry, Source }
import ./period { Period, whole_month }
import ./pricing { Pricing }
import ./rhythm { are_similar }

const days_away_until_stopped = 90

pub data Stream {
  source: Source,
  entries: List<Entry>,  // In order of date.
  period: Period,        // The days that it's judged by, which end early if its account does.
  has_stopped: Bool = false,
  was_replaced: Bool = false,     // A bill has also stopped once another rhythm has taken over.
  due_back: time.Date? = none,    // Only a bill that's on its yearly break has this.
  monthly_share: Int = 0,         // What it costs each month for as long as it runs.
  pricing: Pricing = Pricing {},  // Only a bill has prices.
}

pub fn Stream.of(source: Source, entries: [Entry], period: Period) -> Stream {
  claim result.source == source
    and result.period == period
    and is_permutation(result.entries, entries)
  claim result.entries.sum(Entry.cents) == entries.sum(Entry.cents)
  claim result.counts_a_level_year() and result.counts_a_twelfth()
  claim result.counts_while_it_runs(period) and not result.was_replaced

  var stream = Stream { source, entries: entries.sorted_by(it => it.date()), period }
  match source.pattern {
    :bill(cadence, _) => {
      payments = stream.purchases()
      stream.pricing = Pricing.of(payments, cadence)

      // A year of equal months outweighs the cadence. The last month may not be over yet.
      stream.monthly_share = level_cost(payments)
        else level_cost(payments, back: 1)
        else stream.pricing.spread(stream.pricing.usual)
      stream.due_back = due_after_break(payments.map(Entry.date), cadence)
      stream.has_stopped = stream.idle_days(period) > cadence.period_days() + days_of_grace
        and not (stream.due_back is some(due)
          and time.days_between(due, period.last) <= days_of_grace)
    }
    :habit => {
      stream.monthly_share = monthly_average(entries, stream.entries[0].month(), period)
      stream.has_stopped = stream.idle_days(period) > days_away_until_stopped
    }
    :category_habit =>
      stream.monthly_share = monthly_average(entries, period.first.year_month(), period)
    :one_time | :card_payment(_) => {}
  }

  stream
}

// Stops a bill if one of the others has taken its place.
pub fn Stream.among(take self, others: [Stream]) -> Stream {
  proved require not @was_replaced
  claim result.source == old @source
    and result.period == old @period
    and result.entries == old @entries
  claim result.monthly_share == old @monthly_share and result.due_back == old @due_back
  claim result.has_stopped == (old @has_stopped or result.was_replaced)
  claim if result.was_replaced {
    any other in others { other.could_replace(result) }
  }

  if @source.pattern is :bill(_, _) and others.any(it => it.replaces(self)) {
    (@was_replaced, @has_stopped) = (true, true)
  }

  self
}

// Only a bill can be replaced, by one from its merchant that has another rhythm and began after its
// last payment. A purchase that's a yearly bill by itself replaces nothing, and is never replaced.
pub spec fn Stream.could_replace(self, earlier: Stream) -> Bool {
  (:bill(cadence, _), :bill(old_cadence, _)) =
    (@source.pattern, earlier.source.pattern) else return false
  first = @entries.first() else return false
  last = earlier.entries.last_where(it => it.transaction.cents > 0) else return false
  @source.merchant == earlier.source.merchant
    and @source.only_payment is none
    and earlier.source.only_payment is none
    and cadence != old_cadence
    and last.transaction.date < first.transaction.date
}

// A bill that starts after another's last payment could be a second one beside it, so it has to
// outlast that one's next due date, or else follow straight on at about the same cost.
fn Stream.replaces(self, earlier: Stream) -> Bool {
  claim if result { @could_replace(earlier) }

  (:bill(cadence, _), :bill(old_cadence, _)) =
    (@source.pattern, earlier.source.pattern) else return false
  if @source.merchant != earlier.source.merchant or cadence == old_cadence { return false }
  if @source.only_payment is not none or earlier.source.only_payment is not none { return false }
  last = earlier.last_paid()
  gap = time.days_between(last, @entries[0].date())
  follows_on = cadence.fits(gap) and are_similar(@monthly_share, earlier.monthly_share)
  wait = max(old_cadence.period_days(), time.days_between(last, earlier.due_back else last))
  gap > 0 and (follows_on or time.days_between(last, @last_paid()) > wait + old_cadence.slack_days)
}

// What each of twelve months cost, if they all cost the same. The latest of them is `back` months
// before the last payment's.
fn level_cost(payments: [Entry], back: Int = 0) -> Int? {
  claim if back == 0 and is_level(payments) { result == cost_of_month(payments, 0) }
  claim if payments.size == 1 { result is none }

  last = (try payments.last()).month()
  var costs = [0; 12]
  for done, payment in payments {
    invariant every at in 0..12 {
      costs[at] == payments[..done].sum(it => if it.month().months_until(last) == back + at {
        it.cents()
      } else {
        0
      })
    }

    age = payment.month().months_until(last) - back
    if 0 <= age < 12 { costs[age] += payment.cents() }
  }

  if costs[0] > 0 and costs.all(it => it == costs[0]) { costs[0] } else { none }
}

// A bill that has cost the same in each of its last twelve months counts at just that amount.
pub spec fn Stream.counts_a_level_year(self) -> Bool {
  payments = @entries.filter(it => it.transaction.cents > 0)
  if @source.pattern is not :bill(_, _) or not is_level(payments) { return true }
  @monthly_share == cost_of_month(payments, 0) and (@has_stopped or @ordinary() == @monthly_share)
}

// A yearly bill that's been paid once counts at a twelfth of that, to the nearest cent.
pub spec fn Stream.counts_a_twelfth(self) -> Bool {
  payments = @entries.filter(it => it.transaction.cents > 0)
  if @source.pattern is not :bill(:yearly, _) or payments.size != 1 { return true }
  -6 <= 12 * @monthly_share - payments[0].transaction.cents <= 6
}

// A bill is in the ordinary month until it's over 40 days overdue or has been replaced, and a
// merchant's habit until over 90 days away. One-time purchases and card payments never are. After a
// yearly break, a bill is due a year after one of its payments.
pub spec fn Stream.counts_while_it_runs(self, period: Period) -> Bool {
  is_running = match @source.pattern {
    :bill(_, _) if @was_replaced => false
    :bill(cadence, _) => was_paid_within(365 / cadence.times_a_year + 40, @entries, period)
      or (@due_back is some(due) and time.days_between(due, period.last) <= 40)
    :habit => was_paid_within(90, @entries, period)
    :category_habit => true
    :one_time | :card_payment(_) => false
  }

  @ordinary() == (if is_running { @monthly_share } else { 0 })
    and if @due_back is some(due) {
      any entry in @entries {
        entry.transaction.cents > 0 and entry.transaction.date.plus_months(12) == due
      }
    }
}

spec fn was_paid_within(days: Int, entries: [Entry], period: Period) -> Bool {
  any entry in entries {
    entry.transaction.cents > 0 and time.days_between(entry.transaction.date, period.last) <= days
  }
}

// What was paid in the month that's `back` months before the last payment's.
spec fn cost_of_month(payments: [Entry], back: Int) -> Int {
  last = payments.last() else return 0
  payments.sum(it => if it.month().months_until(last.month()) == back { it.cents() } else { 0 })
}

spec fn is_level(payments: [Entry]) -> Bool {
  every back in 1..12 { cost_of_month(payments, back) == cost_of_month(payments, 0) }
    and cost_of_month(payments, 0) > 0
}

pub fn Stream.purchases(self) -> List<Entry> { @entries.filter(it => it.transaction.is_purchase()) }

// What the stream adds to an ordinary month.
pub fn Stream.ordinary(self) -> Int {
  if @has_stopped { 0 } else { @monthly_share }
}

pub fn Stream.at_latest_price(self) -> Int {
  match @source.pattern {
    :bill(_, _) if not @has_stopped =>
      @monthly_share + @pricing.spread(@pricing.latest) - @pricing.spread(@pricing.usual)
    else => @ordinary()
  }
}

// Whether a bill was due by this month, and then went unpaid for long enough to have stopped. A
// break that it takes each year isn't a pause, since its other payments are spread over that.
pub fn Stream.was_paused(self, month: time.YearMonth) -> Bool {
  :bill(cadence, _) = @source.pattern else return false
  last = @entries.last_where(it => it.transaction.is_purchase() and it.month() <= month)
    else return false
  next = @entries.first_where(it => it.transaction.is_purchase() and it.month() > month)
    else return false
  takes_breaks = @pricing.payments_a_year < cadence.times_a_year
  longest_gap = if takes_breaks { 365 } else { cadence.period_days() + days_of_grace }
  last.month().months_until(month) * cadence.times_a_year >= 12
    and time.days_between(last.date(), next.date()) > longest_gap
}

// The monthly average over the last year, or since `start` if that's later, net of refunds.
pub fn monthly_average(entries: [Entry], start: time.YearMonth, period: Period) -> Int {
  months = period.last_twelve_months().filter(month => month >= start)
  spent = entries.sum(it => if it.bought_on.year_month() >= months[0] { it.cents() } else { 0 })

  // A few days are too little to scale up to a month.
  divide(spent * whole_month, max(months.sum(month => period.coverage(month)), whole_month))
}

fn Stream.idle_days(self, period: Period) -> Int {
  proved require every later in 0..@entries.size {
    every earlier in 0..later {
      @entries[earlier].transaction.date <= @entries[later].transaction.date
    }
  }

  claim was_paid_within(result, @entries, period)
    and not was_paid_within(result - 1, @entries, period)

  time.days_between(@last_paid(), period.last)
}

pub fn Stream.last_paid(self) -> time.Date {
  last = @entries.last_where(it => it.transaction.is_purchase())
    else panic("bills and habits have purchases")
  last.date()
}
