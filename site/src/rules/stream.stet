// A stream is everything that one source has charged, and what that comes to in an ordinary month.
import time
import ./averages { divide, median }
import ./kinds { Cadence }
import ./ledger { Entry, Source }
import ./period { Period, whole_month }
import ./rhythm { has_set_price }

const days_overdue_until_stopped = 40
const days_away_until_stopped = 90

pub data Stream {
  source: Source,
  entries: List<Entry>,  // In order of date.
  has_stopped: Bool = false,
  monthly_share: Int = 0,  // What it costs each month for as long as it runs.
  usual_price: Int = 0,    // Only a bill has prices.
  latest_price: Int = 0,
  is_metered: Bool = false,
}

pub fn Stream.of(source: Source, entries: [Entry], period: Period) -> Stream {
  claim result.source == source and is_permutation(result.entries, entries)
  claim result.entries.sum(Entry.cents) == entries.sum(Entry.cents)

  var stream = Stream { source, entries: entries.sorted_by(it => it.date()) }
  match source.pattern {
    :bill(cadence, _) => {
      recent = stream.purchases().last_items(max(cadence.times_a_year, 2)).map(Entry.cents)
      stream.is_metered = recent.size > 2 and not has_set_price(recent)
      (stream.usual_price, stream.latest_price) = prices(recent, stream.is_metered)
      stream.monthly_share = spread(stream.usual_price, cadence)
      stream.has_stopped =
        stream.idle_days(period) > cadence.period_days() + days_overdue_until_stopped
    }
    :habit => {
      stream.monthly_share = monthly_average(entries, stream.entries[0].month(), period)
      stream.has_stopped = stream.idle_days(period) > days_away_until_stopped
    }
    :one_time => {}
  }

  stream
}

pub fn Stream.purchases(self) -> List<Entry> { @entries.filter(it => it.transaction.is_purchase()) }

// What the stream adds to an ordinary month.
pub fn Stream.ordinary(self) -> Int {
  if @has_stopped { 0 } else { @monthly_share }
}

pub fn Stream.at_latest_price(self) -> Int {
  match @source.pattern {
    :bill(cadence, _) if not @has_stopped => spread(@latest_price, cadence)
    else => @ordinary()
  }
}

// The monthly average over the last year, or since `start` if that's later, net of refunds.
pub fn monthly_average(entries: [Entry], start: time.YearMonth, period: Period) -> Int {
  months = period.last_twelve_months().filter(month => month >= start)
  spent = entries.sum(it => if it.bought_on.year_month() >= months[0] { it.cents() } else { 0 })
  divide(spent * whole_month, months.sum(month => period.coverage(month)))
}

fn Stream.idle_days(self, period: Period) -> Int { time.days_between(@last_paid(), period.last) }

pub fn Stream.last_paid(self) -> time.Date {
  last = @entries.last_where(it => it.transaction.is_purchase())
    else panic("bills and habits have purchases")
  last.date()
}

fn spread(price: Int, cadence: Cadence) -> Int {
  // Twelve shares come to a year's payments, to within half a cent each.
  claim -6 <= 12 * result - price * cadence.times_a_year <= 6

  divide(price * cadence.times_a_year, 12)
}

// Returns a bill's usual and latest prices, from its last year of payments. A metered bill's last
// payment says more about the season than the price, so its average stands for both.
fn prices(recent: [Int], is_metered: Bool) -> (Int, Int) {
  if not is_metered { return (median(recent), recent[recent.size - 1]) }
  average = divide(recent.sum(), recent.size)
  (average, average)
}
