import time
import ./averages { divide }

// Nobody buys something every day, so a month is whole if no more days than this are missing.
const quiet_days = 4

// A month's coverage is counted in thousandths.
pub const whole_month = 1000

// The days that the transactions are taken to cover.
pub data Period { first: time.Date, last: time.Date }

pub fn Period.around(dates: [time.Date]) -> Period? {
  claim (result is none) == dates.is_empty()
  claim if result is some(period) {
    every date in dates { period.first <= date <= period.last }
  }

  (first, last) = (try dates.min(), try dates.max())
  (start, end) = (first.year_month().first_day(), last.year_month().last_day())
  Period {
    first: if first.day - 1 <= quiet_days { start } else { first },
    last: if end.day - last.day <= quiet_days { end } else { last },
  }
}

pub fn Period.months(self) -> List<time.YearMonth> {
  @first.year_month().through(@last.year_month())
}

pub fn Period.last_twelve_months(self) -> List<time.YearMonth> { @months().last_items(12).list() }

pub fn Period.has(self, date: time.Date) -> Bool { @first <= date <= @last }

pub fn Period.coverage(self, month: time.YearMonth) -> Int {
  if @is_whole(month) { return whole_month }
  days = month.first_day().through(month.last_day())
  divide(days.count(day => @has(day)) * whole_month, days.size)
}

pub fn Period.is_whole(self, month: time.YearMonth) -> Bool {
  @has(month.first_day()) and @has(month.last_day())
}
