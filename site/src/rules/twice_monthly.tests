import random
import time
import ./helpers { books_of, day, shifted }
import ./split { Split }
import ./transaction { Transaction }

// Banks close at weekends, on three fixed holidays, and on some months' first or third Monday.
fn is_closed(date: time.Date) -> Bool {
  is_monday_off =
    date.weekday() == 1 and (date.month, (date.day - 1) / 7) is (1, 2) | (2, 2) | (9, 0)
  date.weekday() > 5 or is_monday_off or (date.month, date.day) is (1, 1) | (7, 4) | (12, 25)
}

// A payment that's due on a closed day moves by `step` days at a time, unless that's 0.
fn daycare_due(dates: [time.Date], step: Int) -> List<Transaction> {
  dates.map(due => {
    var date = due
    while step != 0 and is_closed(date) { date = shifted(date, step) }
    Transaction { date, merchant: "Daycare", category: "Kids", cents: 600_00 }
  })
}

// Four years of these days of the month, from some day in the 2020s.
fn draw_dates(edit dice: random.Rng, days: [Int]) -> List<time.Date> {
  start = shifted(day("2020-01-01"), dice.below(3650))
  List
    .filled_by(48, months => start.plus_months(months) else panic("it's before 2035"))
    .flat_map(month => days.map(it => month.with_day(it)))
    .filter(it => it >= start)
    .sorted()
}

// Each stream's rhythm, or else its kind, and how many transactions it has.
fn rhythms(transactions: [Transaction]) -> List<Text> {
  books_of(transactions).streams.map(it => match it.source.pattern {
    :bill(cadence, _) => "{cadence.label}: {it.entries.size}"
    else => "{it.source.kind().label}: {it.entries.size}"
  })
}

test "a bill on any two days of the month has 24 payments a year" (seed: u32) {
  var dice = random.new(seed)
  days = each([1, 15], [5, 20], [15, 31], [dice.between(1, 31), dice.between(1, 31)])
  step = dice.between(-1, 1)

  // Shifts can make a shorter history look just like every 14 days.
  count = dice.between(if step == 0 { 6 } else { 12 }, 60)
  payments = daycare_due(draw_dates(edit dice, days)[..count], step)
  expect rhythms(payments) == ["Twice a month: {count}"]
  expect books_of(payments).ordinary() == Split { monthly: 1_200_00 }
}

test "a bill that comes every 14 days has 26, however short its history" (seed: u32) {
  var dice = random.new(seed)
  (start, count) = (shifted(day("2020-01-01"), dice.below(3650)), each(4, 6, 7, 8, 12, 26, 60))
  due = shifted(start.monday(), dice.below(4))
  payments = daycare_due(List.filled_by(count, at => shifted(due, 14 * at)), dice.below(2))
  expect rhythms(payments) == ["Every 2 weeks: {count}"]
  expect books_of(payments).ordinary() == Split { weekly: 1_300_00 }
}

test "a bill that has cost the same in every month of a year adds just that" (seed: u32) {
  var dice = random.new(seed)
  (times, first) = (each(1, 2, 4), dice.between(1, 7))
  days = List.filled_by(times, at => first + at * 28 / times)
  dates = draw_dates(edit dice, days)
  from = dates.find_where(it => it.day == first) else panic("every month has that day")
  count = 12 * times + each(0, 1, dice.below(24))
  books = books_of(daycare_due(dates[from..from + count], 0))
  expect books.ordinary().total() == times * 600_00 and books.at_latest_prices() == times * 600_00
}
