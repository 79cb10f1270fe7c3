import random
import time
import ./helpers {
  Outline, books_of, day, paid, paid_every, paid_monthly, shifted, year_of_daycare,
}
import ./split { Split }
import ./transaction { Transaction }

// Banks close at weekends, on three fixed holidays, and on some months' first or third Monday.
fn is_closed(date: time.Date) -> Bool {
  is_monday_off =
    date.weekday() == 1 and (date.month, (date.day - 1) / 7) is (1, 2) | (2, 2) | (9, 0)
  date.weekday() > 5 or is_monday_off or (date.month, date.day) is (1, 1) | (7, 4) | (12, 25)
}

// A payment that's due on a closed day moves by `step` days at a time, unless that's 0.
fn daycare_due(dates: [time.Date], step: Int) -> List<Transaction> {
  dates.map(due => {
    var date = due
    while step != 0 and is_closed(date) { date = shifted(date, step) }
    Transaction { date, merchant: "Daycare", category: "Kids", cents: 600_00 }
  })
}

// Four years of these days of the month, from some day in the 2020s.
fn draw_dates(edit dice: random.Rng, days: [Int]) -> List<time.Date> {
  start = shifted(day("2020-01-01"), dice.below(3650))
  List
    .filled_by(48, months => start.plus_months(months) else panic("it's before 2035"))
    .flat_map(month => days.map(it => month.with_day(it)))
    .filter(it => it >= start)
    .sorted()
}

const rhythms = Outline { details: [:rhythm, :count] }

test "a bill on any two days of the month has 24 payments a year" (seed: u32) {
  var dice = random.new(seed)
  days = each([1, 15], [5, 20], [15, 31], [dice.between(1, 31), dice.between(1, 31)])
  step = dice.between(-1, 1)

  // Shifts can make a shorter history look just like every 14 days.
  count = dice.between(if step == 0 { 6 } else { 12 }, 60)
  payments = daycare_due(draw_dates(edit dice, days)[..count], step)
  expect rhythms.of(books_of(payments)) == ["twice_monthly x{count}"]
  expect books_of(payments).ordinary() == Split { monthly: 1_200_00 }
}

test "a bill that comes every 14 days has 26, however short its history" (seed: u32) {
  var dice = random.new(seed)
  (start, count) = (shifted(day("2020-01-01"), dice.below(3650)), each(4, 6, 7, 8, 12, 26, 60))
  due = shifted(start.monday(), dice.below(4))
  payments = daycare_due(List.filled_by(count, at => shifted(due, 14 * at)), dice.below(2))
  expect rhythms.of(books_of(payments)) == ["fortnightly x{count}"]
  expect books_of(payments).ordinary() == Split { weekly: 1_300_00 }
}

test "a bill that has cost the same in every month of a year adds just that" (seed: u32) {
  var dice = random.new(seed)
  (times, first) = (each(1, 2, 4), dice.between(1, 7))
  days = List.filled_by(times, at => first + at * 28 / times)
  dates = draw_dates(edit dice, days)
  from = dates.find_where(it => it.day == first) else panic("every month has that day")
  count = 12 * times + each(0, 1, dice.below(24))
  books = books_of(daycare_due(dates[from..from + count], 0))
  expect books.ordinary().total() == times * 600_00 and books.at_latest_prices() == times * 600_00
}

test "it takes six payments at a set price" {
  expect rhythms.of(books_of(year_of_daycare([5, 20])[..6])) == ["twice_monthly x6"]
  expect not rhythms.of(books_of(year_of_daycare([5, 20])[..5])).has("twice_monthly x5")

  var shopping = year_of_daycare([5, 20])
  for at, edit purchase in shopping { purchase.cents += at }

  expect rhythms.of(books_of(shopping)) == ["habit x24"]
}

test "a short history that fits both goes by whether every other payment is 28 days on" {
  dates = ["02-01", "02-15", "03-01", "03-15"].map(it => day("2026-{it}"))
  (fifth, sixth, rhythm) = each(
    ("04-01", "04-15", "twice_monthly"),
    ("03-29", "04-12", "fortnightly"),
    ("03-30", "04-14", "fortnightly"),  // This is a tie.
  )
  expect rhythms.of(books_of(daycare_due(dates + [day("2026-{fifth}"), day("2026-{sixth}")], 0)))
    == ["{rhythm} x6"]
}

test "two days that are close together aren't mistaken for the day between" {
  dates = List.filled_by(9, at => day("2023-11-18").plus_months(at) else panic("it's in 2024"))
    + List.filled_by(9, at => day("2023-12-13").plus_months(at) else panic("it's in 2024"))
  expect rhythms.of(books_of(daycare_due(dates, 1))) == ["twice_monthly x18"]
}

test "a late payment stays in the bill, and a missed one doesn't break it" {
  var daycare = year_of_daycare([1, 15])
  edit late = daycare[each(1..24)]
  late.date = shifted(late.date, 9)
  _ = daycare.remove(10)
  expect rhythms.of(books_of(daycare)) == ["twice_monthly x23"]
  expect books_of(daycare).ordinary() == Split { monthly: 1_200_00 }
}

test "a fee or a double charge on any day stays out" {
  cents = each(25_00, 200_00, 600_00)
  for date in day("2026-01-01").through(day("2026-12-27")) {
    daycare = year_of_daycare([1, 15]) + [paid("{date}", "Daycare", cents)]
    expect rhythms.of(books_of(daycare)).sorted() == ["one_time x1", "twice_monthly x24"]
    expect books_of(daycare).at_latest_prices() == 1_200_00
  }
}

test "it's found among shopping, with a price that's been paid only once" {
  var daycare = year_of_daycare(each([1, 15], [3, 10]))
  daycare[23].cents = 650_00
  books =
    books_of(daycare + paid_every(11, "2026-01-04", "Daycare", List.filled_by(30, at => 9_00 + at)))
  expect books.ordinary().monthly == 1_200_00
  expect books.at_latest_prices() - books.ordinary().total() == 100_00
}

test "a summer's break counts only the payments that were made" {
  terms = ["2024-09-01", "2024-09-15", "2025-09-01", "2025-09-15"].flat_map(
    it => paid_monthly(it, "Daycare", List.filled(9, 600_00))
  )
  expect books_of(terms).ordinary() == Split { monthly: 900_00 }
}

test "other rhythms aren't taken for twice a month" {
  expect rhythms.of(
    books_of(paid_every(each(10, 11, 18, 21), "2026-01-01", "Barber", List.filled(12, 30_00)))
  ) == ["habit x12"]

  visits = ["01-03", "01-22", "02-07", "02-18", "03-10", "03-26"].map(
    it => paid("2026-{it}", "Barber", 30_00)
  )
  expect rhythms.of(books_of(visits)) == ["habit x6"]

  music = paid_monthly("2026-01-03", "Apps", List.filled(12, 9_99))
  expect rhythms.of(books_of(music + paid_monthly("2026-01-18", "Apps", List.filled(12, 11_99))))
    == ["monthly x12", "monthly x12"]
  expect rhythms.of(books_of(music + music[4..7])) == ["monthly x12", "monthly x3"]
}

test "a month's fee counts as itself, though it's split over four weeks or five" {
  var lessons = paid_every(7, "2026-01-01", "Piano", List.filled(53, 0))
  months = lessons.map(it => it.date.month)
  for edit lesson in lessons {
    lesson.cents = 400_00 / months.count(it => it == lesson.date.month)
  }

  expect books_of(lessons).ordinary() == Split { weekly: 400_00 }
}

test "four payments in five have to be within 4 days of theirs" {
  (late_count, days_late, is_found) = each((5, 4, true), (4, 5, true), (5, 5, false))
  var daycare = year_of_daycare([5, 20])[..20].list()
  for at in [2, 5, 10, 13, 18][..late_count] {
    daycare[at].date = shifted(daycare[at].date, days_late)
  }

  expect (rhythms.of(books_of(daycare)) == ["twice_monthly x20"]) == is_found
}
