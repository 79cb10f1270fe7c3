import random
import time
import ./helpers { books_of, day, due_date, paid, paid_every, paid_monthly, shifted }

test "weekly, quarterly and yearly bills are spread over the months" {
  lessons = books_of(paid_every(7, "2026-01-01", "Piano", List.filled(8, 30_00)))
  expect lessons.ordinary() == Split { weekly: 130_00 }

  water = books_of(paid_every(91, "2026-01-01", "Water", [90_00, 100_00, 110_00, 120_00]))
  expect water.ordinary() == Split { yearly: 35_00 }

  insurance = books_of(paid_every(365, "2025-03-01", "Insurer", [1_000_00, 1_200_00]))
  expect insurance.ordinary() == Split { yearly: 83_33 }
  expect insurance.at_latest_prices() == 100_00
}

test "a new price becomes the usual one once it has been paid for most of a year" {
  (months_since, usual) = each((1, 900_00), (6, 900_00), (7, 950_00))
  amounts = List.filled(20, 900_00) + List.filled(months_since, 950_00)
  books = books_of(paid_monthly("2024-01-01", "Rent", amounts))
  expect books.ordinary() == Split { monthly: usual }
  expect books.at_latest_prices() == 950_00
}

test "a metered bill counts at its average, even after a cold month" {
  books = books_of(paid_monthly("2026-08-10", "Gas", [30_00, 40_00, 50_00, 100_00, 180_00]))
  expect books.ordinary().total() == 80_00 and books.at_latest_prices() == 80_00
}

test "bills and habits that have stopped aren't part of the ordinary month" {
  books = books_of(
    paid_monthly("2026-01-01", "Rent", List.filled(6, 900_00))
      + paid_monthly("2026-01-15", "Gym", List.filled(3, 40_00))
      + paid_every(9, "2026-01-02", "Deli", [7_00, 9_00, 6_00, 8_00])
  )
  expect books.ordinary() == Split { monthly: 900_00 }
  expect books.at_latest_prices() == 900_00
}

test "a habit's average counts half a month as half, and is net of refunds" {
  visits = paid_every(11, "2026-03-02", "Deli", [20_00, 45_00, 30_00, 25_00, 40_00])
  books = books_of(visits + [paid("2026-04-14", "Deli", -10_00)])
  expect books.ordinary() == Split { habit: 100_00 }
}

test "one-time purchases are averaged over the last year, outside the ordinary month" {
  books = books_of([
    paid("2025-01-02", "Roofer", 5_000_00),
    paid("2026-05-10", "Vet", 500_00),
    paid("2026-12-30", "Airline", 700_00),
  ])
  expect books.ordinary() == Split {}
  expect books.one_time_average() == 100_00
}

test "a bill that breaks for the summer is spread by what's really paid in a year" {
  terms = ["2024-09-05", "2025-09-05"].flat_map(
    it => paid_monthly(it, "Preschool", List.filled(9, 400_00))
  )
  expect books_of(terms).ordinary() == Split { monthly: 300_00 }
}

test "one day's shopping isn't scaled up to a month" {
  expect books_of([paid("2026-01-15", "Vet", 500_00)]).one_time_average() == 500_00
}

test "a subscription that's taken up again after years counts in full" {
  spells =
    ["2023-01-05", "2026-01-05"].flat_map(it => paid_monthly(it, "Gym", List.filled(3, 40_00)))
  expect books_of(spells).ordinary() == Split { monthly: 40_00 }
}

// The kinds that these amounts get, if they're paid on the 12th of every so many months.
fn kinds_of_power(amounts: [Int], months_apart: Int) -> List<Kind> {
  var payments = paid_monthly("2026-01-12", "Power", amounts)
  for at, edit payment in payments {
    payment.date = day("2026-01-12").plus_months(at * months_apart) else panic("it's by 2030")
  }

  books_of(payments).streams.map(it => it.source.kind())
}

test "with under five payments, a bill needs a set price, or each within a third of the next" {
  (months_apart, kind) = each((1, Kind.monthly), (3, Kind.yearly), (6, Kind.yearly))
  four_visits = if months_apart == 1 { Kind.habit } else { Kind.one_time }
  expect kinds_of_power([100_00, 160_00, 210_00], months_apart) == [:one_time]
  expect kinds_of_power([100_00, 160_00, 210_00, 190_00], months_apart) == [four_visits]
  expect kinds_of_power([100_00, 160_00, 210_00, 190_00, 120_00], months_apart) == [kind]

  // The third is of the lower price, whichever comes first.
  expect kinds_of_power([90_00, 120_00, 160_00], months_apart) == [kind]
  expect kinds_of_power([90_00, 120_00, 160_01], months_apart) == [:one_time]
  expect kinds_of_power([160_00, 120_00, 90_00], months_apart) == [kind]
  expect kinds_of_power([160_00, 120_00, 89_99], months_apart) == [:one_time]

  expect kinds_of_power([100_00, 100_00, 160_00, 160_00], months_apart) == [kind]
  expect kinds_of_power([100_00, 100_00, 160_00, 161_00], months_apart) == [four_visits]
}

test "a bill stops once it's over 40 days overdue, and a habit after 90 days away" {
  (history, last_day_running, ordinary) = each(
    (paid_every(7, "2026-03-10", "Club", List.filled(4, 30_00)), "2026-05-17", 130_00),
    (paid_monthly("2026-01-05", "Club", List.filled(3, 40_00)), "2026-05-14", 40_00),
    (paid_every(365, "2025-03-01", "Club", [120_00, 120_00]), "2027-04-10", 10_00),
    (paid_every(7, "2026-02-24", "Club", [7_00, 9_00, 6_00, 14_79]), "2026-06-15", 10_00),
  )
  last = paid(last_day_running, "Vet", 80_00, category: "Pets")
  expect books_of(history + [last]).ordinary().total() == ordinary

  // A refund isn't a payment, so it keeps nothing running.
  refund = paid("{shifted(last.date, 1)}", "Club", -1_00)
  expect books_of(history + [refund]).ordinary().total() == 0
}

test "daycare that's closed every August is spread over eleven payments" {
  years = ["2024-09-05", "2025-09-05"].flat_map(
    it => paid_monthly(it, "Daycare", List.filled(11, 600_00))
  )
  autumn = paid_monthly("2026-09-05", "Daycare", List.filled(4, 600_00))
  expect books_of(years + autumn).ordinary() == Split { monthly: 550_00 }
}

test "a bill that takes the same break each year counts just the payments that it has" (seed: u32) {
  var dice = random.new(seed)
  (times, off) = (each(12, 52), each(0..4))
  (start, first_off) = (shifted(day("2020-01-01"), dice.below(1500)), dice.between(1, times - off))
  var payments = List<Transaction>()
  for number in 0..dice.between(2 * times + 1, 4 * times) {
    if first_off <= number % times < first_off + off { continue }
    due = if times == 52 {
      shifted(start, 7 * number)
    } else {
      start.plus_months(number) else panic("it's by 2030")
    }

    payments.push(
      paid("{shifted(due, dice.below(if times == 52 { 2 } else { 6 }))}", "Club", 120_00)
    )
  }

  // Dates that slip over a month's end can hide a break, and twelve equal months count as they are.
  latest = payments[payments.size - 1].date.year_month()
  ages = payments.map(it => it.date.year_month().months_until(latest))
  is_level = [0, 1].any(
    back => List.filled_by(12, at => ages.count(age => age == back + at)).all(it => it == 1)
  )
  expect books_of(payments).ordinary().total()
    == if is_level { 120_00 } else { (times - off) * 10_00 }
}

test "one missed payment isn't a break" {
  var rent = paid_monthly("2025-01-01", "Rent", List.filled(24, 900_00))
  _ = rent.remove(each(0..24))
  expect books_of(rent).ordinary() == Split { monthly: 900_00 }
}

test "a bill on its yearly break runs until 40 days after it came back last year" (seed: u32) {
  var dice = random.new(seed)
  (times, off) = each(
    (52, dice.between(2, 16)),
    (26, dice.between(2, 8)),
    (24, dice.between(2, 8)),
    (12, dice.between(1, 6)),
    (4, 1),
  )

  // A break of one payment takes two years to see.
  years = dice.between(if off == 1 { 3 } else { 2 }, 4)
  start = shifted(day("2020-01-01"), dice.below(1500)).with_day(dice.between(1, 10))
  terms = List.filled_by(years, year => List.filled_by(times - off, at => {
    due = due_date(start, times, year * times + at)
    paid("{shifted(due, dice.below(2))}", "School", 120_00)
  }))

  due_back = terms[years - 1][0].date.plus_months(12) else panic("it's by 2030")
  ordinary = (times - off) * 10_00
  expect ordinary_on(shifted(due_back, -dice.below(14)), terms.flatten()) == ordinary
  expect ordinary_on(shifted(due_back, 40), terms.flatten()) == ordinary
  expect ordinary_on(shifted(due_back, 41), terms.flatten()) == 0
}

test "a bill that ends at any other time than its yearly break stops as any bill does" {
  last_year = paid_monthly("2024-09-05", "School", List.filled(10, 500_00))
  this_year = paid_monthly("2025-09-05", "School", List.filled(each(1..10), 500_00))
  last = this_year[this_year.size - 1].date
  expect ordinary_on(shifted(last, 70), last_year + this_year) > 0
  expect ordinary_on(shifted(last, 71), last_year + this_year) == 0
}

test "one missed payment last year, or a pause of a year, isn't a yearly break" {
  before = paid_monthly("2024-09-05", "Gym", List.filled(10, 40_00))
  since = each(
    paid_monthly("2025-08-05", "Gym", List.filled(11, 40_00)),
    paid_monthly("2026-06-05", "Gym", [40_00]),
  )
  expect ordinary_on(day("2026-08-15"), before + since) == 0
}

// The ordinary month of a statement that ends on just this day.
fn ordinary_on(last: time.Date, payments: [Transaction]) -> Int {
  period = Period { first: payments[0].date, last }
  streams_of(classify(payments), period, Map()).sum(it => it.ordinary())
}
