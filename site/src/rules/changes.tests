import random
import time
import ./averages { divide }
import ./helpers { books_of, day, due_date, outline, paid, paid_every, paid_monthly, shifted }
import ./kinds { Cadence }
import ./transaction { Transaction }

fn spell(start: time.Date, cadence: Cadence, count: Int, cents: Int) -> List<Transaction> {
  List.filled_by(count, at => paid("{due_date(start, cadence.times_a_year, at)}", "Club", cents))
}

test "after a change from any rhythm to any other, just the new one counts" (seed: u32) {
  var dice = random.new(seed)
  (before, after) = (Cadence.all[dice.below(7)], Cadence.all[dice.below(7)])
  if before == after { return }

  // It takes twelve payments to tell every two weeks from twice a month.
  are_alike = [before, after].all(it => it is :fortnightly | :twice_monthly)
  [old_count, new_count] = [before, after].map(it => {
    least = if are_alike { 12 } else { max(it.least_payments, 3) }
    least + [0, 1, dice.below(2 * it.times_a_year + 2)][dice.below(3)]
  }) else panic("there are two")

  // Either the payment or the yearly cost stays as it was.
  old_price = 312_00 * 52 / before.times_a_year
  new_price = each(old_price, 312_00 * 52 / after.times_a_year)
  start = shifted(day("2010-01-01"), dice.below(1500)).with_day(dice.between(1, 12))
  change = due_date(start, before.times_a_year, old_count)

  books = books_of(
    spell(start, before, old_count, old_price) + spell(change, after, new_count, new_price)
  )
  [earlier, latest] = books.streams else panic("there should be two bills")
  expect earlier.source.pattern is :bill(cadence, _) and cadence == before
  expect earlier.has_stopped and earlier.pricing.latest == old_price
  expect latest.source.pattern is :bill(cadence, _) and cadence == after
  expect latest.pricing.usual == new_price
  expect books.ordinary().total() == divide(new_price * after.times_a_year, 12)
  expect books.at_latest_prices() == books.ordinary().total()
}

test "it takes three payments in the new rhythm" {
  monthly = paid_monthly("2025-01-10", "Club", List.filled(12, 100_00))
  quarterly = spell(day("2026-01-10"), :quarterly, 3, 300_00)
  expect books_of(monthly + quarterly[..2]).streams.map(it => it.source.kind()) == [:monthly]
  expect outline.of(books_of(monthly + quarterly))
    == ["monthly x12 adds 0", "quarterly x3 adds 10000"]
}

test "a rhythm can change back" {
  monthly = ["2024-01-10", "2025-10-10"].map(it => spell(day(it), :monthly, 12, 100_00))
  expect outline.of(
    books_of(monthly[0] + spell(day("2025-01-10"), :quarterly, 3, 300_00) + monthly[1][..3])
  ) == ["monthly x12 adds 0", "quarterly x3 adds 0", "monthly x3 adds 10000"]
}

test "a fee on any day doesn't hide a change" {
  payments =
    spell(day("2025-01-10"), :monthly, 12, 100_00) + spell(day("2026-01-10"), :quarterly, 4, 300_00)
  for date in day("2025-01-01").through(day("2026-11-30")) {
    expect outline.of(books_of(payments + [paid("{date}", "Club", 20_00)])).sorted()
      == ["monthly x12 adds 0", "one_time x1 adds 0", "quarterly x4 adds 10000"]
  }
}

test "a change is found among shopping, and in a metered bill" {
  weekly = spell(day("2025-01-06"), :weekly, 20, 30_00)
  monthly = spell(day("2025-05-26"), :monthly, 8, each(30_00, 130_00))
  shopping = paid_every(11, "2025-01-02", "Club", List.filled_by(33, at => 4_00 + at))
  books = books_of(weekly + monthly + shopping)
  expect books.ordinary().weekly == 0 and books.ordinary().monthly == monthly[0].cents

  var water =
    spell(day("2025-01-10"), :monthly, 12, 40_00) + spell(day("2026-01-10"), :quarterly, 3, 120_00)
  for at, edit payment in water { payment.cents += at * 1_00 }

  expect outline.of(books_of(water)) == ["monthly x12 adds 0", "quarterly x3 adds 4433"]
}

test "a new bill doesn't replace one that isn't due, unless it follows on at the same cost" {
  fee = spell(day("2025-03-10"), :yearly, 2, 120_00)
  (start, count, cents, ordinary) = each(
    ("2026-06-12", 10, 10_00, 20_00),  // The fee could still be paid on time.
    ("2026-06-28", 10, 10_00, 10_00),
    ("2026-04-10", 3, 10_00, 10_00),
    ("2026-04-10", 3, 25_00, 35_00),
  )
  expect books_of(fee + spell(day(start), :monthly, count, cents)).ordinary().total() == ordinary
}

test "a summer camp doesn't replace the school that's on its break" {
  terms = ["2024-09-01", "2025-09-01"].flat_map(it => spell(day(it), :monthly, 10, 500_00))
  camp = spell(day("2026-07-06"), :weekly, 7, 90_00)
  expect outline.of(books_of(terms + camp)) == ["monthly x20 adds 41667", "weekly x7 adds 39000"]
}

test "of two bills side by side, the one that goes on stays whole" (seed: u32) {
  var dice = random.new(seed)
  (often, rarely) = each((Cadence.weekly, Cadence.monthly), (Cadence.monthly, Cadence.quarterly))
  bills = [(often, 20_00), (rarely, 55_00)].map(
    ((cadence, cents)) => spell(
      shifted(day("2024-01-01"), dice.below(28)),
      cadence,
      dice.between(cadence.times_a_year, 3 * cadence.times_a_year),
      cents,
    )
  )
  expect books_of(bills[0] + bills[1]).ordinary()
    == books_of(bills[0] + bills[1].map(it => Transaction { ..it, merchant: "Pool" })).ordinary()
}

test "a metered bill that began beside another isn't cut where that one ends" {
  var water = spell(day("2025-01-17"), :monthly, 12, 55_00)
  for at, edit payment in water { payment.cents += at * 12 }

  expect outline.of(books_of(spell(day("2025-01-06"), :weekly, 20, 20_00) + water))
    == ["weekly x20 adds 0", "monthly x12 adds 5566"]
}

test "February's payments, which fit every two weeks too, go by their price" {
  fortnightly = spell(day("2025-08-02"), :fortnightly, 13, 624_00)
  twice_monthly = spell(day("2026-02-01"), :twice_monthly, 12, 676_00)
  expect outline.of(books_of(fortnightly + twice_monthly))
    == ["fortnightly x13 adds 0", "twice_monthly x12 adds 135200"]
}

test "the twelfth payment every two weeks counts, though it's on one of the new days" {
  fortnightly = spell(day("2013-11-03"), :fortnightly, 12, 600_00)
  expect outline.of(books_of(fortnightly + spell(day("2014-04-20"), :twice_monthly, 13, 600_00)))
    == ["fortnightly x12 adds 0", "twice_monthly x13 adds 120000"]
}
