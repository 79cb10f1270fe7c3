import random
import time
import ./averages { divide }
import ./helpers { books_of, day, due_date, paid, shifted }
import ./kinds { Cadence }
import ./transaction { Transaction }

fn spell(start: time.Date, cadence: Cadence, count: Int, cents: Int) -> List<Transaction> {
  List.filled_by(count, at => paid("{due_date(start, cadence.times_a_year, at)}", "Club", cents))
}

test "after a change from any rhythm to any other, just the new one counts" (seed: u32) {
  var dice = random.new(seed)
  (before, after) = (Cadence.all[dice.below(7)], Cadence.all[dice.below(7)])
  if before == after { return }

  // It takes twelve payments to tell every two weeks from twice a month.
  are_alike = [before, after].all(it => it is :fortnightly | :twice_monthly)
  [old_count, new_count] = [before, after].map(it => {
    least = if are_alike { 12 } else { max(it.least_payments, 3) }
    least + [0, 1, dice.below(2 * it.times_a_year + 2)][dice.below(3)]
  }) else panic("there are two")

  // Either the payment or the yearly cost stays as it was.
  old_price = 312_00 * 52 / before.times_a_year
  new_price = each(old_price, 312_00 * 52 / after.times_a_year)
  start = shifted(day("2010-01-01"), dice.below(1500)).with_day(dice.between(1, 12))
  change = due_date(start, before.times_a_year, old_count)

  books = books_of(
    spell(start, before, old_count, old_price) + spell(change, after, new_count, new_price)
  )
  [earlier, latest] = books.streams else panic("there should be two bills")
  expect earlier.source.pattern is :bill(cadence, _) and cadence == before
  expect earlier.has_stopped and earlier.pricing.latest == old_price
  expect latest.source.pattern is :bill(cadence, _) and cadence == after
  expect latest.pricing.usual == new_price
  expect books.ordinary().total() == divide(new_price * after.times_a_year, 12)
  expect books.at_latest_prices() == books.ordinary().total()
}
