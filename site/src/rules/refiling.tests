import random
import ./helpers {
  Detail, Outline, books_of, day, due_date, paid, paid_every, paid_monthly, shifted,
}
import ./kinds { Cadence }
import ./transaction { Transaction }

const everything = Outline { details: Detail.all }
const filed_bills = Outline { details: [:category, :count], has_only_bills: true }

// Files the payments from this one on under Bills, or else each under its own category or one of
// two others.
fn refile(edit dice: random.Rng, edit payments: [Transaction], from: Int) {
  is_mixed = dice.chance(0.5)
  for edit payment in payments[from..] {
    suffix = ["", " bills", " fees"][dice.below(3)]
    payment.category = if is_mixed { "{payment.category}{suffix}" } else { "Bills" }
  }
}

test "an established bill is the same, whatever categories its later payments get" (seed: u32) {
  var dice = random.new(seed)
  cadence = each(Cadence.all)
  established = cadence.least_payments + dice.below(cadence.times_a_year + 1)
  count = established + [1, 2, dice.between(3, cadence.times_a_year + 3)][dice.below(3)]
  (start, rise) =
    (shifted(day("2010-01-01"), dice.below(1500)), dice.between(established, 2 * count))
  is_metered = cadence.can_vary and established >= 5 and dice.chance(0.4)
  payments = List.filled_by(
    count,
    at => paid(
      "{shifted(due_date(start, cadence.times_a_year, at), dice.below(2))}",
      "Club",
      if is_metered { dice.between(40_00, 150_00) } else if at < rise { 90_00 } else { 99_00 },
    ),
  )

  var refiled = copy payments
  refile(edit dice, edit refiled, established)
  expect everything.of(books_of(refiled)) == everything.of(books_of(payments))
}

test "bills that run side by side stay apart, when one ends or either is refiled" (seed: u32) {
  var dice = random.new(seed)
  price = each(60_00, 65_00, 25_00)
  (due, apart) = (dice.below(28), dice.between(3, 25))
  (first, second) =
    (shifted(day("2025-01-01"), due), shifted(day("2025-01-01"), (due + apart) % 28))
  var bills = [(first, 60_00, "Water"), (second, price, "Trash")].map(
    ((start, cents, category)) => List.filled_by(
      [24, dice.between(4, 24)][dice.below(2)],
      at => paid("{due_date(start, 12, at)}", "City", cents, category: category),
    )
  )

  before = everything.of(books_of(bills.flatten()))
  expect before.size == 2
  for edit bill in bills {
    if dice.chance(0.7) { refile(edit dice, edit bill, dice.between(4, bill.size)) }
  }

  expect everything.of(books_of(bills.flatten())) == before
}

fn rent_and(later: [(Str, Int)]) -> List<Transaction> {
  paid_monthly("2026-01-01", "Landlord", List.filled(6, 900_00))
    + later.map(((date, cents)) => paid("2026-{date}", "Landlord", cents, category: "Rent"))
}

test "a refiled bill may be late or miss a month, but one payment has to be on its beat in time" {
  expect filed_bills.of(books_of(rent_and([("07-13", 900_00), ("08-01", 900_00)]))) == ["Home x8"]
  expect filed_bills.of(books_of(rent_and([("08-01", 950_00)]))) == ["Home x7"]
  expect filed_bills.of(books_of(rent_and([("07-17", 900_00)]))) == ["Home x6"]
  expect filed_bills.of(books_of(rent_and([
    ("09-01", 900_00), ("10-01", 900_00), ("11-01", 900_00),
  ]))) == ["Home x6", "Rent x3"]
}

test "a refiled payment is within a third of a set price, unless its own price repeats" {
  expect filed_bills.of(books_of(rent_and([("07-01", 1_200_00)]))) == ["Home x7"]
  expect filed_bills.of(books_of(rent_and([("07-01", 1_200_01)]))) == ["Home x6"]
  expect filed_bills.of(books_of(rent_and([("07-01", 1_400_00), ("08-01", 1_400_00)])))
    == ["Home x8"]
}

test "a payment that was refunded in full doesn't carry a bill on" {
  expect filed_bills.of(books_of(rent_and([("07-01", 900_00), ("07-03", -900_00)]))) == ["Home x6"]
}

test "a partial refund of a refiled payment reduces the bill's category" {
  expect filed_bills.of(books_of(rent_and([("07-01", 900_00), ("07-03", -50_00)]))) == ["Home x8"]
}

test "a bill comes back from its yearly break under another category, at a new price" {
  terms =
    ["2024-09-01", "2025-09-01"].flat_map(it => paid_monthly(it, "School", List.filled(10, 500_00)))
  expect filed_bills.of(books_of(terms + [paid("2026-09-03", "School", 540_00, category: "Kids")]))
    == ["Home x21"]
}

test "a bill that changes its rhythm is the same wherever it's refiled" {
  monthly = paid_monthly("2025-01-10", "Insurer", List.filled(12, 100_00))
  (days, cents) = each((91, 300_00), (7, 25_00))
  payments = monthly + paid_every(days, "2026-01-10", "Insurer", List.filled(4, cents))
  var refiled = copy payments
  for edit payment in refiled[each(3..16)..] { payment.category = "Insurance" }

  expect books_of(refiled).ordinary() == books_of(payments).ordinary()
  expect books_of(refiled).streams.map(it => it.entries.size) == [12, 4]
}

test "shopping in another category joins no subscription, and hides none that's refiled there" (
  seed: u32,
) {
  set_time_limit(120s)
  var dice = random.new(seed)
  var fees = paid_monthly(
    "2025-01-{dice.between(10, 28)}",
    "Shop",
    List.filled(dice.between(4, 24), 14_99),
    category: "Media",
  )
  for edit fee in fees[each(fees.size, dice.between(3, fees.size))..] { fee.category = "Home" }

  shopping = List.filled_by(
    dice.between(50, 100),
    at => paid("{shifted(day("2025-01-01"), dice.below(730))}", "Shop", 9_00 + at * 25),
  )
  expect filed_bills.of(books_of(fees + shopping)) == ["Media x{fees.size}"]
}

test "a bill that starts during another's break, at a price of its own, stays apart" {
  terms =
    ["2024-09-01", "2025-09-01"].flat_map(it => paid_monthly(it, "School", List.filled(10, 500_00)))
  meals = paid_monthly("2025-07-01", "School", List.filled(14, 200_00), category: "Food")
  expect filed_bills.of(books_of(terms + meals)) == ["Home x20", "Food x14"]
}

test "a bill is followed over its first break, if it's back a year after it began" {
  (count, back, bills) = each((10, "2025-09-01", 1), (10, "2025-10-01", 2), (6, "2025-09-01", 2))
  first = paid_monthly("2024-09-01", "School", List.filled(count, 500_00))
  second = paid_monthly(back, "School", List.filled(10, 500_00), category: "Kids")
  expect filed_bills.of(books_of(first + second)).size == bills
}

test "a bill isn't counted twice when it's refiled just after its rhythm has changed" {
  yearly = paid_every(365, "2023-03-10", "Club", List.filled(4, 120_00))
  monthly = paid_monthly("2026-04-10", "Club", List.filled(3, 120_00), category: "Fun")
  expect filed_bills.of(books_of(yearly + monthly)) == ["Home x3", "Home x4"]
  expect books_of(yearly + monthly).ordinary().total() == 120_00
}

test "a bill doesn't pick its price out of a new rhythm in another category" {
  lessons = paid_every(14, "2025-01-06", "Club", List.filled(20, 50_00))
  monthly = paid_monthly("2025-10-13", "Club", [50_00, 50_00, 55_00], category: "Fun")
  expect filed_bills.of(books_of(lessons + monthly)) == ["Home x20", "Fun x3"]
}

test "a bill that ended long ago has no call on another's refiled payment" {
  ended = paid_monthly("2025-01-05", "City", List.filled(4, 60_00), category: "Trash")
  water = paid_monthly("2025-01-03", "City", List.filled(12, 60_00), category: "Water")
  expect filed_bills.of(books_of(ended + water + [paid("2026-01-05", "City", 60_00)]))
    == ["Water x13", "Trash x4"]
}
