import random
import ./helpers { books_of, day, due_date, paid, shifted }
import ./kinds { Cadence }
import ./transaction { Transaction }

// Each stream's category, rhythm, payments and cost, whatever the bank filed them under.
fn outline(transactions: [Transaction]) -> List<Text> {
  books_of(transactions).streams
    .map(it => {
      name = if it.source.pattern is :bill(cadence, _) {
        cadence.name
      } else {
        it.source.kind().name
      }

      dates = it.entries.map(entry => "{entry.date()}").join(" ")
      "{it.source.category}, {name}, {it.ordinary()}, {it.at_latest_price()}: {dates}"
    })
    .sorted()
}

// Files the payments from this one on under one other category, or each under any.
fn refile(edit dice: random.Rng, edit payments: [Transaction], from: Int) {
  is_mixed = dice.chance(0.5)
  for edit payment in payments[from..] {
    payment.category =
      [payment.category, "Bills", "Other"][if is_mixed { dice.below(3) } else { 1 }]
  }
}

test "an established bill is the same, whatever categories its later payments get" (seed: u32) {
  var dice = random.new(seed)
  cadence = each(Cadence.all)
  established = cadence.least_payments + dice.below(cadence.times_a_year + 1)
  count = established + [1, 2, dice.between(3, cadence.times_a_year + 3)][dice.below(3)]
  (start, rise) =
    (shifted(day("2010-01-01"), dice.below(1500)), dice.between(established, 2 * count))
  is_metered = cadence.can_vary and established >= 5 and dice.chance(0.4)
  payments = List.filled_by(
    count,
    at => paid(
      "{shifted(due_date(start, cadence.times_a_year, at), dice.below(2))}",
      "Club",
      if is_metered { dice.between(40_00, 150_00) } else if at < rise { 90_00 } else { 99_00 },
    ),
  )

  var refiled = copy payments
  refile(edit dice, edit refiled, established)
  expect outline(refiled) == outline(payments)
}

test "bills that run side by side stay apart, when one ends or either is refiled" (seed: u32) {
  var dice = random.new(seed)
  price = each(60_00, 65_00, 25_00)
  (first, apart) = (shifted(day("2025-01-01"), dice.below(28)), dice.between(3, 25))
  var bills = [(first, 60_00, "Water"), (shifted(first, apart), price, "Trash")].map(
    ((start, cents, category)) => List.filled_by(
      [24, dice.between(4, 24)][dice.below(2)],
      at => paid("{due_date(start, 12, at)}", "City", cents, category: category),
    )
  )

  before = outline(bills.flatten())
  expect before.size == 2
  for edit bill in bills {
    if dice.chance(0.7) { refile(edit dice, edit bill, dice.between(4, bill.size)) }
  }

  expect outline(bills.flatten()) == before
}
