// Purchases that the household has set one at a time.
import random
import ./books { Books }
import ./corrections { Correction, Treatment }
import ./helpers {
  books_of, draw_statement, paid, paid_every, paid_monthly, quarter_of_groceries, set_to,
  year_of_rent,
}
import ./ledger { classify }
import ./split { Split }

fn counted_as(treatment: Treatment, merchant: Text, transactions: [Transaction]) -> Books {
  corrections = Map.of([merchant], it => (it, Correction { treatment }))
  Books.of(transactions, corrections: corrections) else panic("there are transactions")
}

// Each of the merchant's bills, with its number of payments and what it adds to an ordinary month.
fn bills_of(books: Books, merchant: Str) -> List<Text> {
  books.streams
    .filter(it => it.source.merchant == merchant)
    .filter_map(stream => {
      :bill(cadence, _) = stream.source.pattern else return none
      "{cadence.name} x{stream.purchases().size}: {stream.ordinary()}"
    })
    .sorted()
}

test "a one-time purchase leaves its habit's average, even if the merchant is counted as a habit" {
  expect books_of(quarter_of_groceries()).ordinary() == Split { monthly: 1_000_00, habit: 250_00 }
  rows = set_to(quarter_of_groceries(), :one_time, [150_00])
  books = each(books_of(rows), counted_as(:habit, "Grocer", rows))
  expect books.ordinary() == Split { monthly: 1_000_00, habit: 200_00 }
  expect books.one_time_average() == 50_00
}

test "a one-time repair leaves its bill's usual price" {
  rows = year_of_rent()
    + paid_monthly("2026-07-12", "City Gas", [350_00, 100_00, 120_00, 110_00, 130_00, 90_00])
  expect bills_of(books_of(rows), "City Gas") == ["monthly x6: 15000"]
  expect bills_of(books_of(set_to(rows, :one_time, [350_00])), "City Gas") == ["monthly x5: 11000"]
}

test "two payments that are left don't make a monthly bill" {
  rows = paid_monthly("2026-01-05", "Gym", [40_00, 40_00, 41_00])
  expect bills_of(books_of(rows), "Gym") == ["monthly x3: 4033"]
  expect books_of(set_to(rows, :one_time, [41_00])).ordinary() == Split {}
}

test "a one-time payment of a refiled bill goes back to its row's category, with its refund" {
  rows = paid_monthly("2026-01-05", "Gym", List.filled(4, 40_00), category: "Fun")
    + [paid("2026-05-05", "Gym", 41_00), paid("2026-05-09", "Gym", -5_00)]
  expect classify(rows).all(it => it.source.category == "Fun")
  expect classify(set_to(rows, :one_time, [41_00]))
    .last_items(2)
    .all(it => it.source.category == "Home" and it.source.pattern == :one_time)
}

test "the other purchases are found as they would be without the one-time ones" (seed: u32) {
  var dice = random.new(seed)

  // The first and last days stay, since a category's habit is judged by the statement's length.
  var rows = [paid("2023-12-01", "Vet", 1_00), paid("2040-01-01", "Vet", 1_00)].list()
  for row in draw_statement(edit dice).filter(it => it.is_purchase()) {
    rows.push(if dice.chance(0.15) { Transaction { ..row, choice: :one_time } } else { row })
  }

  entries = classify(rows)
  expect entries.all(it => it.transaction.choice is none or it.source.pattern == :one_time)
  expect entries.filter(it => it.transaction.choice is none).map(it => it.source)
    == classify(rows.filter(it => it.choice is none)).map(it => it.source)
}
