// Purchases that the household has set one at a time.
import random
import ./books { Books }
import ./corrections { Correction, Treatment }
import ./helpers {
  Outline, books_of, day, draw_statement, paid, paid_every, paid_monthly, quarter_of_groceries,
  set_to, year_of_rent,
}
import ./kinds { Kind }
import ./ledger { classify }
import ./months { Month }
import ./reasons { Cause }
import ./split { Split }
import ./transaction { Choice }

const bill_outline = Outline { has_only_bills: true }

fn counted_as(treatment: Treatment, merchant: Text, transactions: [Transaction]) -> Books {
  corrections = Map.of([merchant], it => (it, Correction { treatment }))
  Books.of(transactions, corrections: corrections) else panic("there are transactions")
}

test "a one-time purchase leaves its habit's average, even if the merchant is counted as a habit" {
  expect books_of(quarter_of_groceries()).ordinary() == Split { monthly: 1_000_00, habit: 250_00 }
  rows = set_to(quarter_of_groceries(), :one_time, [150_00])
  books = each(books_of(rows), counted_as(:habit, "Grocer", rows))
  expect books.ordinary() == Split { monthly: 1_000_00, habit: 200_00 }
  expect books.one_time_average() == 50_00
}

test "a one-time repair leaves its bill's usual price" {
  rows = year_of_rent()
    + paid_monthly("2026-07-12", "City Gas", [350_00, 100_00, 120_00, 110_00, 130_00, 90_00])
  expect bill_outline.of(books_of(rows), merchant: "City Gas") == ["monthly x6 adds 15000"]
  expect bill_outline.of(books_of(set_to(rows, :one_time, [350_00])), merchant: "City Gas")
    == ["monthly x5 adds 11000"]
}

test "two payments that are left don't make a monthly bill" {
  rows = paid_monthly("2026-01-05", "Gym", [40_00, 40_00, 41_00])
  expect bill_outline.of(books_of(rows), merchant: "Gym") == ["monthly x3 adds 4033"]
  expect books_of(set_to(rows, :one_time, [41_00])).ordinary() == Split {}
}

test "a one-time payment of a refiled bill goes back to its row's category, with its refund" {
  rows = paid_monthly("2026-01-05", "Gym", List.filled(4, 40_00), category: "Fun")
    + [paid("2026-05-05", "Gym", 41_00), paid("2026-05-09", "Gym", -5_00)]
  expect classify(rows).all(it => it.source.category == "Fun")
  expect classify(set_to(rows, :one_time, [41_00]))
    .last_items(2)
    .all(it => it.source.category == "Home" and it.source.pattern == :one_time)
}

test "the other purchases are found as they would be without the one-time ones" (seed: u32) {
  var dice = random.new(seed)

  // The first and last days stay, since a category's habit is judged by the statement's length.
  var rows = [paid("2023-12-01", "Vet", 1_00), paid("2040-01-01", "Vet", 1_00)].list()
  for row in draw_statement(edit dice).filter(it => it.is_purchase()) {
    rows.push(if dice.chance(0.15) { Transaction { ..row, choice: :one_time } } else { row })
  }

  entries = classify(rows)
  expect entries.all(it => it.transaction.choice is none or it.source.pattern == :one_time)
  expect entries.filter(it => it.transaction.choice is none).map(it => it.source)
    == classify(rows.filter(it => it.choice is none)).map(it => it.source)
}

// What the month cost, and then its timing, prices and extra spending.
fn explained(books: Books, date: Str) -> List<Int> {
  month = Month.of(books, day(date).year_month())
  [month.paid.total()] + Cause.all.map(it => month.due_to(it))
}

fn insured_year() -> List<Transaction> {
  year_of_rent() + [paid("2026-03-10", "State Farm", 1_200_00)]
}

test "a purchase that's set to a yearly bill is spread over the year, as timing" {
  books = books_of(set_to(insured_year(), :yearly, [1_200_00]))
  expect books.ordinary() == Split { monthly: 1_000_00, yearly: 100_00 }
  expect books.to_set_aside() == 100_00 and books.one_time_average() == 42
  expect explained(books, "2026-03-01") == [2_200_00, 1_100_00, 0, 0]
  expect explained(books, each("2026-01-01", "2026-06-01")) == [1_000_00, -100_00, 0, 0]
}

test "two from one merchant are two bills, even if they're alike" {
  second = each(paid("2026-08-10", "Geico", 600_00), paid("2026-02-10", "Geico", 600_00))
  rows = year_of_rent() + [paid("2026-02-10", "Geico", 600_00), second]
  expect bill_outline.of(books_of(set_to(rows, :yearly, [600_00])), merchant: "Geico")
    == ["yearly x1 adds 5000", "yearly x1 adds 5000"]
}

test "a yearly bill leaves its habit, and goes before what its merchant is counted as" {
  rows = set_to(quarter_of_groceries(), :yearly, [150_00])
  expect each(books_of(rows), counted_as(:habit, "Grocer", rows)).ordinary()
    == Split { monthly: 1_000_00, yearly: 12_50, habit: 200_00 }
  expect counted_as(:one_time, "Grocer", rows).ordinary()
    == Split { monthly: 1_000_00, yearly: 12_50 }
}

test "a yearly bill leaves a monthly one" {
  rows = year_of_rent()
    + paid_monthly("2026-07-12", "City Gas", [360_00, 100_00, 120_00, 110_00, 130_00, 90_00])
  expect bill_outline.of(books_of(set_to(rows, :yearly, [360_00])), merchant: "City Gas")
    == ["yearly x1 adds 3000", "monthly x5 adds 11000"]
}

test "a yearly bill stays in one that comes every three, six or twelve months" {
  (days, bill) = each(
    (91, "quarterly x3 adds 4000"),
    (182, "half_yearly x3 adds 2000"),
    (365, "yearly x3 adds 1000"),
  )
  var rows = paid_every(days, "2024-01-10", "Water", List.filled(3, 120_00))
  rows[each(0..3)].choice = :yearly
  expect bill_outline.of(books_of(rows), merchant: "Water") == [bill]

  // Another of the merchant's purchases can be a bill of its own beside it.
  rows.push(Transaction { ..rows[2], cents: 2_400_00, choice: :yearly })
  expect bill_outline.of(books_of(rows), merchant: "Water") == [bill, "yearly x1 adds 20000"]
}

test "a bill keeps just the payments that are set, if its merchant is counted as something else" {
  treatment = each(Treatment.habit, Treatment.one_time)
  rows = paid_every(365, "2026-03-10", "State Farm", [1_200_00, 1_260_00])
  (prices, bill): (List<Int>, Text) = each(
    ([1_200_00], "yearly x1 adds 10000"),
    ([1_260_00], "yearly x1 adds 10500"),
    ([1_200_00, 1_260_00], "yearly x2 adds 10000"),
  )
  expect bill_outline.of(
    counted_as(treatment, "State Farm", set_to(rows, :yearly, prices)),
    merchant: "State Farm",
  ) == [bill]
}

test "a yearly bill of one payment stops once it's over 40 days overdue" {
  (last, ordinary) = each(("2027-04-19", 100_00), ("2027-04-20", 0))
  rows = set_to(insured_year(), :yearly, [1_200_00]) + [paid(last, "Bakery", 6_00)]
  expect books_of(rows).ordinary().yearly == ordinary
}

test "a renewal that isn't found is a second bill once it's set, until the first has stopped" {
  rows = paid_every(365, "2026-03-10", "State Farm", [1_200_00, 1_800_00])
  both = set_to(rows, :yearly, [1_200_00, 1_800_00])
  expect books_of(set_to(rows, :yearly, [1_200_00])).ordinary().total() == 100_00
  expect books_of(both).ordinary().total() == 250_00
  expect books_of(both + [paid("2027-04-20", "Bakery", 6_00)]).ordinary().total() == 150_00
}

test "one payment doesn't replace its merchant's other bill" {
  rows = paid_every(7, "2026-10-01", "Piano", List.filled(10, 30_00))
    + [paid("2026-12-28", "Piano", 240_00)]
  expect bill_outline.of(books_of(set_to(rows, :yearly, [240_00])), merchant: "Piano")
    == ["weekly x10 adds 13000", "yearly x1 adds 2000"]
}

test "a new monthly policy doesn't stop a purchase that's set to a yearly bill" {
  rows = insured_year() + paid_monthly("2026-04-10", "State Farm", List.filled(9, 90_00))
  books = books_of(set_to(rows, :yearly, [1_200_00]))
  expect bill_outline.of(books, merchant: "State Farm")
    == ["yearly x1 adds 10000", "monthly x9 adds 9000"]
  expect books.ordinary().total() == 1_190_00
}

test "a refund goes with its yearly bill, but one of the whole price leaves no bill" {
  (refund, kind) = each((200_00, Kind.yearly), (1_200_00, Kind.one_time))
  rows = set_to(insured_year(), :yearly, [1_200_00]) + [paid("2026-04-02", "State Farm", -refund)]
  expect classify(rows).last_items(2).map(it => it.source.kind()) == [kind, kind]
}

test "a purchase that can't be a bill stays in its habit" {
  rows = quarter_of_groceries() + [paid("2026-02-25", "Grocer", -150_00, category: "Food")]
  expect books_of(set_to(rows, :yearly, [150_00])).ordinary() == books_of(rows).ordinary()
}

test "any choices are followed, and change nothing that a month cost" (seed: u32) {
  var dice = random.new(seed)
  plain = draw_statement(edit dice)
  rows = plain.map(it => if it.is_purchase() and dice.chance(0.2) {
    Transaction { ..it, choice: Choice.all[dice.below(2)] }
  } else {
    it
  })

  books = if dice.chance(0.5) { books_of(rows) } else { counted_as(:habit, "Shop", rows) }
  for month in books.period.months() {
    expect Month.of(books, month).paid.total()
      == plain.sum(it => if it.date.year_month() == month { it.cents } else { 0 })
  }

  entries = classify(rows)
  for at, entry in entries {
    left = entry.cents() + entries.sum(it => if it.refund_of == at { it.cents() } else { 0 })
    if rows[at].choice == :one_time { expect entry.source.kind() == :one_time }
    if rows[at].choice == :yearly { expect (entry.source.kind() == :yearly) == (left > 0) }
  }
}

test "setting the payments of rarer bills to yearly changes nothing" (seed: u32) {
  var dice = random.new(seed)
  found = classify(draw_statement(edit dice))
  rows = found.map(it => if it.source.kind() == :yearly and it.cents() > 0 and dice.chance(0.5) {
    Transaction { ..it.transaction, choice: :yearly }
  } else {
    it.transaction
  })

  expect classify(rows).map(it => it.source) == found.map(it => it.source)
}
