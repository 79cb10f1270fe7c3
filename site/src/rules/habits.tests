import random
import ./helpers { books_of, day, paid, paid_every, purchases_every, shifted, two_years_of_rent }

test "visits in four different weeks are a habit" {
  expect habitual(purchases_every(9, [20_00, 35_00, 12_00, 28_00])).size == 4
  expect habitual(purchases_every(9, [20_00, 35_00, 12_00])).is_empty()
}

test "a vacation's café isn't a habit, and nor is a shop that's visited twice a year" {
  expect habitual(purchases_every(1, List.filled(12, 9_00))).is_empty()
  expect habitual(purchases_every(170, [20_00, 35_00, 12_00, 28_00])).is_empty()
}

test "a television isn't part of the shopping habit, but a large basket is" {
  visits = habitual(purchases_every(8, [40_00, 8_00, 899_00, 55_00, 9_00, 150_00, 30_00]))
  expect visits.map(it => it.cents) == [40_00, 8_00, 55_00, 9_00, 150_00, 30_00]
}

test "a category's purchases are a habit if there are twelve, in half of all the weeks" {
  meals = purchases_every(7, List.filled(12, 30_00))
  expect habitual_across_merchants(meals, 24).size == 12
  expect habitual_across_merchants(meals, 25).is_empty()
  expect habitual_across_merchants(meals[1..], 12).is_empty()
}

test "a habit has visits in half of its months" {
  amounts = [20_00, 35_00, 12_00, 28_00]
  expect habitual(purchases_every(79, amounts)).size == 4  // From January to August.
  expect habitual(purchases_every(80, amounts)).is_empty()
}

test "a purchase is unusually large if it's over three times the usual, and over $50 more" {
  (usual, limit) = each((40_00, 120_00), (5_00, 55_00))
  expect habitual(purchases_every(9, [usual, usual, limit, usual, usual])).size == 5
  expect habitual(purchases_every(9, [usual, usual, limit + 1, usual, usual])).size == 4
}

test "up to three visits that are over 90 days before a habit are one-time" {
  (dates, one_time, ordinary): (List<Text>, Int, Int) = each(
    ([], 0, 1_516_67),
    (["2025-03-01"], 1, 1_516_67),
    (["2025-03-01", "2025-07-01", "2025-11-01"], 3, 1_516_67),
    (["2026-04-04"], 1, 1_516_67),
    (["2026-04-05"], 0, 1_353_33),
    (["2025-01-20", "2025-03-01", "2025-05-12", "2025-06-01"], 30, 1_000_00),
  )
  weekly = paid_every(7, "2026-07-04", "Costco", List.filled_by(26, at => 100_00 + at % 3 * 20_00))
  books = books_of(two_years_of_rent() + weekly + dates.map(it => paid(it, "Costco", 80_00)))
  expect books.ordinary().total() == ordinary
  expect books.entries()
      .count(it => it.source.merchant == "Costco" and it.source.kind() == :one_time)
    == one_time
}

test "a few purchases long before a habit change nothing about the ordinary month" (seed: u32) {
  var dice = random.new(seed)
  start = shifted(day("2026-01-01"), dice.below(240))
  var habit = paid_every(
    dice.between(3, 12),
    "{start}",
    "Shop",
    List.filled_by(dice.between(10, 30), at => dice.between(20, 200) * 100 + at),
  )
  for edit visit in habit[1..] { visit.date = shifted(visit.date, dice.below(3)) }

  // A category's habit would take in any of them that were left over.
  diners = List.filled_by(
    [0, 200][dice.below(2)],
    week => paid("{shifted(day("2023-03-01"), 7 * week)}", "Diner {week}", 30_00),
  )
  others =
    two_years_of_rent() + [paid("2023-03-01", "Vet", 9_00, category: "Pets")] + diners + habit
  early = List.filled_by(dice.between(1, 3), _ => {
    days = [91, dice.between(91, 200), dice.between(91, 1000)][dice.below(3)]
    paid("{shifted(start, -days)}", "Shop", dice.between(1, 900) * 100 + 50)
  })

  // Bills are found first, and three purchases can be one.
  books = books_of(others + early)
  if books.streams.any(it => it.source.merchant == "Shop" and it.source.pattern is :bill(_, _)) {
    return
  }

  expect books.ordinary() == books_of(others).ordinary()
  expect books.entries().all(it => it.position < others.size or it.source.kind() == :one_time)
}
