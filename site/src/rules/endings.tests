import random
import ./helpers {
  books_of, books_with_endings, day, draw_statement, paid, paid_every, paid_monthly, rent_in,
  shifted,
}
import ./months { Month }

fn on_card(transactions: [Transaction]) -> List<Transaction> {
  transactions.map(it => Transaction { ..it, account: 1 })
}

test "an account ends early if its last day is over 40 days before the statement's" {
  (card, bank, ending) = each(
    ("2026-03-10", "2026-04-19", ""),
    ("2026-03-10", "2026-04-20", "2026-03-10"),
    ("2026-03-27", "2026-05-10", ""),
    ("2026-03-27", "2026-05-11", "2026-03-31"),
    ("2026-03-20", "2026-04-26", "2026-03-20"),
  )
  endings = early_endings([paid(bank, "Vet", 9_00)] + on_card([paid(card, "Deli", 4_00)]))
  expect endings.map((account, last) => "{account} {last}").join("")
    == if ending.is_empty() { "" } else { "1 {ending}" }
}

test "an account's bills and habits count as they would if the statement ended with it" (
  seed: u32,
) {
  var dice = random.new(seed)
  card = on_card(draw_statement(edit dice))
  alone = books_of(card)
  later = paid("{shifted(alone.period.last, dice.between(41, 900))}", "Vet", 9_00, category: "Pets")
  together = books_with_endings(card + [later]).streams.filter(it => it.source.merchant != "Vet")
  expect together.map(it => (it.source, it.ordinary()))
    == alone.streams.map(it => (it.source, it.ordinary()))
}

test "a bill goes by the account that last paid it, or the later of two on one day" {
  gym = paid_monthly("2026-01-03", "Gym", List.filled(4, 60_00))
  deli = on_card([paid("2026-04-30", "Deli", 4_00, category: "Food")])
  (payments, ordinary) = each(
    (gym[..3].list() + on_card(gym[3..]), 1_060_00),
    (on_card(gym[..3]) + gym[3..].list(), 1_000_00),
    (on_card(gym) + [paid("2026-05-09", "Gym", -5_00)], 1_060_00),
  )
  expect books_with_endings(rent_in(2026) + payments + deli).ordinary().total() == ordinary

  both = gym[3..].list() + on_card(gym[3..])
  year = Period { first: day("2026-01-01"), last: day("2026-12-31") }
  for paid_twice in [both, both.reversed()] {
    expect period_for(paid_twice, year, early_endings(rent_in(2026) + deli)) == year
  }
}

// $30 at a new restaurant each week.
fn eating_out(first: Str, weeks: Int) -> List<Transaction> {
  paid_every(7, first, "Diner", List.filled(weeks, 30_00), category: "Food")
    .map(it => Transaction { ..it, merchant: "Diner {it.date}" })
}

test "a category's habit is found and averaged up to the end of the account that last paid it" {
  card = on_card(eating_out("2026-01-05", 13))
  expect books_with_endings(rent_in(2026) + card).ordinary().habit == 130_00
  expect books_of(rent_in(2026) + card).ordinary().habit == 0

  // Once the bank account has taken it over, the card's restaurants are spread over the year too.
  both = rent_in(2026) + card + eating_out("2026-04-06", 39)
  expect books_with_endings(both).ordinary().habit == 130_00
}

test "days that an account is missing aren't put down to less spending" {
  visits = on_card(paid_every(11, "2026-03-02", "Deli", [20_00, 45_00, 30_00, 25_00, 30_00]))
  books = books_with_endings(rent_in(2026) + visits)
  expect books.ordinary().habit == 100_00
  months = books.period.months()[3..5].map(it => Month.of(books, it))
  expect months.map(it => (it.due_to(:timing), it.due_to(:extra))) == [(-50_00, 5_00), (-100_00, 0)]
}
