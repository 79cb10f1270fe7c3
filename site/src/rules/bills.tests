import random
import ./helpers {
  books_of, day, due_date, outline, paid, paid_every, paid_monthly, purchases_every, purchases_on,
  shifted, two_years_of_rent,
}
import ./kinds { Cadence }
import ./transaction { Transaction }

fn bills_on(rows: [(Str, Int)]) -> List<(Cadence, List<Int>)> {
  find_bills(purchases_on(rows)).map(bill => (bill.cadence, bill.payments.map(it => it.cents)))
}

test "two subscriptions from one merchant are told apart" {
  expect bills_on([
    ("2026-01-03", 2_99), ("2026-02-03", 2_99), ("2026-03-03", 2_99), ("2026-04-03", 2_99),
    ("2026-01-18", 9_99), ("2026-02-18", 9_99), ("2026-03-18", 11_99), ("2026-04-18", 11_99),
  ]) == [(:monthly, [2_99, 2_99, 2_99, 2_99]), (:monthly, [9_99, 9_99, 11_99, 11_99])]
}

test "a subscription is found among shopping, with its oldest and newest prices" {
  expect bills_on([
    ("2025-12-09", 12_99), ("2026-01-09", 14_99), ("2026-02-09", 14_99), ("2026-03-10", 14_99),
    ("2026-04-09", 16_99), ("2026-01-11", 31_20), ("2026-02-08", 15_40), ("2026-02-21", 8_75),
    ("2026-04-08", 52_00),
  ]) == [(:monthly, [12_99, 14_99, 14_99, 14_99, 16_99])]
}

test "a yearly fee is found beside a monthly one" {
  expect bills_on([
    ("2025-03-20", 95_00), ("2026-03-22", 99_00),
    ("2026-01-05", 20_00), ("2026-02-05", 20_00), ("2026-03-05", 20_00),
  ]) == [(:monthly, [20_00, 20_00, 20_00]), (:yearly, [95_00, 99_00])]
}

test "the same coffee every day isn't seven weekly bills" {
  expect find_bills(purchases_every(1, List.filled(90, 4_50))).is_empty()
}

test "two grocery runs that happen to cost the same aren't a yearly bill" {
  amounts = List.filled_by(60, week => if week == 52 { 100_00 } else { 100_00 + week * 37 })
  expect find_bills(purchases_every(7, amounts)).is_empty()
}

test "a similar price off the beat doesn't lengthen a subscription" {
  expect bills_on([
    ("2025-12-28", 12_99), ("2026-01-09", 14_99), ("2026-02-09", 14_99), ("2026-03-10", 14_99),
    ("2026-03-20", 16_99), ("2026-01-11", 31_20), ("2026-02-21", 8_75),
  ]) == [(:monthly, [14_99, 14_99, 14_99])]
}

test "a canceled subscription doesn't take a payment from the one that goes on" {
  music = paid_monthly("2026-01-03", "Apps", List.filled(9, 9_99))
  books = books_of(music + paid_monthly("2026-01-05", "Apps", List.filled(12, 11_99)))
  expect books.streams.map(it => it.entries.size) == [9, 12]
  expect books.ordinary().total() == 11_99
}

test "two subscriptions from one merchant cost what they would from two" (seed: u32) {
  var dice = random.new(seed)
  months = dice.between(12, 24)
  long = paid_monthly("2025-01-{dice.between(10, 28)}", "Apps", List.filled(months, 10_00))
  count = dice.between(3, months)
  start = day("2025-01-{dice.between(10, 28)}").plus_months(dice.between(0, months - count))
    else panic("it's by 2027")
  prices = List.filled(count, [8_00, 9_99, 11_99, 25_00][dice.below(4)])

  together = books_of(long + paid_monthly("{start}", "Apps", prices))
  apart = books_of(long + paid_monthly("{start}", "Music", prices))
  expect together.ordinary() == apart.ordinary()
  expect together.at_latest_prices() == apart.at_latest_prices()
  expect together.streams.map(it => it.entries.map(entry => entry.cents())).sorted()
    == apart.streams.map(it => it.entries.map(entry => entry.cents())).sorted()
}

test "a subscription that stops early doesn't carry on with another's payments" {
  music = paid_monthly("2026-01-03", "Apps", List.filled(3, 9_99))
  books = books_of(music + paid_monthly("2026-01-05", "Apps", List.filled(12, 11_99)))
  expect books.streams.map(it => it.entries.map(entry => entry.cents()))
    == [List.filled(3, 9_99), List.filled(12, 11_99)]
}

test "a new subscription's last payment isn't taken for an early one of the old" {
  music = paid_monthly("2026-01-10", "Apps", List.filled(12, 10_00))
  books = books_of(music + paid_monthly("2026-10-26", "Apps", List.filled(3, 11_99)))
  expect books.ordinary().total() == 21_99
}

test "a day pass doesn't bring back a gym that was canceled" {
  gym = paid_monthly("2026-01-05", "Gym", List.filled(6, 40_00))
  expect books_of(gym + [paid("2026-12-20", "Gym", 15_00)]).ordinary().total() == 0
}

test "an unlike purchase that's on no beat changes nothing about a bill at a set price" (
  seed: u32,
) {
  var dice = random.new(seed)
  (days, slack) = each((7, 2), (14, 2), (30, 7), (91, 10), (365, 16))
  count = dice.between(4, 8)
  bill = paid_every(days, "2020-01-05", "Gym", List.filled(count, 40_00))

  // It comes between two beats, before the bill, during it or after it.
  away = dice.between(-4, count + 3) * days + dice.between(slack + 1, days - slack - 1)
  cents = [dice.between(1, 29_99), dice.between(53_34, 200_00)][dice.below(2)]
  stray = paid("{shifted(bill[0].date, away)}", "Gym", cents)
  streams = books_of(bill + [stray]).streams
  expect streams.map(it => it.entries.map(entry => entry.transaction)) == [bill, [stray]]
  expect streams[0].source.pattern is :bill(_, _)
}

test "a price rise is still part of the bill when it's paid late" {
  rent = paid_monthly("2026-01-01", "Rent", List.filled(6, 900_00))
  expect books_of(rent + [paid("2026-07-14", "Rent", 950_00)]).at_latest_prices() == 950_00
}

test "two yearly policies from one insurer are found, though both went up" {
  expect bills_on([
    ("2025-03-10", 500_00), ("2026-03-10", 540_00),
    ("2025-07-10", 1_200_00), ("2026-07-12", 1_320_00),
  ]) == [(:yearly, [500_00, 540_00]), (:yearly, [1_200_00, 1_320_00])]
}

test "up to three yearly bills from one merchant cost what they would from three" (seed: u32) {
  var dice = random.new(seed)
  (first, years) = (shifted(day("2022-01-01"), dice.below(365)), dice.between(2, 4))

  // Policies that renew one, three or six months apart are rightly taken for one bill.
  days_apart = each(0, 60, 240)
  var policies = List<transaction.Transaction>(), renamed = List<transaction.Transaction>()
  for number in 0..each(2, 3) {
    var price = dice.between(100_00, 110_00) * 2.pow(number)
    for year in 0..years {
      date = "{shifted(first, days_apart * number + 365 * year + dice.below(15))}"
      policies.push(paid(date, "Insurer", price))
      renamed.push(paid(date, "Insurer {number}", price))
      if dice.chance(0.7) { price += price * dice.between(1, 10) / 100 }
    }
  }

  expect books_of(policies).ordinary() == books_of(renamed).ordinary()
  expect books_of(policies).to_set_aside() == books_of(renamed).to_set_aside()
}

test "two of a few trips to a shop aren't a yearly bill for being a year apart" {
  expect bills_on([
    ("2025-03-10", 50_00), ("2026-03-12", 54_00), ("2025-07-01", 31_00), ("2026-10-20", 80_00),
  ]).is_empty()
}

fn in_both_years(merchant: Str, rows: [(Str, Int)]) -> List<Transaction> {
  [2025, 2026].flat_map(year => rows.map(((on, cents)) => paid("{year}-{on}", merchant, cents)))
}

test "a car policy and a home policy are two bills, though they fall three months apart" {
  policies =
    in_both_years("State Farm", [("02-10", 600_00), ("05-20", 1_200_00), ("08-10", 600_00)])
  books = books_of(two_years_of_rent() + policies)
  expect outline.of(books, merchant: "State Farm")
    == ["half_yearly x4 adds 10000", "yearly x2 adds 10000"]
  expect books.ordinary().total() == 1_200_00 and books.to_set_aside() == 200_00
}

test "a quarterly bill that's dearer each summer is one bill" {
  water = in_both_years("City Water", [
    ("02-10", 90_00), ("05-10", 90_00), ("08-10", 150_00), ("11-10", 90_00),
  ])
  books = books_of(two_years_of_rent() + water)
  expect outline.of(books, merchant: "City Water") == ["quarterly x8 adds 3500"]
  expect books.ordinary().total() == 1_035_00
}

test "rarer bills that repeat their own prices are found as each would be alone" (seed: u32) {
  var dice = random.new(seed)
  rhythms: List<Int> = each([2, 1], [2, 2], [1, 1], [1, 1, 1], [4, 1], [4, 2], [4, 4], [4, 4, 4])
  (start, years) = (shifted(day("2020-01-01"), dice.below(365)), dice.between(2, 4))
  var prices: List<Int> = [600_00, 650_00, 1_200_00, 300_00, 90_00]
  var months: List<Int> = [0, 3, 6, 9]
  if dice.chance(0.5) { months = List.filled_by(12, it => it) }
  dice.shuffle(edit prices)
  dice.shuffle(edit months)

  var policies = List<Transaction>(), renamed = List<Transaction>()
  for number, times_a_year in rhythms {
    first = shifted(due_date(start, 12, months[number] % (12 / times_a_year)), dice.below(12))
    for at in 0..years * times_a_year {
      date = "{shifted(due_date(first, times_a_year, at), dice.below(4))}"
      policies.push(paid(date, "Insurer", prices[number]))
      renamed.push(paid(date, "Insurer {number}", prices[number]))
    }
  }

  expect outline.of(books_of(policies)).sorted() == outline.of(books_of(renamed)).sorted()
}

test "a quarterly bill stays one bill, unless its price just alternates" (seed: u32) {
  var dice = random.new(seed)
  (start, count) = (shifted(day("2020-01-01"), dice.below(365)), dice.between(5, 13))

  // Its prices come back with the seasons, or by chance.
  drawn = List.filled_by(
    [4, count][dice.below(2)],
    _ => [90_00, 90_00, 150_00, 110_00, 210_00][dice.below(5)],
  )
  prices = List.filled_by(count, at => drawn[at % drawn.size])
  steps = List.filled_by(count - 2, at => (prices[at], prices[at + 2]))
  if steps.all(((a, b)) => are_similar(a, b)) { return }

  water = List.filled_by(count, at => paid("{due_date(start, 4, at)}", "Water", prices[at]))
  expect books_of(water).streams.map(it => it.source.pattern) == [:bill(:quarterly, 0)]
}

test "two policies stay apart through a rise, beside a fee, or beside a monthly bill" {
  var policies =
    in_both_years("Insurer", [("02-10", 600_00), ("05-20", 1_200_00), ("08-10", 600_00)])
  if each(true, false) { policies[5].cents = 630_00 }
  (others, found): (List<Transaction>, List<Text>) = each(
    ([], []),

    // On the empty beat, it can't be told from a quarterly bill's cheap season until it's set.
    (
      [Transaction { ..paid("2025-11-15", "Insurer", 25_00), choice: :one_time }],
      ["one_time x1 adds 0"],
    ),
    ([paid("2025-10-01", "Insurer", 25_00)], ["one_time x1 adds 0"]),
    ([paid("2026-03-01", "Insurer", 200_00)], ["one_time x1 adds 0"]),
    (paid_monthly("2025-01-05", "Insurer", List.filled(24, 20_00)), ["monthly x24 adds 2000"]),
  )
  expect outline.of(books_of(two_years_of_rent() + policies + others), merchant: "Insurer").sorted()
    == (found + ["half_yearly x4 adds 10000", "yearly x2 adds 10000"]).sorted()
}

test "a monthly bill whose prices come back each year is one bill, even with a break" {
  months = each(5, 8, 12)
  prices = List.filled_by(months, at => 100_00 + at * 9_00)
  gas = ["2025-01-12", "2026-01-12"].flat_map(it => paid_monthly(it, "Gas", prices))
  expect books_of(gas).streams.map(it => it.source.pattern) == [:bill(:monthly, 0)]
}

test "three policies that fill every quarter are one bill, until one of them ends" {
  policies = [("02-10", 2, 600_00), ("05-12", 1, 1_200_00), ("11-12", 1, 300_00)].flat_map(
    ((on, times, cents)) => List.filled_by(
      3 * times,
      at => paid("{due_date(day("2024-{on}"), times, at)}", "Insurer", cents),
    )
  )
  expect outline.of(books_of(policies)) == ["quarterly x12 adds 22500"]
  ended = policies.filter(it => it.date != day("2026-05-12"))
  expect outline.of(books_of(ended))
    == ["half_yearly x6 adds 10000", "yearly x2 adds 0", "yearly x3 adds 2500"]
}

test "a quarterly bill isn't three bills because one of its seasons became much dearer" {
  prices =
    List.filled_by(12, at => if at % 2 == 0 { 150_00 } else if at < 6 { 90_00 } else { 210_00 })
  water =
    List.filled_by(12, at => paid("{due_date(day("2024-02-10"), 4, at)}", "Water", prices[at]))
  expect books_of(water).streams.map(it => it.source.pattern) == [:bill(:quarterly, 0)]
}
