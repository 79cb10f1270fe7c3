import random
import time
import ./books { Books }
import ./endings { early_endings }
import ./stream { Stream }
import ./transaction { Choice, Purchase, Transaction }

pub fn day(text: Str) -> time.Date { time.Date.parse(text) else panic("that isn't a date") }

pub fn paid(date: Str, merchant: Str, cents: Int, category: Str = "Home") -> Transaction {
  Transaction { date: day(date), merchant, category, cents }
}

pub fn purchases_on(rows: [(Str, Int)]) -> List<Purchase> {
  sorted = rows.sorted_by(it => day(it.0))
  List.filled_by(sorted.size, at => Purchase {
    position: at,
    date: day(sorted[at].0),
    cents: sorted[at].1,
  })
}

// One purchase for each amount, with the first on January 5, 2026.
pub fn purchases_every(days: Int, amounts: [Int]) -> List<Purchase> {
  List.filled_by(amounts.size, at => Purchase {
    position: at,
    date: day("2026-01-05").plus_days(days * at) else panic("that's too far ahead"),
    cents: amounts[at],
  })
}

// One payment for each amount, a month apart.
pub fn paid_monthly(
  first: Str,
  merchant: Str,
  amounts: [Int],
  category: Str = "Home",
) -> List<Transaction> {
  List.filled_by(amounts.size, at => {
    date = day(first).plus_months(at) else panic("that's too far ahead")
    Transaction { date, merchant, category, cents: amounts[at] }
  })
}

pub fn paid_every(
  days: Int,
  first: Str,
  merchant: Str,
  amounts: [Int],
  category: Str = "Home",
) -> List<Transaction> {
  List.filled_by(amounts.size, at => {
    date = day(first).plus_days(days * at) else panic("that's too far ahead")
    Transaction { date, merchant, category, cents: amounts[at] }
  })
}

pub fn books_of(transactions: [Transaction]) -> Books {
  Books.of(transactions) else panic("there are no transactions")
}

// As the page has them, with an account that ends early judged up to its own last day.
pub fn books_with_endings(transactions: [Transaction]) -> Books {
  Books.of(transactions, endings: early_endings(transactions))
    else panic("there are no transactions")
}

// What an outline can say of a stream. Its `rhythm` is its kind, unless it's a bill.
pub type Detail = merchant | category | rhythm | count | ordinary | latest | dates

// A way to describe streams. By default, "monthly x12 adds 10000" is a bill with twelve
// transactions that adds $100 to an ordinary month.
pub data Outline {
  details: List<Detail> = [:rhythm, :count, :ordinary],
  has_only_bills: Bool = false,
}

pub const outline = Outline {}

// A line for each stream, or for each of one merchant's, with the oldest first.
pub fn Outline.of(self, books: Books, merchant: Str? = none) -> List<Text> {
  books.streams
    .filter(it => merchant is none or merchant == it.source.merchant)
    .filter(it => not @has_only_bills or it.source.pattern is :bill(_, _))
    .sorted_by(it => it.entries[0].date())
    .map(stream => @details.map(it => it.describe(stream)).join(" "))
}

fn Detail.describe(self, stream: Stream) -> Text {
  source = stream.source
  match self {
    :merchant => source.merchant
    :category => source.category
    :rhythm => if source.pattern is :bill(cadence, _) { cadence.name } else { source.kind().name }
    :count => "x{stream.entries.size}"
    :ordinary => "adds {stream.ordinary()}"
    :latest => "lately {stream.at_latest_price()}"
    :dates => stream.entries.map(it => "{it.date()}").join(" ")
  }
}

// A household that's small enough to work out by hand. It covers March 2025 to April 2026, and its
// ordinary month is $1,000 of rent, $100 of insurance, $130 of piano and $90 at the deli.
pub fn small_household() -> List<Transaction> {
  paid_monthly("2025-03-01", "Landlord", List.filled(12, 1_000_00) + [1_050_00, 1_050_00])
    + paid_every(365, "2025-03-10", "Insurer", [1_200_00, 1_320_00])
    + paid_monthly("2025-03-15", "Gym", List.filled(3, 40_00), category: "Fun")
    + paid_every(7, "2026-03-05", "Piano", List.filled(9, 30_00), category: "Fun")
    + paid_every(11, "2026-03-02", "Deli", [20_00, 45_10, 50_00, 25_00, 39_90], category: "Food")
    + [
      paid("2026-03-10", "Outfitter", 300_00, category: "Clothes"),
      paid("2026-04-03", "Outfitter", -60_00, category: "Refunds"),
    ]
}

// $1,000 on the 1st of each month, and nothing else.
pub fn rent_in(year: Int) -> List<Transaction> {
  paid_monthly("{year}-01-01", "Landlord", List.filled(12, 1_000_00))
}

// The rent for all of 2026, and a last purchase that makes December whole.
pub fn year_of_rent() -> List<Transaction> {
  rent_in(2026) + [paid("2026-12-30", "Deli", 5_00, category: "Food")]
}

pub fn two_years_of_rent() -> List<Transaction> { rent_in(2025) + year_of_rent() }

// The rent for three months, and $750 of groceries.
pub fn quarter_of_groceries() -> List<Transaction> {
  visits = [
    ("01-03", 40), ("01-14", 65), ("01-19", 95), ("02-09", 120), ("02-12", 80), ("02-21", 150),
    ("03-06", 55), ("03-23", 35), ("03-30", 110),
  ]
  paid_monthly("2026-01-01", "Landlord", List.filled(3, 1_000_00)) + visits.map(
    ((date, dollars)) => paid("2026-{date}", "Grocer", dollars * 100, category: "Food")
  )
}

// Sets the purchases that have one of these prices.
pub fn set_to(transactions: [Transaction], choice: Choice, prices: [Int]) -> List<Transaction> {
  transactions.map(it => if prices.has(it.cents) { Transaction { ..it, choice } } else { it })
}

// A cold climate's gas, on the 12th of each month of 2026. It comes to $1,256.
pub fn year_of_gas() -> List<Transaction> {
  dollars = [260, 240, 150, 70, 35, 24, 22, 22, 25, 48, 130, 230]
  paid_monthly("2026-01-12", "Gas", dollars.map(it => it * 100))
}

// $600 of daycare on these days of every month of 2026.
pub fn year_of_daycare(days: [Int]) -> List<Transaction> {
  days
    .flat_map(it => paid_monthly("2026-01-{it.zero_pad(2)}", "Daycare", List.filled(12, 600_00)))
    .sorted_by(it => it.date)
}

pub fn shifted(date: time.Date, days: Int) -> time.Date {
  date.plus_days(days) else panic("that's too far off")
}

// Bills, shopping and refunds that get in each other's way, since they share a few merchants,
// categories and prices. They're in no order.
pub fn draw_statement(edit dice: random.Rng) -> List<Transaction> {
  var rows = List<Transaction>()
  for _ in 0..dice.between(1, 6) { rows.append(draw_run(edit dice)) }
  for _ in 0..dice.below(12) {
    bought = copy rows[dice.below(rows.size)]
    rows.push(Transaction {
      date: shifted(bought.date, [0, 1, 30, 120, 121, dice.between(-5, 130)][dice.below(6)]),
      merchant: bought.merchant,
      category: ["Refunds", "Home"][dice.below(2)],
      cents: -[bought.cents.abs(), 15_00, 30_00][dice.below(3)],
    })
  }

  dice.shuffle(edit rows)
  rows
}

// Up to fourteen purchases from one merchant, on a rhythm or on none.
fn draw_run(edit dice: random.Rng) -> List<Transaction> {
  var run = paid_every(
    [0, 7, 14, 15, 30, 30, 91, 365, dice.below(60)][dice.below(9)],
    "{shifted(day("2024-01-01"), dice.below(70))}",
    ["Shop", "Club", "Gas"][dice.below(3)],
    List.filled(dice.between(1, 14), [0, 40_00, 40_00, 45_01, 900_00][dice.below(5)]),
    category: ["Home", "Fun"][dice.below(2)],
  )
  (drift, swing) = ([0, 0, 2, 9][dice.below(4)], [0, 0, 5_00, 300_00][dice.below(4)])
  for edit purchase in run {
    purchase.date = shifted(purchase.date, dice.between(0, drift))
    purchase.cents += dice.between(0, swing)
  }

  run
}

// A slow model of the rule for rows that are dated long after the rest. It keeps the others.
pub fn without_late_rows(rows: [Transaction]) -> List<Transaction> {
  dates = rows.map(it => it.date).sorted()
  for late in [3, 2, 1] {
    before = dates.size - late
    if before < 10 { continue }
    silences = List.filled_by(before, at => time.days_between(dates[at], dates[at + 1]))
    last = silences[before - 1]
    if last > 40 and silences[..before - 1].all(it => last > 3 * it) {
      return rows.filter(it => it.date < dates[before])
    }
  }

  rows.list()
}

// When a bill with this many payments a year is due for the one with this number, counting from 0.
pub fn due_date(start: time.Date, times_a_year: Int, number: Int) -> time.Date {
  if times_a_year > 24 { return shifted(start, 364 / times_a_year * number) }
  month = start.plus_months(number * 12 / times_a_year) else panic("that's too far ahead")
  if times_a_year < 24 or number % 2 == 0 { return month }
  if start.day <= 14 { return month.with_day(start.day + 14) }
  (month.plus_months(1) else panic("that's too far ahead")).with_day(start.day - 14)
}
