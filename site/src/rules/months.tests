import random
import ./days { days_by_month }
import ./focus { Focus }
import ./ledger { classify }
import ./split { split_by_kind }
import ./helpers { books_of, day, draw_statement, paid, paid_every, paid_monthly }
import ./transaction { Transaction }

// Returns the month's timing, prices and extra spending.
fn causes(transactions: [Transaction], month: Str) -> List<Int> {
  found = Month.of(books_of(transactions), day("{month}-01").year_month())
  Cause.all.map(cause => found.due_to(cause))
}

test "a yearly bill is timing in every month, and its rise is prices" {
  insurance =
    paid_every(365, "2025-03-01", "Insurer", [1_200_00, 1_320_00]) + [paid("2025-01-01", "Shop", 1)]
  expect causes(insurance, "2026-03") == [1_100_00, 120_00, 0]
  expect causes(insurance, "2025-08") == [-100_00, 0, 0]
  expect causes(insurance, "2025-02") == [-100_00, 0, 0]
  expect Month.of(books_of(insurance), day("2026-03-01").year_month()).evened_out
    == Split { yearly: 220_00 }
}

test "a fifth Thursday is timing" {
  lessons = paid_every(7, "2026-01-01", "Piano", List.filled(9, 30_00))
  expect causes(lessons, "2026-01") == [20_00, 0, 0]
  expect causes(lessons, "2026-02") == [-10_00, 0, 0]
}

test "rent that slips over the end of a month is timing in both months" {
  rent = ["01-01", "01-30", "03-01", "04-01"].map(it => paid("2026-{it}", "Rent", 900_00))
  expect causes(rent, "2026-01") == [900_00, 0, 0]
  expect causes(rent, "2026-02") == [-900_00, 0, 0]
}

test "only what wasn't refunded is extra spending" {
  coat: List<Transaction> = [
    paid("2026-01-28", "Shop", 200_00), paid("2026-02-06", "Shop", -150_00),
  ]
  expect causes(coat, "2026-01") == [150_00, 0, 50_00]
  expect causes(coat, "2026-02") == [-150_00, 0, 0]
}

test "half a month of a habit isn't mistaken for thrift" {
  visits = paid_every(11, "2026-03-02", "Deli", [20_00, 40_00, 30_00, 25_00, 35_00])
  expect causes(visits, "2026-03") == [0, 0, -10_00]
  expect causes(visits, "2026-04") == [-50_00, 0, 10_00]
}

test "a bill that hadn't started, or has since stopped, isn't timing" {
  bills = paid_monthly("2026-01-01", "Gym", List.filled(3, 40_00))
    + paid_monthly("2026-05-01", "Pool", List.filled(3, 25_00))
  expect causes(bills, "2026-02") == [0, 0, 15_00]
  expect causes(bills, "2026-04") == [0, 0, -25_00]
  expect causes(bills, "2026-06") == [0, 0, 0]
}

test "any transactions are explained to the cent, whatever their order" (
  runs: List<(u8, u8, u8, i8, Bool)>,
) {
  transactions = runs.first_items(8).flat_map(
    ((start, gap, count, dollars, is_shop)) => paid_every(
      Int(gap),
      "{day("2026-01-01").plus_days(Int(start)) else panic("that's in 2026")}",
      if is_shop { "Shop" } else { "Club" },
      List.filled(count % 7, Int(dollars) * 101),
    )
  )
  books = Books.of(transactions) else return
  ordinary = books.ordinary()
  months = books.period.months().map(month => Month.of(books, month))
  expect months.sum(it => ordinary.total() + it.reasons.sum(reason => reason.cents))
    == transactions.sum(it => it.cents)
  expect books_of(transactions.reversed()).ordinary() == ordinary
}

test "whatever's picked, the chart and the calendar show each of its transactions once" (
  seed: u32,
) {
  var dice = random.new(seed)
  statement = draw_statement(edit dice)
  entries = classify(statement)
  picked = entries[0].source
  (focus, shown) = match each(0..4) {
    0 => (Focus {}, entries)
    1 => (Focus { kind: picked.kind() }, entries.filter(it => it.source.kind() == picked.kind()))
    2 => (
      Focus { category: picked.category },
      entries.filter(it => it.source.category == picked.category),
    )
    else => (
      Focus { merchant: picked.merchant },
      entries.filter(it => it.source.merchant == picked.merchant),
    )
  }

  books = focus.narrow(books_of(statement))
  bars = books.period.months().map(it => Month.of(books, it))
  expect bars.sum(it => it.paid.total()) == shown.sum(it => it.cents())

  calendar = days_by_month(books.entries())
  for bar in bars {
    days = calendar.get(bar.month) else []
    expect split_by_kind(days.flat_map(it => it.entries)) == bar.paid
    for square in days {
      expected = shown.filter(it => it.date() == square.date)
      expect square.entries.size == expected.size
        and square.total() == expected.sum(it => it.cents())
      expect expected.map(it => it.cents().abs()).max() == square.entries[0].cents().abs()
    }
  }
}

test "a statement with the newest rows first has the same ordinary month" {
  statement = paid_every(71, "2026-01-01", "Club", List.filled(3, -2_02))
    + paid_every(31, "2026-01-22", "Club", List.filled(2, 2_02))
    + paid_every(2, "2026-01-01", "Club", List.filled(3, 1_01))
  expect books_of(statement.reversed()).ordinary() == books_of(statement).ordinary()
}

test "a new bill has started in the month of its first payment" {
  bills = paid_monthly("2026-05-01", "Pool", [20_00, 25_00, 25_00, 25_00])
    + [paid("2026-01-01", "Shop", 1)]
  expect causes(bills, "2026-05") == [0, -5_00, 0]
}

test "the years between two spells at a gym aren't timing" {
  spells =
    ["2023-01-05", "2026-01-05"].flat_map(it => paid_monthly(it, "Gym", List.filled(3, 40_00)))
  expect causes(spells, "2024-06") == [0, 0, -40_00]
}

test "over whole years, a bill's timing comes to nothing, whatever pause it had" (seed: u32) {
  var dice = random.new(seed)
  apart = each(1, 3, 6, 12)

  // It's paid for a while, not at all for a while, and then for three years.
  (before, skipped) = (dice.between(3, 8), [0, dice.between(2, 40)][dice.below(2)] / apart * apart)
  months = List.filled_by(before, at => at * apart)
    + List.filled_by(36 / apart, at => (before + at) * apart + skipped)
  payments = months.map(
    it => paid("{day("2010-01-03").plus_months(it) else panic("it's by 2030")}", "Club", 120_00)
  )

  // This takes the statement to the end of what the last payment covers.
  end = day("2010-01-28").plus_months(before * apart + skipped + 35) else panic("it's by 2030")
  books = books_of(payments + [paid("{end}", "Deli", 0)])
  bars = books.period.months().map(it => Month.of(books, it))
  expect books.ordinary().total() == 120_00 / apart
  expect bars.sum(it => it.evened_out.total()) == payments.sum(it => it.cents)
}

test "a summer's break that's spread over the year is timing" {
  terms =
    ["2024-09-05", "2025-09-05"].flat_map(it => paid_monthly(it, "School", List.filled(9, 400_00)))
  expect causes(terms, "2025-07") == [-300_00, 0, 0]
}
