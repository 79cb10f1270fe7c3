import time
import ./books { Books }
import ./transaction { Purchase, Transaction }

pub fn day(text: Str) -> time.Date { time.Date.parse(text) else panic("that isn't a date") }

pub fn paid(date: Str, merchant: Str, cents: Int, category: Str = "Home") -> Transaction {
  Transaction { date: day(date), merchant, category, cents }
}

pub fn purchases_on(rows: [(Str, Int)]) -> List<Purchase> {
  sorted = rows.sorted_by(it => day(it.0))
  List.filled_by(sorted.size, at => Purchase {
    position: at,
    date: day(sorted[at].0),
    cents: sorted[at].1,
  })
}

// One purchase for each amount, with the first on January 5, 2026.
pub fn purchases_every(days: Int, amounts: [Int]) -> List<Purchase> {
  List.filled_by(amounts.size, at => Purchase {
    position: at,
    date: day("2026-01-05").plus_days(days * at) else panic("that's too far ahead"),
    cents: amounts[at],
  })
}

// One payment for each amount, a month apart.
pub fn paid_monthly(
  first: Str,
  merchant: Str,
  amounts: [Int],
  category: Str = "Home",
) -> List<Transaction> {
  List.filled_by(amounts.size, at => {
    date = day(first).plus_months(at) else panic("that's too far ahead")
    Transaction { date, merchant, category, cents: amounts[at] }
  })
}

pub fn paid_every(
  days: Int,
  first: Str,
  merchant: Str,
  amounts: [Int],
  category: Str = "Home",
) -> List<Transaction> {
  List.filled_by(amounts.size, at => {
    date = day(first).plus_days(days * at) else panic("that's too far ahead")
    Transaction { date, merchant, category, cents: amounts[at] }
  })
}

pub fn books_of(transactions: [Transaction]) -> Books {
  Books.of(transactions) else panic("there are no transactions")
}
