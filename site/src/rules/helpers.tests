import time
import ./transaction { Transaction }

pub fn day(text: Str) -> time.Date { time.Date.parse(text) else panic("that isn't a date") }

pub fn paid(date: Str, merchant: Str, cents: Int, category: Str = "Home") -> Transaction {
  Transaction { date: day(date), merchant, category, cents }
}
