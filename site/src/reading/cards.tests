// A card whose export is shorter than that of the account which pays it.
import ../rules/books { Books }
import ../rules/helpers as fixtures { day }
import ../rules/months { Month }
import ./helpers { books_in, visa, year_of_autopay }
import ./pasted { Pasted }

fn month_of(books: Books, date: Str) -> Month { Month.of(books, day(date).year_month()) }

test "a card counts once, however much of its export is here" {
  (from, to) = each(("01-01", "09-30"), ("10-26", "12-31"), ("01-01", "12-31"))
  books = books_in(Pasted { text: year_of_autopay() + visa(from, to) })
  expect books.ordinary().total() == 1_075_00
  expect month_of(books, each("2026-04-01", "2026-11-01")).paid.total() == 1_075_00
}

test "with no export of the card, its payments are a bill" {
  books = books_in(Pasted { text: year_of_autopay() })
  expect books.ordinary().total() == 1_075_00
  expect books.streams
      .filter(it => it.source.merchant == "Visa Autopay")
      .map(it => (it.source.kind(), it.ordinary()))
    == [(:monthly, 75_00)]
}
