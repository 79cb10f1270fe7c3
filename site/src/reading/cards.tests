// A card whose export is shorter than that of the account which pays it.
import random
import time
import ../rules/books { Books }
import ../rules/helpers as fixtures { day, due_date, shifted }
import ../rules/months { Month }
import ./helpers { books_in, card_header, checking_header, each_month, visa, year, year_of_autopay }
import ./pasted { Pasted }

fn month_of(books: Books, date: Str) -> Month { Month.of(books, day(date).year_month()) }

test "a card counts once, however much of its export is here" {
  (from, to) = each(("01-01", "09-30"), ("10-26", "12-31"), ("01-01", "12-31"))
  books = books_in(Pasted { text: year_of_autopay() + visa(from, to) })
  expect books.ordinary().total() == 1_075_00
  expect month_of(books, each("2026-04-01", "2026-11-01")).paid.total() == 1_075_00
}

test "with no export of the card, its payments are a bill" {
  books = books_in(Pasted { text: year_of_autopay() })
  expect books.ordinary().total() == 1_075_00
  expect books.streams
      .filter(it => it.source.merchant == "Visa Autopay")
      .map(it => (it.source.kind(), it.ordinary()))
    == [(:monthly, 75_00)]
}

data Dated { date: time.Date, description: Text, dollars: Int }

fn export_of(header: Str, rows: [Dated]) -> Text {
  "{header}\n{rows.map(it => "{it.date},{it.description},{it.dollars}\n").join("")}"
}

fn monthly(first: time.Date, description: Str, dollars: [Int]) -> List<Dated> {
  List.filled_by(dollars.size, at => Dated {
    date: due_date(first, 12, at),
    description,
    dollars: dollars[at],
  })
}

test "wherever a card's exports begin and end, paying it adds only to the month it's paid in" (
  seed: u32,
) {
  var dice = random.new(seed)
  start = day("2025-01-01")
  swing = [0, 700][dice.below(2)]
  amounts = List.filled_by(24, _ => 301 + dice.between(0, swing))
  payments = monthly(shifted(start, dice.between(5, 27)), "Visa Online", amounts)
  received = payments.map(it => Dated {
    date: shifted(it.date, dice.between(-5, 5)),
    description: "Payment",
    dollars: -it.dollars,
  })

  card = received
    + monthly(shifted(start, dice.below(28)), "Gym", List.filled(24, 60))
    + List.filled_by(104, week => Dated {
      date: shifted(start, 7 * week),
      description: "Grocer",
      dollars: dice.between(20, 200),
    })

  // One export, or two with months between them.
  var exports = "", here = List<Dated>(), from = shifted(start, dice.below(300))
  for _ in 0..dice.between(1, 2) {
    to = shifted(from, dice.between(45, 300))
    rows = card.filter(it => from <= it.date <= to)
    exports.add(export_of(checking_header, rows))
    here.append(rows)
    from = shifted(to, dice.between(90, 200))
  }

  rent = monthly(start, "Landlord", List.filled(24, 1_200))
    + [Dated { date: day("2026-12-31"), description: "Deli", dollars: 5 }]
  paired = List.filled_by(24, at => at).filter(at => here.has(received[at])).map(at => payments[at])
  [all, fewer] = [payments, paired].map(it => books_in(Pasted {
    text: export_of(card_header, rent + it) + exports,
  })) else panic("there are two")

  expect all.ordinary() == fewer.ordinary() and all.one_time_average() == fewer.one_time_average()
  for month in all.period.months() {
    unpaired = payments.filter(it => it.date.year_month() == month and not paired.has(it))
    expect Month.of(all, month).paid.total()
      == Month.of(fewer, month).paid.total() + unpaired.sum(it => it.dollars * 100)
  }
}

test "rent that pairs with a card's payment by chance stays in the ordinary month" {
  card = visa("01-01", each("03-31", "09-30")) + "2026-02-02,Payment,-1000.00\n"
  pasted = Pasted { text: year() + card }
  expect pasted.read().transfers.size == 1 and books_in(pasted).ordinary().total() == 1_075_00
}

test "payments to a card that isn't here count, though they're described as another's are" {
  other = each_month(10, "Visa Autopay,200.00", months: 12)
  books = books_in(Pasted { text: year_of_autopay() + other + visa("01-01", "12-31") })
  expect books.ordinary().total() == 1_275_00
}
