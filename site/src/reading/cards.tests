// A card whose export is shorter than that of the account which pays it.
import random
import ../rules/books { Books }
import ../rules/corrections { Correction }
import ../rules/helpers as fixtures { day, paid, paid_every, paid_monthly, shifted }
import ../rules/months { Month }
import ../rules/transaction { Transaction }
import ./helpers {
  as_export, books_in, card_header, checking_header, each_month, visa, year, year_of_autopay,
}
import ./movements { RowKey }
import ./pasted { Pasted }

fn month_of(books: Books, date: Str) -> Month { Month.of(books, day(date).year_month()) }

test "a card counts once, however much of its export is here" {
  (from, to) = each(("01-01", "09-30"), ("10-26", "12-31"), ("01-01", "12-31"))
  books = books_in(Pasted { text: year_of_autopay() + visa(from, to) })
  expect books.ordinary().total() == 1_075_00
  expect month_of(books, each("2026-04-01", "2026-11-01")).paid.total() == 1_075_00
}

test "with no export of the card, its payments are a bill" {
  books = books_in(Pasted { text: year_of_autopay() })
  expect books.ordinary().total() == 1_075_00
  expect books.streams
      .filter(it => it.source.merchant == "Visa Autopay")
      .map(it => (it.source.kind(), it.ordinary()))
    == [(:monthly, 75_00)]
}

test "wherever a card's exports begin and end, paying it adds only to the month it's paid in" (
  seed: u32,
) {
  var dice = random.new(seed)
  start = day("2025-01-01")
  swing = [0, 700][dice.below(2)]
  amounts = List.filled_by(24, _ => 100 * (301 + dice.between(0, swing)))
  payments = paid_monthly("{shifted(start, dice.between(5, 27))}", "Visa Online", amounts)
  received =
    payments.map(it => paid("{shifted(it.date, dice.between(-5, 5))}", "Payment", -it.cents))
  card = received
    + paid_monthly("{shifted(start, dice.below(28))}", "Gym", List.filled(24, 60_00))
    + paid_every(7, "{start}", "Grocer", List.filled_by(104, _ => 100 * dice.between(20, 200)))

  // One export, or two with months between them.
  var exports = "", here = List<Transaction>(), from = shifted(start, dice.below(300))
  for _ in 0..dice.between(1, 2) {
    to = shifted(from, dice.between(45, 300))
    rows = card.filter(it => from <= it.date <= to)
    exports.add(as_export(checking_header, rows))
    here.append(rows)
    from = shifted(to, dice.between(90, 200))
  }

  rent = paid_monthly("{start}", "Landlord", List.filled(24, 1_200_00))
    + [paid("2026-12-31", "Deli", 5_00)]
  paired = List.filled_by(24, at => at).filter(at => here.has(received[at])).map(at => payments[at])
  [all, fewer] = [payments, paired].map(it => books_in(Pasted {
    text: as_export(card_header, rent + it) + exports,
  })) else panic("there are two")

  expect all.ordinary() == fewer.ordinary() and all.one_time_average() == fewer.one_time_average()
  for month in all.period.months() {
    unpaired = payments.filter(it => it.date.year_month() == month and not paired.has(it))
    expect Month.of(all, month).paid.total()
      == Month.of(fewer, month).paid.total() + unpaired.sum(it => it.cents)
  }
}

test "rent that pairs with a card's payment by chance stays in the ordinary month" {
  card = visa("01-01", each("03-31", "09-30")) + "2026-02-02,Payment,-1000.00\n"
  pasted = Pasted { text: year() + card }
  expect pasted.read().transfers.size == 1 and books_in(pasted).ordinary().total() == 1_075_00
}

test "payments to a card that isn't here count, though they're described as another's are" {
  other = each_month(10, "Visa Autopay,200.00", months: 12)
  books = books_in(Pasted { text: year_of_autopay() + other + visa("01-01", "12-31") })
  expect books.ordinary().total() == 1_275_00
}

fn marked_months(pasted: Pasted) -> List<Int> {
  pasted.read()
    .transactions()
    .filter(it => it.card_payment is not none)
    .map(it => Int(it.date.month))
}

test "a merchant pays a card if three in four of the payments that could pair do" {
  (strays, months): (Int, List<Int>) = each((3, [10, 11, 12]), (4, []))
  others = "2026-05-10,Visa Autopay,9.00\n".repeat(strays)
  expect marked_months(Pasted { text: year_of_autopay() + others + visa("01-01", "09-30") })
    == months
}

test "two cards that share a description each count once" {
  other = each_month(10, "Visa Autopay,200.00", months: 12)
  amex = "Date,Payee,Amount\n{each_month(9, "Payment,-200.00", months: 5)}"
    + each_month(2, "Daycare,150.00", months: 5)
    + each_month(3, "Pool,50.00", months: 5)
  books = books_in(Pasted { text: year_of_autopay() + other + visa("07-01", "12-31") + amex })
  expect books.ordinary().total() == 1_275_00
}

test "a card that has had nothing since isn't what the later payments were for" {
  var pasted = Pasted { text: year_of_autopay() + visa("01-01", "09-30") }
  pasted.change_settings("Account 2", it => it.has_nothing_since = true)
  expect marked_months(pasted).is_empty()
}

test "a transfer that was undone is a purchase, even at the end of the card's export" {
  var pasted = Pasted { text: year_of_autopay() + visa("01-01", "09-30") }
  row = RowKey { date: day("2026-09-25"), description: "Visa Autopay", cents: 75_00 }
  pasted.change_settings("Account 1", it => it.undone.push(row))
  expect pasted.read().transfers.size == 8 and marked_months(pasted) == [10, 11, 12]
}

test "what the household says about a card's payment, or its merchant, goes first" {
  var transactions =
    Pasted { text: year_of_autopay() + visa("10-26", "12-31") }.read().transactions()
  corrections = Map.of([Text("Visa Autopay")], it => (it, Correction { treatment: :habit }))
  expect Books.of(transactions, corrections: corrections)?.ordinary().habit == 62_50

  at = transactions.find_where(it => it.card_payment is not none) else panic("there are ten")
  transactions[at].choice = :yearly
  expect Books.of(transactions)?.ordinary().total() == 1_081_25
}
