import random
import ./helpers { books_of, day, paid, paid_every, paid_monthly, year_of_gas }
import ./months { Month }
import ./transaction { Transaction }

// Each month's heating, as a percentage of January's.
const heating = [100, 90, 55, 20, 5, 0, 0, 0, 1, 12, 45, 85]

// One to three years of a heating bill, whose winter costs up to forty times its summer. It starts
// in any season, and may rest at a flat charge while the heating is off.
fn draw_heating_bill(edit dice: random.Rng, months_apart: Int) -> List<Transaction> {
  (summer, winter) = (dice.between(10_00, 40_00), dice.between(50_00, 400_00))
  (first_month, due_day) = (dice.below(12), dice.between(1, 31))
  (delay, rests) = (dice.below(4), dice.chance(0.3))
  count = dice.between(max(12 / months_apart, 5), 36 / months_apart)
  var payments = List<Transaction>()
  for number in 0..count {
    due = day("2024-01-01").with_day(due_day).plus_months(first_month + number * months_apart)
      else panic("it's within four years")
    used = heating[due.month - 1]
    metered = (summer + winter * used / 100) * dice.between(85, 115) / 100
    payments.push(Transaction {
      date: due.plus_days(dice.between(0, delay)) else panic("it's within four years"),
      merchant: "Gas",
      category: "Home",
      cents: if rests and used <= 20 { summer } else { metered },
    })
  }

  payments
}

test "a bill that keeps its rhythm loses no payment to the seasons" (seed: u32) {
  var dice = random.new(seed)
  books = books_of(draw_heating_bill(edit dice, each(1, 3)))
  expect books.streams.size == 1 and books.streams[0].source.pattern is :bill(_, _)
  for month in books.period.months() { expect Month.of(books, month).due_to(:extra) == 0 }
}

test "a repair on any day leaves a heating bill as it was" (seed: u32) {
  var dice = random.new(seed)
  payments = draw_heating_bill(edit dice, each(1, 3))
  near = payments[each(0, dice.below(payments.size), payments.size - 1)]
  repair = Transaction {
    ..near,
    date: near.date.plus_days(dice.between(-20, 20)) else panic("it's within four years"),
    cents: 2_500_00,
  }

  streams = books_of(payments + [repair]).streams.sorted_by(it => it.entries.size)
  expect streams.map(it => it.entries.map(entry => entry.transaction)) == [[repair], payments]
  expect streams[0].source.pattern == :one_time
  expect streams[1].ordinary() == books_of(payments).ordinary().total()
}

test "a heating bill's ordinary month is a twelfth of its last year" (seed: u32) {
  var dice = random.new(seed)
  payments = draw_heating_bill(edit dice, 1)
  year = payments.last_items(12).sum(it => it.cents)
  expect (books_of(payments).ordinary().total() * 12 - year).abs() <= 6
}

// The amounts that aren't in any bill.
fn left_out(transactions: [Transaction]) -> List<Int> {
  books_of(transactions)
    .entries()
    .filter(it => it.source.pattern is not :bill(_, _))
    .map(it => it.cents())
}

test "a fee or a repair on any day of the year stays out of a punctual bill" {
  cents = each(3_00, 400_00, 900_00)
  for date in day("2026-01-01").through(day("2026-12-31")) {
    expect left_out(year_of_gas() + [paid("{date}", "Gas", cents)]) == [cents]
  }
}

test "summer stays in a bill whose middle payment is a winter's" {
  dollars = [310, 290, 260, 220, 140, 18, 12, 13, 60, 210, 270, 300]
  expect left_out(paid_monthly("2026-01-12", "Gas", dollars.map(it => it * 100))).is_empty()
}

test "winter stays in the bill beside a missed month" {
  var gas = year_of_gas()
  _ = gas.remove(each(0..12))
  expect left_out(gas).is_empty()
}

test "a winter's payment stays in the bill when it's late" {
  var gas = year_of_gas()
  edit late = gas[each(1, 11)]
  late.date = late.date.with_day(24)
  expect left_out([paid("2025-12-12", "Gas", 225_00)] + gas).is_empty()
}

test "a handset stays out of a set price, even in the place of a payment" {
  var phone = paid_monthly("2026-01-08", "Phone", List.filled(12, 50_00))
  phone[each(0..12)].cents = 900_00
  expect left_out(phone) == [900_00]
}

test "a handset stays out of a year's metered bill, even on the beat before or after it" {
  phone = paid_monthly("2026-01-08", "Phone", List.filled_by(12, at => 50_00 + at % 5 * 1_25))
  expect left_out(phone + [paid(each("2025-12-08", "2027-01-08"), "Phone", 900_00)]) == [900_00]
}

test "a trial's price isn't a season" {
  amounts = List.filled(each(1..=3), 1_00) + List.filled(9, 50_00)
  expect books_of(paid_monthly("2026-01-08", "News", amounts)).ordinary().total() == 50_00
}

test "a metered bill's only payment of a month belongs to it, however dear or cheap" {
  var gas = year_of_gas()
  gas[each(0..12)].cents = each(4_00, 900_00)
  expect left_out(gas).is_empty()
}

test "a set price takes in up to four times itself, and down to a quarter" {
  var phone = paid_monthly("2026-01-08", "Phone", List.filled(12, 50_00))
  (near, far) = each((200_00, 200_01), (12_50, 12_49))
  phone[5].cents = near
  expect left_out(phone).is_empty()

  phone[5].cents = far
  expect left_out(phone) == [far]
}

test "after twelve payments, and not eleven, the next can't be over three times each of them" {
  expect left_out(year_of_gas() + [paid("2027-01-12", "Gas", 780_00)]).is_empty()
  expect left_out(year_of_gas() + [paid("2027-01-12", "Gas", 780_01)]) == [780_01]
  expect left_out(year_of_gas()[1..].list() + [paid("2027-01-12", "Gas", 780_01)]).is_empty()
}

test "of two purchases on a beat the nearer is taken, unless it's far and triples the last" {
  var gas = year_of_gas()
  gas[11].date = day("2026-12-14")
  expect left_out(gas + [paid("2026-12-12", "Gas", 390_00)]) == [230_00]
  expect left_out(gas + [paid("2026-12-12", "Gas", 390_01)]) == [390_01]
}

test "a set price has seasons once it's away for three months" {
  summer = List.filled(5, 20_00)
  books = books_of(paid_monthly("2026-07-12", "Gas", summer + List.filled(3, 100_00) + summer))
  expect books.streams.map(it => it.source.kind()) == [:monthly]
  expect left_out(paid_monthly("2026-07-12", "Gas", summer + List.filled(2, 100_00) + summer))
    == [100_00, 100_00]
}

test "a flat charge counts at its average once it has three different prices well above it" {
  (winter, ordinary) = each(
    ([50_00, 60_00, 70_00], 30_00),
    ([50_00, 65_00, 65_00], 20_00),
    ([22_00, 24_00, 26_00], 20_00),
  )
  gas = paid_monthly("2026-03-12", "Gas", List.filled(9, 20_00) + winter.list())
  expect books_of(gas).ordinary().total() == ordinary
}

test "oil that's bought dear in winter and cheap in summer counts at a twelfth of its year" {
  oil = paid_every(182, "2024-01-10", "Oil", [900_00, 300_00, 900_00, 300_00, 900_00, 300_00])
  books = books_of(oil[..each(5, 6)])
  expect books.ordinary().total() == 100_00 and books.at_latest_prices() == 100_00
}

test "a rarer bill that has the same seasons each year counts at a twelfth of its year" (
  seed: u32,
) {
  var dice = random.new(seed)
  times = each(2, 4)

  // It's at a flat charge for all but one or two of each year's payments.
  var year = List.filled(times, dice.between(20_00, 400_00))
  for _ in 0..times / 2 { year[dice.below(times)] += dice.between(1, 900_00) }

  amounts = List.filled_by(dice.between(5, 12), at => year[at % times])
  books = books_of(paid_every(365 / times, "2021-01-10", "Oil", amounts))

  // Two prices that alternate are two yearly bills, and each is rounded by itself.
  if times == 2 {
    expect books.ordinary().total() == year.sum(it => (it + 6) / 12)
  } else {
    expect (books.ordinary().total() * 12 - year.sum()).abs() <= 8
  }

  expect books.at_latest_prices() == books.ordinary().total()
}

test "a rarer bill whose price only rises still shows the rise" {
  books = books_of(paid_every(182, "2024-01-10", "Insurer", [540_00, 570_00, 600_00, 660_00]))
  expect books.ordinary().total() == 100_00 and books.at_latest_prices() == 110_00
}
