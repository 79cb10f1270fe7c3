import ./helpers { purchases_every, purchases_on, shifted }

fn cadence_of(purchases: [Purchase]) -> Cadence? { bill_among(purchases)?.cadence }

fn dates_paid(rows: [(Str, Int)]) -> List<Text> {
  bill = bill_among(purchases_on(rows)) else return []
  bill.payments.map(it => "{it.date.month}/{it.date.day}")
}

test "each cadence is found from its least number of payments, and not from fewer" {
  (days, count, cadence) = each(
    (7, 4, Cadence.weekly),
    (14, 4, Cadence.fortnightly),
    (30, 3, Cadence.monthly),
    (91, 3, Cadence.quarterly),
    (183, 3, Cadence.half_yearly),
    (366, 2, Cadence.yearly),
  )
  expect cadence_of(purchases_every(days, List.filled(count, 9_99))) == cadence
  expect cadence_of(purchases_every(days, List.filled(count - 1, 9_99))) is none
}

test "a monthly bill survives shifting dates and a price rise" {
  purchases = purchases_on([
    ("2026-01-31", 15_49), ("2026-03-03", 15_49), ("2026-03-28", 17_99), ("2026-05-01", 17_99),
  ])
  expect bill_among(purchases) == Bill { cadence: :monthly, payments: purchases }
}

test "a skipped month and a very late payment stay in the bill" {
  dates = [
    "01-05", "02-05", "04-05", "05-05", "06-05", "07-22", "08-05", "09-05", "10-05", "11-05",
  ].map(it => "2026-{it}")
  expect dates_paid(dates.map(it => (it[..], 40_00))).size == 10
}

test "a joining fee and a double charge are left out" {
  expect dates_paid([
    ("2025-12-20", 60_00), ("2026-01-05", 40_00), ("2026-02-05", 40_00), ("2026-02-06", 40_00),
    ("2026-03-05", 40_00), ("2026-04-05", 40_00), ("2026-05-05", 40_00), ("2026-06-05", 40_00),
  ]) == ["1/5", "2/5", "3/5", "4/5", "5/5", "6/5"]
}

test "amounts may swing with the seasons once there are five payments" {
  expect cadence_of(purchases_every(30, [190_00, 120_00, 70_00, 40_00])) is none
  expect cadence_of(purchases_every(30, [190_00, 120_00, 70_00, 40_00, 35_00])) == :monthly
}

test "weekly shopping isn't a bill, since its price varies" {
  expect cadence_of(purchases_every(7, [101_10, 98_20, 104_75, 99_00, 102_30])) is none
}

test "a haircut every five weeks isn't monthly" {
  expect cadence_of(purchases_every(35, List.filled(8, 30_00))) is none
}

test "two purchases a year apart are a bill only if their prices are similar" {
  expect cadence_of(purchases_every(358, [900_00, 1_200_00])) == :yearly
  expect cadence_of(purchases_every(358, [900_00, 1_200_01])) is none
}

test "an unlike third purchase doesn't turn two similar ones into a monthly bill" {
  expect cadence_of(purchases_every(30, [30_00, 30_00, 100_00])) is none
}

test "a payment may shift by its cadence's slack, and by no more" {
  (days, count, slack, cadence) = each(
    (7, 4, 2, Cadence.weekly),
    (14, 4, 2, Cadence.fortnightly),
    (30, 3, 7, Cadence.monthly),
    (91, 3, 10, Cadence.quarterly),
    (182, 3, 14, Cadence.half_yearly),
    (365, 2, 16, Cadence.yearly),
  )
  direction = each(-1, 1)
  var purchases = purchases_every(days, List.filled(count, 9_99))
  purchases[1].date = shifted(purchases[1].date, direction * slack)
  expect bill_among(purchases) == Bill { cadence, payments: purchases }

  purchases[1].date = shifted(purchases[1].date, direction)
  expect bill_among(purchases) is none
}
