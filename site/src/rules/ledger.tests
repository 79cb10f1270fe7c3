import random
import ./helpers { draw_statement, paid, paid_every, shifted }
import ./kinds { Cadence }
import ./split { Split, split_by_kind }

fn kinds_of(transactions: [Transaction]) -> List<Kind> {
  classify(transactions).map(it => it.source.kind())
}

test "two similar purchases are one-time, until a third makes them a monthly bill" {
  two: List<Transaction> = [paid("2026-01-05", "Gym", 40_00), paid("2026-02-05", "Gym", 40_00)]
  expect kinds_of(two) == [:one_time, :one_time]
  expect kinds_of(two + [paid("2026-03-05", "Gym", 40_00)]) == [:monthly, :monthly, :monthly]

  false_third = each(
    paid("2026-03-05", "Gym", -40_00),
    paid("2026-03-05", "Gym", 0),
    paid("2026-02-05", "Gym", 40_00),
    paid("2026-03-05", "Pool", 40_00),
    paid("2026-03-05", "Gym", 40_00, category: "Clothes"),
    paid("2026-02-19", "Gym", 3_50),
  )
  expect kinds_of(two + [false_third]) == [:one_time, :one_time, :one_time]
}

test "a proposed bill that's one payment short is one-time, whatever else its merchant sold" {
  (cadence, least) = each(
    (Cadence.weekly, 4),
    (Cadence.fortnightly, 4),
    (Cadence.monthly, 3),
    (Cadence.twice_monthly, 6),
    (Cadence.quarterly, 3),
    (Cadence.half_yearly, 3),
    (Cadence.yearly, 2),
  )
  bill = List.filled(least, Proposal { pattern: :bill(cadence, 0) })
  var purchases = paid_every(30, "2026-01-05", "Gym", List.filled(least, 40_00))
  var unrefunded = List.filled(least, 1)
  expect established_sources(purchases, unrefunded, bill).map(it => it.pattern)
    == bill.map(it => it.pattern)

  var short = copy bill
  short[0].pattern = each(Pattern.one_time, Pattern.bill(cadence, 1))
  expect established_sources(purchases, unrefunded, short).all(it => it.pattern == :one_time)

  (purchases[0].cents, unrefunded[0]) = each((0, 1), (-40_00, 1), (40_00, 0))
  expect established_sources(purchases, unrefunded, bill).all(it => it.pattern == :one_time)
}

test "a matched refund takes its purchase's category, and an unmatched one keeps its own" {
  entries = classify([
    paid("2026-02-02", "Store", -60_00, category: "Refunds"),
    paid("2026-01-20", "Store", 60_00, category: "Clothes"),
    paid("2026-01-25", "Store", 80_00, category: "Toys"),
    paid("2026-02-03", "Store", -95_00, category: "Refunds"),
  ])
  expect entries.map(it => it.source.category) == ["Clothes", "Clothes", "Toys", "Refunds"]
  expect entries.map(it => it.refund_of) == [1, none, none, none]
}

test "the kinds add up, with a refunded payment coming off its bill" {
  entries = classify([
    paid("2026-03-05", "Gym", 40_01), paid("2026-01-05", "Gym", 40_01),
    paid("2026-02-05", "Gym", 40_01),
    paid("2026-03-09", "Gym", -10_00),
    paid("2025-02-01", "Insurer", 500_00), paid("2026-02-03", "Insurer", 540_00),
    paid("2026-01-02", "Deli", 7_10), paid("2026-01-13", "Deli", 9_20),
    paid("2026-01-22", "Deli", 6_30), paid("2026-02-10", "Deli", 8_40),
    paid("2026-02-14", "Deli", 180_00),
  ])
  expect split_by_kind(entries)
    == Split { monthly: 110_03, yearly: 1_040_00, habit: 31_00, one_time: 180_00 }
}

// Where each transaction ends up, in an order that doesn't depend on the statement's.
fn places(transactions: [Transaction]) -> List<Text> {
  classify(transactions)
    .map(
      it => "{it.date()} {it.source.merchant} {it.cents()}: "
        + "{it.source.category}, {it.source.kind().name}, bought on {it.bought_on}"
    )
    .sorted()
}

test "no transaction's place depends on the order of the rows" (seed: u32) {
  var dice = random.new(seed)
  statement = draw_statement(edit dice)
  expect places(statement.reversed()) == places(statement)
}

test "the bills are those that there'd be without the purchases that were refunded in full" (
  seed: u32,
) {
  var dice = random.new(seed)
  var statement = draw_statement(edit dice)
  for bought in statement.filter(it => it.cents > 1 and dice.chance(0.15)) {
    part = dice.below(bought.cents)
    for cents in [part, bought.cents - part] {
      statement.push(Transaction {
        ..bought,
        date: shifted(bought.date, dice.below(3)),
        cents: -cents,
      })
    }
  }

  entries = classify(statement)
  var kept = List<Entry>()
  for at, entry in entries {
    if entry.cents() + entries.sum(it => if it.refund_of == at { it.cents() } else { 0 }) > 0 {
      kept.push(Entry { ..entry, position: kept.size })
    } else if entry.cents() > 0 {
      expect entry.source.pattern is not :bill(_, _)
    }
  }

  expect classify(kept.map(it => it.transaction)).filter(it => it.source.pattern is :bill(_, _))
    == kept.filter(it => it.source.pattern is :bill(_, _))
}

test "a proposed bill is one-time if none of its payments was filed under its category" {
  purchases = paid_every(30, "2026-01-05", "Gym", List.filled(3, 40_00))
  bill = List.filled(3, Proposal { pattern: :bill(:monthly, 0), category: "Fun" })
  expect established_sources(purchases, [1, 1, 1], bill)
    == List.filled(3, Source { merchant: "Gym", category: "Home", pattern: :one_time })
}
