import ./helpers { paid }

fn pairs(transactions: [Transaction]) -> List<(Int, Int)> {
  match_refunds(transactions).matches.map((refund, found) => (refund, Int(found.purchase))).sorted()
}

test "a refund goes to the purchase of the same price, rather than a later one" {
  expect pairs([
    paid("2026-03-01", "Shop", 40_00),
    paid("2026-03-05", "Shop", 90_00),
    paid("2026-03-09", "Shop", -40_00),
  ]) == [(2, 0)]
}

test "a partial refund goes to the latest purchase that's large enough, in any order" {
  expect pairs([
    paid("2026-03-09", "Shop", -25_00),
    paid("2026-03-05", "Shop", 90_00),
    paid("2026-03-07", "Shop", 10_00),
    paid("2026-03-01", "Shop", 40_00),
  ]) == [(0, 1)]
}

test "a partial refund leaves a purchase for its whole refund" {
  expect pairs([
    paid("2026-03-01", "Shop", 90_00),
    paid("2026-03-02", "Shop", 40_00),
    paid("2026-03-03", "Shop", -5_00),
    paid("2026-03-04", "Shop", -40_00),
  ]) == [(2, 0), (3, 1)]
}

test "refunds stop matching once the whole price has come back" {
  expect pairs([
    paid("2026-03-01", "Shop", 50_00),
    paid("2026-03-01", "Shop", -30_00),
    paid("2026-03-03", "Shop", -20_00),
    paid("2026-03-04", "Shop", -1),
  ]) == [(1, 0), (2, 0)]
}

test "a refund comes from the same merchant, in the 120 days after the purchase" {
  purchase = paid("2026-01-01", "Shop", 50_00)
  expect pairs([purchase, paid("2026-05-01", "Shop", -50_00)]) == [(1, 0)]
  expect pairs([purchase, paid("2026-05-02", "Shop", -50_00)]).is_empty()
  expect pairs([purchase, paid("2025-12-31", "Shop", -50_00)]).is_empty()
  expect pairs([purchase, paid("2026-01-02", "Stall", -50_00)]).is_empty()
}

test "of two refunds for one purchase, the earlier gets it, and then the larger" {
  coat = paid("2026-03-01", "Shop", 50_00)
  first = paid("2026-03-05", "Shop", -30_00, category: "Clothes")
  second = each(
    paid("2026-03-06", "Shop", -40_00),
    paid("2026-03-05", "Shop", -25_00),
    paid("2026-03-05", "Shop", -30_00, category: "Refunds"),
  )
  expect pairs([coat, first, second]) == [(1, 0)]
  expect pairs([second, first, coat]) == [(1, 2)]
}

test "of two purchases on one day, a refund goes to the same one in either order" {
  refund = paid("2026-03-05", "Shop", -30_00)
  toy = paid("2026-03-01", "Shop", 50_00, category: "Toys")
  other = paid("2026-03-01", "Shop", each(40_00, 50_00), category: "Clothes")
  expect pairs([other, toy, refund]) == [(2, 1)]
  expect pairs([refund, toy, other]) == [(0, 1)]
}

test "a refund takes the latest purchase in its own category, until those have no room" {
  expect pairs([
    paid("2026-03-01", "Shop", 50_00, category: "Clothes"),
    paid("2026-03-02", "Shop", 50_00, category: "Clothes"),
    paid("2026-03-03", "Shop", 50_00, category: "Toys"),
    paid("2026-03-04", "Shop", -each(30_00, 50_00), category: "Clothes"),
    paid("2026-03-05", "Shop", -each(30_00, 25_00), category: "Clothes"),
    paid("2026-03-06", "Shop", -30_00, category: "Clothes"),
  ]) == [(3, 1), (4, 0), (5, 2)]
}
