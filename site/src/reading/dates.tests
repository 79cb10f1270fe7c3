import ../rules/helpers { day }

test "a date with its year first or its month in words reads the same in either order" {
  cell = each(
    "2026-03-05",
    "2026/3/5",
    "2026-03-05T23:10:00Z",
    "5 Mar 2026",
    "05-MAR-26",
    "March 5, 2026",
  )
  expect read_date(cell, each(DateOrder.month_first, DateOrder.day_first)) == day("2026-03-05")
}

test "a date in figures follows the order" {
  expect read_date("3/5/26", :month_first) == day("2026-03-05")
  expect read_date("03.05.2026 14:30", :day_first) == day("2026-05-03")
}

test "what isn't a date is refused" {
  expect read_date(
    each("", "2026-02-30", "3/5", "1,234.50", "3/5/202", "0026-03-05", "Mars 5 2026"),
    :month_first,
  ) is none
}

test "one date past the twelfth settles the order" {
  expect order_shown_by(["01/02/2026", "13/02/2026"]) == :day_first
  expect order_shown_by(["01/02/2026", "02/13/2026"]) == :month_first
  expect order_shown_by(["01/02/2026"]) is none
}

test "no amount with a thousands mark is a date" {
  order = each(DateOrder.month_first, DateOrder.day_first)
  for whole in 1_000..32_000 { expect read_date("{whole.with_commas()}.26", order) is none }
}
