test "the usual ways to write an amount" {
  expect read_cents(each("1234.5", "$1,234.50", "+1234.50", "1.234,50 €", "1 234,5", "1234.50 DR"))
    == 1_234_50
  expect read_cents(each("-12", "-$12.00", "$-12", "(12.00)", "12.00-", "−12,00", "12.00 cr"))
    == -12_00
  expect read_cents("1,234") == 1_234_00 and read_cents(".05") == 5
}

test "what isn't clearly an amount is refused" {
  expect read_cents(
    each(
      "",
      "$",
      ".",
      "-",
      "--5",
      "1.234",
      "1,23,4.00",
      "12 Main",
      "2026-01-05",
      "1e3",
      "1234567890",
    )
  ) is none
}

test "every amount reads back to the cent" (cents: i32) {
  size = Int(cents).abs()
  sign = if cents < 0 { "-" } else { "" }
  expect read_cents("{sign}{(size / 100).with_commas()}.{(size % 100).zero_pad(2)}") == Int(cents)
}
