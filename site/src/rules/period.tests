import ./helpers { day }

test "a month is whole if no more than four days are missing at an end" {
  expect Period.around([day("2026-03-27"), day("2026-01-05")])
    == Period { first: day("2026-01-01"), last: day("2026-03-31") }
  expect Period.around([day("2026-03-26"), day("2026-01-06")])
    == Period { first: day("2026-01-06"), last: day("2026-03-26") }
}
