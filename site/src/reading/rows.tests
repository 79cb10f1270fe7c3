fn rows_of(text: Str) -> List<Row> { read_runs(text).flat_map(it => it.rows) }

fn summary(text: Str) -> List<Text> {
  rows_of(text).map(row => {
    mark = if row.is_credit { " in" } else { "" }
    "{row.line}: {row.date} {row.description} [{row.category}] {row.cents else 0}{mark}"
  })
}

test "a header names the columns, in any order" {
  text = "Amount,Post Date,Category,Description,Balance\n\n-4.50,1/5/26,Food,\"Deli, Inc\",900.00"
  expect summary(text) == ["3: 1/5/26 Deli, Inc [Food] -450"]
}

test "money in may have its own column, or a word beside it" {
  text = each(
    "Date;Details;Paid out;Paid in\n1/5/26;Deli;4,50;\n1/6/26;Deli;;2,00",
    "Date\tPayee\tAmount\tType\n1/5/26\tDeli\t4.50\tdebit\n1/6/26\tDeli\t2.00\tCredit",
  )
  expect summary(text) == ["2: 1/5/26 Deli [] 450", "3: 1/6/26 Deli [] 200 in"]
}

test "rows with no header are recognized by what's in them" {
  expect summary("2026-01-05, Deli, 4.50\n2026-01-06, Gym, 40, Fun")
    == ["1: 2026-01-05 Deli [] 450", "2: 2026-01-06 Gym [Fun] 4000"]
}

test "a thousands comma that splits an amount is noticed" {
  header = each("", "date,merchant,amount\n", "date,merchant,amount,category\n")
  expect rows_of("{header}2026-01-01,Rent,1,200.00")[0].has_split_amount
  expect not rows_of("date,merchant,amount,balance\n2026-01-01,Gum,1,200.00")[0].has_split_amount
}

test "text that isn't a table of transactions is refused" {
  expect read_runs(each("", "Dear Sam, hello", "a,b,c\n1,2,3")) fails Unreadable.no_columns
  expect read_runs("2026-01-05,Deli,4\n2026-01-06,\"Gym,40") fails Unreadable.broken_quote(2)
}

test "a column that's about something else isn't taken for the one that its heading mentions" {
  text = each(
    "Date,Merchant Category,Description,Amount\n1/5/26,Food,Deli,4.50",
    "Date,Account Name,Name,Amount,Category\n1/5/26,Checking,Deli,4.50,Food",
    "Date,Description,Foreign Amount,Amount,Category\n1/5/26,Deli,700,4.50,Food",
    "Date,Description,Account Type,Amount,Category\n1/5/26,Deli,Credit,4.50,Food",
  )
  expect summary(text) == ["2: 1/5/26 Deli [Food] 450"]
}

test "such a column will do if there's no better" {
  expect summary("Date,Account Name,Local amount\n1/5/26,Deli,4.50") == ["2: 1/5/26 Deli [] 450"]
}

test "a date with spaces in it isn't an amount too" {
  expect summary("5 1 2026,Deli,4.50") == ["1: 5 1 2026 Deli [] 450"]
}

test "a whole number before the merchant is the amount if another has cents, or none follows" {
  expect summary("1/5/26,40,Gym,900.00\n1/6/26,40,Gym,860.00\n1/7/26,4.5,Deli,855.50")[0]
    == "1: 1/5/26 Gym [] 4000"
  expect summary("1/5/26,40,Gym") == ["1: 1/5/26 Gym [] 4000"]
}

test "an amount such as 2,028.33 isn't taken for February 28, 2033" {
  expect summary("2026-01-05\tShop\t2,028.33") == ["1: 2026-01-05 Shop [] 202833"]
}

test "rows from a spreadsheet are read though their merchants are full of commas" {
  expect summary("1/5/26\tDeli, Inc, NY, US\t4\n1/6/26\tGym, NY\t40")
    == ["1: 1/5/26 Deli, Inc, NY, US [] 400", "2: 1/6/26 Gym, NY [] 4000"]
}
