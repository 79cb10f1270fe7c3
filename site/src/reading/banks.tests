// Writes transactions out in the ways that banks do, and expects to read the same ones back.
import random
import ../rules/helpers { day, draw_statement, shifted, without_late_rows }
import ../rules/transaction { Transaction }
import ./pasted { Pasted }
import ./rows { read_runs }
import ./skipped { Problem }

data Column { heading: Text, cells: List<Text> }

// Some purchases, and refunds for fewer than all of them.
fn draw_transactions(edit dice: random.Rng) -> List<Transaction> {
  purchases = List.filled_by(dice.between(3, 8), _ => Transaction {
    date: shifted(day("2026-01-01"), dice.below(90)),
    merchant: ["Deli", "Costco", "Update Salon", "Name Tags"][dice.below(4)],
    category: ["Food", "Home"][dice.below(2)],
    cents: dice.between(1, 2_000_00),
  })

  purchases
    + purchases[..dice.below(purchases.size)].map(it => Transaction { ..it, cents: -it.cents })
}

fn figures(cents: Int) -> Text { "{cents.abs() / 100}.{(cents.abs() % 100).zero_pad(2)}" }

// A column that has one thing for money out, and another for money in. A # stands for the amount.
fn by_direction(rows: [Transaction], heading: Str, out: Str, back: Str) -> Column {
  Column {
    heading,
    cells: rows.map(it => (if it.cents > 0 { out } else { back }).replace("#", figures(it.cents))),
  }
}

fn draw_columns(edit dice: random.Rng, rows: [Transaction]) -> List<Column> {
  out = ["#", "-#"][dice.below(2)]
  var columns: List<Column> = match dice.below(6) {
    0 => [by_direction(rows, "Amount", "#", ["-#", "(#)", "#-", "# CR"][dice.below(4)])]
    1 => [by_direction(rows, "Amount", ["-#", "(#)"][dice.below(2)], ["#", "#CR"][dice.below(2)])]
    2 => [by_direction(rows, "Amount", "# DR", "# CR")]
    3 => [by_direction(rows, "Debit", out, ""), by_direction(rows, "Credit", "", "#")]
    4 => [
      by_direction(rows, "Amount", out, "#"),
      by_direction(rows, "Type", "Card", ["Credit", "DEPOSIT", "Refund", "Return"][dice.below(4)]),
    ]
    else => {
      (heading, debit, credit) = [
        ("DR/CR", "DR", "CR"), ("D/C", "D", "C"), ("Credit/Debit", "Debit", "Credit"),
      ][dice.below(3)]
      [
        by_direction(rows, "Amount", out, "#"),
        by_direction(rows, heading, debit, credit),
        by_direction(rows, "Type", "Card", "Card"),
      ]
    }
  }

  columns.push(Column { heading: "Date", cells: rows.map(it => "{it.date}") })
  columns.push(Column { heading: "Description", cells: rows.map(it => it.merchant) })
  columns.push(Column { heading: "Category", cells: rows.map(it => it.category) })
  dice.shuffle(edit columns)
  columns
}

fn exported(columns: [Column]) -> Text {
  rows = List.filled_by(columns[0].cells.size, at => columns.map(it => it.cells[at]).join(","))
  "{columns.map(it => it.heading).join(",")}\n{rows.join("\n")}"
}

test "however a bank tells money out from money in, each is read as what it is" (seed: u32) {
  var dice = random.new(seed)
  rows = draw_transactions(edit dice)
  expect Pasted { text: exported(draw_columns(edit dice, rows)) }.read().transactions()
    == without_late_rows(rows)
}

// Columns that exports have besides, each with what it might hold.
const other_columns: List<(Text, Text)> = [
  ("Last Updated", "2026-06-30"), ("Account Name", "Checking"), ("Cardholder Name", "Sam"),
  ("Merchant City", "Boston"), ("Merchant ID", "X12"), ("Merchant Category Code", "5812"),
  ("Subcategory", "Lunch"), ("Category Group", "Needs"), ("Foreign Amount", "700"),
  ("Original Amount", "6.10"), ("Local amount", "9"), ("Balance Amount", "900.00"),
  ("Account Type", "Credit"), ("Card Type", "Credit"), ("Credit Card Number", "1234"),
  ("Debit Card", "5678"), ("Memo", "Thanks"), ("Value Date", "2026-06-29"),
]

test "an export's other columns change nothing, wherever they are" (seed: u32) {
  var dice = random.new(seed)
  rows = draw_transactions(edit dice)
  var columns = draw_columns(edit dice, rows)
  for (heading, cell) in other_columns {
    if dice.chance(0.3) {
      columns.push(Column { heading, cells: List.filled(rows.size, cell) })
    }
  }

  dice.shuffle(edit columns)
  expect Pasted { text: exported(columns) }.read().transactions() == without_late_rows(rows)
}

test "a header is followed whatever it calls the merchant, and whatever columns are beside it" (
  seed: u32,
) {
  var dice = random.new(seed)
  rows = draw_transactions(edit dice)
  var columns = draw_columns(edit dice, rows)
  unlike_any = "Z{dice.below(1000)}"
  heading = ["Vendor", "Counter Party", "Who", "Shop", "Händler", unlike_any][dice.below(6)]
  for edit column in columns {
    if column.heading == "Description" { column.heading = heading }
  }

  // A memo is the merchant in some banks' exports, so only a known name outranks it.
  others = other_columns.filter(it => it.0 != "Memo" or heading is "Vendor" | "Counter Party")
  for (title, cell) in others
      + [("Check No", "101"), ("Notes", "January"), ("Status", "Cleared"), ("Time", "10:30")] {
    if dice.chance(0.3) {
      columns.push(Column { heading: title, cells: List.filled(rows.size, cell) })
    }
  }

  dice.shuffle(edit columns)
  statement = Pasted { text: exported(columns) }.read()
  expect statement.transactions() == without_late_rows(rows)
  expect statement.skipped.all(it => it.problem == :late_date)
}

test "several exports, one under another, give all that each gives alone" (seed: u32) {
  var dice = random.new(seed)
  var rows = List<Transaction>(), exports = List<Text>()
  for account in 0..dice.between(2, 4) {
    own = draw_transactions(edit dice)

    // Two banks with the very same header are taken to agree about signs.
    note = Column { heading: "Note {account}", cells: List.filled(own.size, "") }
    exports.push(exported(draw_columns(edit dice, own) + [note]))
    rows.append(own.map(it => Transaction { ..it, account }))
  }

  statement = Pasted { text: exports.join("\n") }.read()
  kept = without_late_rows(rows)
  expect statement.transactions() == kept and statement.currency == "$"
  expect statement.skipped.map(it => it.problem)
    == List.filled(rows.size - kept.size, Problem.late_date)
}

test "rows with no header are read in any order of columns, and beside an odd row" (seed: u32) {
  var dice = random.new(seed)
  rows = draw_transactions(edit dice)
  (date, amount) = (rows.map(it => "{it.date}"), by_direction(rows, "", "#", "-#").cells)
  (merchant, category) = (rows.map(it => it.merchant), rows.map(it => it.category))
  reference = rows.map(_ => "{dice.between(1, 999_999)}")
  balance = rows.map(_ => figures(dice.below(9_000_00)))
  order = each(
    [date, merchant, amount, category, balance],
    [date, amount, merchant, category, balance],
    [date, reference, merchant, amount, category],
    [reference, date, merchant, category, amount],
    [reference, amount, date, merchant, category],
  )
  var lines = List.filled_by(rows.size, at => order.map(it => it[at]).join(","))
  lines.insert(dice.below(lines.size + 1), each("", "900.00,Brought forward,,,,2026-01-01"))
  expect Pasted { text: lines.join("\n") }.read().transactions() == without_late_rows(rows)
}

test "an amount with commas and no quotes is read exactly, unless they separate the cells" (
  seed: u32,
) {
  var dice = random.new(seed)

  // Under Debit and Credit, 0,50 is a well-formed credit of 50, so amounts start at 1.00.
  cents = dice.between(1_00, [999_99, 9_999_99, 9_999_999_99][dice.below(3)])
  (whole, fraction) = (cents / 100, (cents % 100).zero_pad(2))
  amount = each("{whole.with_commas()}.{fraction}", "{whole},{fraction}", "{whole},{fraction} €")
  (layout, sign) = each(
    ("2026-01-05|Shop|#|Home", 1),
    ("Date|Name|Amount\n2026-01-05|Shop|#", 1),
    ("Date|Name|Amount|Category\n2026-01-05|Shop|#", 1),
    ("Date|Name|Debit|Credit\n2026-01-05|Shop|#|", 1),
    ("Date|Name|Debit|Credit\n2026-01-05|Shop|#", 1),
    ("Date|Name|Debit|Credit\n2026-01-05|Shop refund||#", -1),
  )
  separator = each(",", ";", "\t")
  statement = Pasted { text: layout.replace("|", separator).replace("#", amount) }.read()
  if separator == "," and amount.has(',') {
    expect statement.transactions().is_empty() and statement.skipped.size == 1
  } else {
    expect statement.transactions().map(it => it.cents) == [sign * cents]
  }
}

// What's read from these rows, but for the order and the capitals.
fn gist(rows: [Transaction]) -> (List<Text>, Int) {
  text = exported([
    Column { heading: "Date", cells: rows.map(it => "{it.date}") },
    Column { heading: "Name", cells: rows.map(it => it.merchant) },
    Column { heading: "Category", cells: rows.map(it => it.category) },
    by_direction(rows, "Amount", "#", "-#"),
  ])
  found = Pasted { text }.read().transactions()
  (
    found.map(it => "{it.date} {it.merchant} {it.category} {it.cents}".lower_ascii()).sorted(),
    Set.of(found.map(it => it.category)).size,
  )
}

test "neither the rows' order nor their capitals change what's read" (seed: u32) {
  var dice = random.new(seed)
  var rows = draw_statement(edit dice)
  for edit row in rows {
    row.category = [row.category, "", "Utilities"][dice.below(3)]
  }

  var retyped = rows.map(it => if dice.chance(0.5) {
    it
  } else {
    Transaction { ..it, merchant: it.merchant.lower_ascii(), category: it.category.upper_ascii() }
  })

  dice.shuffle(edit retyped)
  expect gist(retyped) == gist(rows)
}

test "between tabs, any number of commas stay in their cells" (seed: u32) {
  var dice = random.new(seed)
  var rows = draw_transactions(edit dice)
  for edit row in rows { row.merchant += ", Inc".repeat(dice.below(5)) }

  amounts = by_direction(rows, "", "#", "-#").cells
  lines = List.filled_by(rows.size, at => "{rows[at].date}\t{rows[at].merchant}\t{amounts[at]}")
  expect read_runs(lines.join("\n"))[0].rows.map(it => (it.description, it.cents))
    == rows.map(it => (it.merchant, some(it.cents)))
}
