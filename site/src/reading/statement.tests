import random
import ../rules/helpers as fixtures { day, draw_statement, paid, shifted, without_late_rows }
import ../rules/ledger { classify }
import ../rules/months { Month }
import ./helpers { books_in, year }
import ./merchants { merchant_name }
import ./pasted { Pasted }
import ./skipped { Problem }

test "a bank's export becomes tidy transactions, without the paycheck" {
  text = """
    Date,Description,Amount
    13/01/2026,NETFLIX.COM 866-579,-£15.49
    14/01/2026,ACME PAYROLL,"£2,000.00"
    02/02/2026,Netflix com,-£15.49
    03/02/2026,NETFLIX.COM 866-580,£5.00
    04/02/2026,Refund from Hatter,£9.00
    05/02/2026,Deli,-£1.00
    05/02/2026,Deli,-£1.00
    """
  statement = Pasted { text }.read()
  expect statement.currency == "£"
  expect statement.transactions() == [
    paid("2026-01-13", "Netflix.com", 15_49, category: "Subscriptions"),
    paid("2026-02-02", "Netflix.com", 15_49, category: "Subscriptions"),
    paid("2026-02-03", "Netflix.com", -5_00, category: "Subscriptions"),
    paid("2026-02-04", "Hatter", -9_00, category: "Other"),
    paid("2026-02-05", "Deli", 1_00, category: "Other"),
    paid("2026-02-05", "Deli", 1_00, category: "Other"),
  ]
  key = RowKey { date: day("2026-01-14"), description: "ACME PAYROLL", cents: -2_000_00 }
  movement = Movement { account: 0, key }
  expect statement.skipped
    == [Skipped { line: 3, description: "ACME PAYROLL", movement, problem: :income_or_transfer }]
}

test "each row that's left out has its line and its reason" {
  text = """
    2026-01-05, "Deli, Inc", 4.50, Food
    2026-02-30, Deli, 4.50
    2062-01-07, Deli, 4.50
    2026-01-08, Deli, four
    2026-01-09, Rent, 1,200.00, Home
    2026-01-10, , 4.50
    2026-01-11, Savings, 100, Transfer
    """
  expect Pasted { text }.read().skipped.map(it => (it.line, it.problem)) == [
    (2, :date), (3, :far_date), (4, :amount), (5, :split_amount), (6, :merchant),
    (7, :income_or_transfer),
  ]
}

test "a row with no category takes its merchant's" {
  statement = Pasted { text: "2026-01-05\tGym\t40\t\n2026-02-05\tGym\t40\tFun" }.read()
  expect statement.transactions().map(it => it.category) == ["Fun", "Fun"]
  expect statement.currency == "$"
}

test "the guesses about dates and signs can be overruled" {
  pasted = Pasted {
    text: "1/2/26,Deli,-4\n1/3/26,Deli,4",
    date_order: :day_first,
    spending_sign: :negative,
  }

  expect pasted.read().transactions().map(it => "{it.date} {it.cents}")
    == ["2026-02-01 400", "2026-03-01 -400"]
}

test "no text makes the reader panic" (date: Text, merchant: Text, amount: Text) {
  _ = Pasted { text: "2026-01-05,{merchant},4.50\n{date},{merchant},{amount}" }.read() catch _ {
    return
  }
}

test "a shop's refund is kept even if the bank calls it income, but a tax refund isn't" {
  text = "2026-01-05,Shop,40,Toys\n2026-01-06,Shop,9,Toys\n2026-01-09,Shop,-40,Income\n2026-01-10,Tax refund,-900,Income"
  expect Pasted { text }.read().transactions().map(it => it.cents) == [40_00, 9_00, -40_00]
}

test "a tax refund is income, but a shop's refund still comes off its month" {
  (row, skipped, april, one_time): (Text, List<Problem>, Int, Int) = each(
    ("IRS Tax Refund,-2400.00", [:income_or_transfer], 1_000_00, 42),
    ("Target Refund,-40.00", [], 960_00, -2_92),
  )
  pasted = Pasted { text: "{year()}2026-04-10,{row}" }
  books = books_in(pasted)
  expect pasted.read().skipped.map(it => it.problem) == skipped
  expect Month.of(books, day("2026-04-01").year_month()).paid.total() == april
  expect books.one_time_average() == one_time
}

test "what's called a tax refund is kept just when it's matched, whatever its category" (
  seed: u32,
) {
  var dice = random.new(seed)

  // Each has a description and a type. Those before the last three call it a tax refund.
  ways = [
    ("County Tax Refund", ""),
    ("COUNTY TAX-REFUND 2025", "Credit"),
    ("County Tax Return", "Refund"),
    ("County Tax", "Tax refund"),
    ("IRS TREAS 310 TAX REF", "Refund"),
    ("State taxrefund", ""),
    ("Refund of taxes", ""),
    ("Taxi Refund", ""),
    ("Syntax Refund", ""),
    ("Tax Shop Refund", ""),
  ]
  drawn = List.filled_by(dice.between(1, 8), _ => {
    (way, category) = (dice.below(ways.size), ["", "Taxes", "Refunds", "Tax Refund"][dice.below(4)])
    (date, dollars) = (shifted(day("2026-01-01"), dice.below(300)), [30, 80, 2_400][dice.below(3)])
    is_tax_refund = way < ways.size - 3 or category == "Tax Refund"
    ("{date},{ways[way].0},-{dollars},{ways[way].1},{category}\n", is_tax_refund)
  })

  header = "Date,Name,Amount,Type,Category\n2026-03-01,County Tax,80,,Taxes\n"
  statement =
    Pasted { text: header + drawn.map(it => it.0).join(""), spending_sign: :positive }.read()
  kept = List
    .filled_by(drawn.size, at => at)
    .filter(at => not statement.skipped.any(it => it.line == at + 3))
  entries = classify(statement.transactions())
  for turn, at in kept { expect not drawn[at].1 or entries[turn + 1].refund_of == 0 }

  // One that's left out is listed as income, and the purchase had no room for it.
  room = entries.sum(it => if it.position == 0 or it.refund_of == 0 { it.cents() } else { 0 })
  for row in statement.skipped {
    RowKey { date, description, cents } = row.movement?.key else panic("it can be read")
    expect drawn[row.line - 3].1 and row.problem == :income_or_transfer
    expect merchant_name(description) != "County Tax"
      or -cents > room
      or not (day("2026-03-01") <= date <= day("2026-06-29"))
  }
}

test "money that's filed as income is kept just when it's the matched refund of a purchase" (
  seed: u32,
) {
  var dice = random.new(seed)
  categories = ["Toys", "Refunds", "Income", "INCOME", "Other income"]
  rows = [paid("2026-03-01", "Shop", 40_00), paid("2026-03-01", "Venmo", 80_00)]
    + List.filled_by(dice.below(12), _ => Transaction {
      date: shifted(day("2026-01-01"), dice.below(300)),
      merchant: ["Shop", "Venmo"][dice.below(2)],
      category: categories[dice.below(categories.size)],
      cents: [40_00, 80_00, -30_00, -40_00, -80_00, -2_100_00][dice.below(6)],
    })
    + List.filled(4, paid("2026-12-01", "Deli", 4_00))  // So that no row is long after the rest.

  text = rows.map(it => "{it.date},{it.merchant},{it.cents / 100},{it.category}").join("\n")
  statement = Pasted { text, spending_sign: :positive }.read()

  // No income lowers spending in the books, except as a matched refund.
  for entry in classify(statement.transactions()) {
    if entry.cents() < 0 and categories[2..].has(entry.transaction.category) {
      expect entry.refund_of is not none
    }
  }

  // Nothing else is left out, and what's left out is listed.
  var kept = List<Transaction>(), listed = List<(Int, Problem)>()
  respelled = rows.map(row => {
    first = rows.first_where(it => it.category.equals_no_case_ascii(row.category)) else row
    Transaction { ..row, category: first.category }
  })

  for at, entry in classify(respelled) {
    if entry.cents() < 0 and categories[2..].has(rows[at].category) and entry.refund_of is none {
      listed.push((at + 1, :income_or_transfer))
    } else {
      kept.push(entry.transaction)
    }
  }

  expect statement.transactions() == kept
  expect statement.skipped.map(it => (it.line, it.problem)) == listed
}

test "money that's marked as a credit is money in, whatever its sign" {
  text = each(
    "Date,Description,Debit,Credit\n2026-01-05,Shop,40,\n2026-01-06,Shop,,15\n2026-01-07,Acme,,900",
    "Date,Description,Debit,Credit\n2026-01-05,Shop,40,\n2026-01-06,Shop,,-15\n2026-01-07,Acme,,-900",
    "Date,Description,Debit,Credit\n2026-01-05,Shop,-40,\n2026-01-06,Shop,,15\n2026-01-07,Acme,,900",
    "Date,Name,Amount,Type\n2026-01-05,Shop,40,Debit\n2026-01-06,Shop,15,Credit\n2026-01-07,Acme,900,CR",
  )
  statement = Pasted { text }.read()
  expect statement.transactions().map(it => it.cents) == [40_00, -15_00]
  key = RowKey { date: day("2026-01-07"), description: "Acme", cents: -900_00 }
  movement = Movement { account: 0, key }
  expect statement.skipped
    == [Skipped { line: 4, description: "Acme", movement, problem: :income_or_transfer }]
}

test "a transfer, a card payment or pay is left out, whichever way the money goes" {
  category = each("Transfer", "TRANSFERS", "Credit Card Payment", "Salary", "Paycheck")
  text = "2026-01-05,Bank,4,Fees\n2026-01-06,Bank,{each(3, -3)},{category}"
  expect Pasted { text }.read().skipped.map(it => (it.line, it.problem))
    == [(2, :income_or_transfer)]
}

test "a date ten years from the others is kept, and one eleven years off isn't" {
  text = [2015, 2016, 2026, 2036, 2037].map(it => "{it}-01-05,Deli,4").join("\n")
  expect Pasted { text }.read().skipped.map(it => (it.line, it.problem))
    == [(1, :far_date), (5, :far_date)]
}

test "a row for nothing is kept, but doesn't make its merchant one that was paid" {
  text = "2026-01-05,Acme,0,Income\n2026-01-06,Acme,-900,Work\n2026-01-07,Deli,4,Food"
  expect Pasted { text }.read().transactions().map(it => it.cents) == [0, 4_00]
}

test "pay and refunds that the bank marks as money in aren't spending" {
  text = each(
    "Date,Name,Amount,DR/CR\n2026-01-05,Shop,40,DR\n2026-01-06,Shop,15,CR\n2026-01-07,Acme,900,CR",
    "Date,Name,Amount,Type\n2026-01-05,Shop,40,Sale\n2026-01-06,Shop,15,Refund\n2026-01-07,Acme,900,Deposit",
    "Date,Name,Amount\n2026-01-05,Shop,40 DR\n2026-01-06,Shop,15 CR\n2026-01-07,Acme,900 CR",
  )
  expect Pasted { text }.read().transactions().map(it => it.cents) == [40_00, -15_00]
}

test "a row whose date can't be read is listed, even if its words could be a header's" {
  header = each("", "Date,Description,Amount\n")
  statement = Pasted { text: "{header}2026-01-05,Deli,4\nPending,Costco name update,40" }.read()
  expect statement.transactions().map(it => it.cents) == [4_00]
  expect statement.skipped.map(it => (it.description, it.problem))
    == [("Costco name update", :date)]
}

test "a second account's export is read by its own header, and its own sign" {
  card = "Date,Description,Amount\n2026-01-05,Deli,4\n2026-01-06,Deli,5\n"
  checking = each(
    "Date,Description,Balance,Amount\n2026-01-07,Gym,900.00,40",
    "Posted,Payee,Amount\n2026-01-07,Gym,-40",
  )
  expect Pasted { text: card + checking }.read().transactions().map(it => it.cents)
    == [4_00, 5_00, 40_00]
}

test "a month that has only a refund keeps the sign of the others under its header" {
  months = ["2026-01-05,Shop,40\n2026-01-06,Shop,9", "2026-02-05,Shop,-40"]
  text = months.map(it => "Date,Description,Amount\n{it}").join("\n")
  expect Pasted { text }.read().transactions().map(it => it.cents) == [40_00, 9_00, -40_00]
}

test "with no header, a reference number isn't the amount, and one odd row moves no column" {
  text = each(
    "2026-01-05,1001,Deli,4.50\n2026-01-06,1002,Gym,40",
    "2026-01-05,Deli,4.50\n2026-01-06,Gym,40\n2026-01-07,-9.00,Interest",
  )
  expect Pasted { text }.read().transactions().map(it => it.cents) == [4_50, 40_00]
}

test "an amount that a comma has cut in two is never read as part of itself" {
  text = each(
    "2026-01-05,Deli,4,50",
    "Date,Name,Debit,Credit\n2026-01-05,Refund from Deli,,1,200.00",
    "Date,Name,Debit,Credit\n2026-01-05,Refund from Deli,1,200.00",
  )
  statement = Pasted { text }.read()
  expect statement.transactions().is_empty() and statement.skipped.size == 1
}

test "between tabs, no comma has cut an amount" {
  expect Pasted { text: "2026-01-05\tRent\t900\t123.45" }.read().transactions().map(it => it.cents)
    == [900_00]
}

test "wages from a shop that the family also uses aren't a refund" {
  text = "2026-01-05,Target,40,Home\n2026-01-06,Deli,4,Food\n2026-01-09,Target,-2000,Payroll"
  expect Pasted { text }.read().transactions().map(it => it.cents) == [40_00, 4_00]
}

test "a transfer to savings doesn't make what comes back from them a refund" {
  text = "2026-01-05,Savings,100,Transfer\n2026-01-09,Savings,-5000,\n2026-01-10,Deli,4,Food"
  expect Pasted { text }.read().transactions().map(it => it.cents) == [4_00]
}

test "pay, transfers and card payments change nothing about a statement's other rows" (seed: u32) {
  var dice = random.new(seed)
  names = ["Shop", "Bank", "Acme"]
  others = List.filled_by(dice.between(1, 6), _ => {
    (dollars, category) = ([40, -40, -900][dice.below(3)], ["", "Toys"][dice.below(2)])
    "2026-01-05,{names[dice.below(3)]},{dollars},{category}"
  })

  pay = ["Pay", "Payroll", "WAGES", "Salary", "Paychecks"]
  moves = [
    "Transfer", "Internal transfer", "Bank Transfers", "Transfer in", "Transfer Out",
    "Card payment", "Credit Card Payments",
  ]
  var lines = copy others
  for _ in 0..dice.between(1, 4) {
    row = if dice.chance(0.5) {
      "-30,{pay[dice.below(pay.size)]}"
    } else {
      "{[500, -30][dice.below(2)]},{moves[dice.below(moves.size)]}"
    }

    lines.insert(dice.below(lines.size + 1), "2026-01-05,{names[dice.below(3)]},{row}")
  }

  expect Pasted { text: lines.join("\n"), spending_sign: :positive }.read().transactions()
    == Pasted { text: others.join("\n"), spending_sign: :positive }.read().transactions()
}

test "wages that the household pays are spending, and so is an airport transfer" {
  text = "2026-01-05,Nanny,400,Wages\n2026-01-06,Cabs,60,Airport transfer"
  expect Pasted { text }.read().transactions().map(it => it.cents) == [400_00, 60_00]
}

test "a bill stays whole though its category is typed in another case, or left blank" {
  latest = each("2026-03-01,Alder,900,home", "2026-03-20,Alder,9,Fees\n2026-03-01,Alder,900,")
  text = "{latest}\n2026-02-01,Alder,900,Home\n2026-01-01,Alder,900,Home"
  entries = classify(Pasted { text }.read().transactions())
  expect entries.count(it => it.source.kind() == :monthly) == 3
}

test "money in with no category lowers spending only if it's matched, or called a refund" (
  seed: u32,
) {
  var dice = random.new(seed)
  bought = "Date,Name,Amount,Type,Category\n2026-03-01,Shop,40,,{each("", "Toys")}\n2026-03-02,Shop,80,,Home"
  rows = List.filled_by(
    dice.between(1, 8),
    _ => (shifted(day("2026-01-01"), dice.below(300)), [30, 40, 80, 2_100][dice.below(4)]),
  )
  ways = [("Shop", ""), ("Shop", "Credit"), ("Shop refund", ""), ("Shop", "Return")]
  statements = ways.map(((name, activity)) => {
    lines = rows.map(((date, dollars)) => "{date},{name},-{dollars},{activity},")
    Pasted { text: "{bought}\n{lines.join("\n")}", spending_sign: :positive }.read()
  })

  // The last two ways call it a refund.
  all = statements[2].transactions()
  expect all.size == 2 + rows.size and statements[3].transactions() == all

  entries = classify(all)
  for statement in statements[..2] {
    expect statement.transactions()
      == entries.filter(it => it.cents() > 0 or it.refund_of is not none).map(it => it.transaction)
    expect statement.skipped.map(it => it.problem)
      == List.filled(all.size - statement.transactions().size, Problem.income_or_transfer)
    expect classify(statement.transactions()).all(it => it.cents() > 0 or it.refund_of is not none)
  }
}

test "just the last few transactions after a long silence are left out, and each is listed" (
  seed: u32,
) {
  var dice = random.new(seed)
  longest = each(0, 13, 14, 31)
  gaps = List.filled_by(dice.between(7, 12), _ => dice.between(0, longest))
    + [longest, [40, 41, 3 * longest, 3 * longest + 1, 300][dice.below(5)]]
    + List.filled_by(dice.below(4), _ => [0, 5, 950][dice.below(3)])
  var rows = List.filled_by(gaps.size + 1, at => {
    paid("{shifted(day("2026-01-01"), gaps[..at].sum())}", "Shop", (at + 1) * 100)
  })

  // Pay isn't a transaction, so it doesn't end a silence, and it isn't one of the three.
  dice.shuffle(edit rows)
  lines = rows.map(it => "{it.date},Shop,{it.cents / 100},Home")
    + List.filled_by(dice.below(5), _ => "{shifted(day("2026-01-01"), dice.below(700))},Shop,-900,")
  statement = Pasted { text: lines.join("\n") }.read()

  kept = without_late_rows(rows)
  expect statement.transactions() == kept
  expect statement.skipped.size == lines.size - kept.size
  for skipped in statement.skipped {
    if rows.get(skipped.line - 1) is some(row) {
      expect not kept.has(row) and skipped.problem.message == "it's dated long after the rest"
    } else {
      expect skipped.problem == :income_or_transfer
    }
  }
}

test "a late refund that's left out doesn't keep a purchase from an earlier one" {
  text = "2026-01-05,Shop,40,Toys\n"
    + "2026-01-05,Deli,4,Food\n".repeat(9)
    + "2026-01-06,Shop,-15,\n2026-04-01,Shop,-40,Toys"
  statement = Pasted { text }.read()
  expect statement.transactions().last()?.cents == -15_00
  expect statement.skipped.map(it => (it.line, it.problem)) == [(12, :late_date)]
}

test "of two like rows that one purchase has room for, the one that's a refund gets it" {
  (blank, filed) = ("2026-01-09,Shop,-40,", "2026-01-09,Shop,-40,Toys")
  text = "2026-01-05,Shop,40,Toys\n{each("{blank}\n{filed}", "{filed}\n{blank}")}"
  expect Pasted { text, spending_sign: :positive }.read().transactions().map(it => it.cents)
    == [40_00, -40_00]
}

test "a merchant that isn't spending is left out as a transfer is, and its income is still income" (
  seed: u32,
) {
  var dice = random.new(seed)
  rows = draw_statement(edit dice)
  lines =
    rows.map(it => "{it.date},{it.merchant},{it.cents / 100},{["", it.category][dice.below(2)]}")

  // Like any row that's left out, its rows still help to tell which years the statement is from.
  others = lines.map(it => if it.contains("Shop") { "{it.cut_last(',').0},Transfer" } else { it })
  whole = Pasted { text: lines.join("\n"), spending_sign: :positive }
  statement = whole.read(not_spending: NotSpending { keys: Set.of([merchant_key("SHOP")]) })
  expect statement.transactions()
    == Pasted { ..whole, text: others.join("\n") }.read().transactions()
  expect statement.transactions().size + statement.left_out_count() == rows.size

  // A row that's long after the rest is the merchant's too.
  plain = whole.read()
  if plain.skipped.any(it => it.problem == :late_date) { return }
  expect statement.not_spending == plain.transactions().filter(it => it.merchant == "Shop")
}
