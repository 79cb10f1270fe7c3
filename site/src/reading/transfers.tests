import random
import time
import ./helpers { Drawn, card, checking, draw_rows, exported }
import ./pasted { Pasted }
import ./statement { Statement }

fn summary(statement: Statement) -> (Int, Int, Int) {
  (
    statement.transfers.size,
    statement.transactions().size,
    statement.transactions().sum(it => it.cents),
  )
}

test "a card's payment pairs with money out that's up to five days away, either way" {
  received = "2026-03-{each("05", "15")},Payment Thank You,-300.00"
  statement =
    Pasted { text: "{checking()}2026-03-10,Visa Online,-300.00\n{card()}{received}" }.read()
  expect summary(statement) == (4, 8, 3_192_00) and statement.skipped.is_empty()
}

test "money in that's too far off, a cent off, unnamed or called a refund doesn't pair" {
  received = each(
    "04,Payment Thank You,-300.00",
    "16,Payment Thank You,-300.00",
    "10,Payment Thank You,-300.01",
    "10,Cash Back,-300.00",
  )
  text = "{checking()}2026-03-10,Visa Online,-300.00\n{card()}2026-03-"
  statement = Pasted { text: text + received }.read()
  expect summary(statement) == (3, 9, 3_492_00)
  expect statement.skipped.map(it => (it.line, it.problem)) == [(18, :income_or_transfer)]
  expect summary(Pasted { text: "{text}10,Returned payment,-300.00" }.read()) == (3, 10, 3_192_00)
}

test "a type names a transfer even beside columns for debits and credits" {
  savings = "Date,Details,Type,Debit,Credit\n2026-01-26,From checking,ACCT_XFER,,60.00"
  expect summary(Pasted { text: checking() + savings }.read()) == (1, 5, 3_120_00)
}

test "a transfer is found before its money in can be taken for a refund" {
  text = "{checking()}{card()}2026-03-20,Ally Xfer,80.00\n2026-03-31,Ally Xfer,-70.00\n"
  expect summary(Pasted { text }.read()) == (3, 10, 3_202_00)
  expect summary(Pasted { text: "{text}{checking()}2026-03-31,Ally,-70.00" }.read())
    == (4, 9, 3_272_00)
}

fn read_accounts(accounts: [List<Drawn>]) -> Statement {
  Pasted {
    text: List.filled_by(accounts.size, at => exported(accounts[at], at)).join(""),
    spending_sign: :positive,
  }.read()
}

fn says(row: Drawn, words: [Str]) -> Bool {
  [row.description, row.category, row.activity].any(
    cell => words.any(it => cell.upper_ascii().contains(it))
  )
}

// A slow model, from the ticket's words. It takes the best pair that's left, until there's none.
fn modeled(accounts: [List<Drawn>]) -> List<Text> {
  words = ["PAYMENT", "PMT", "AUTOPAY", "TRANSFER", "XFER"]
  var rows = List<(Int, Drawn)>(), found = List<Text>()
  for account, own in accounts { rows.append(own.map(it => (account, it))) }
  rows.sort_by(((account, it)) => (it.description, it.category, it.activity, account))
  loop {
    var possible = List<(Bool, Int, time.Date, Int, Int)>()
    for i, (from, sent) in rows {
      for j, (to, got) in rows {
        apart = time.days_between(sent.date, got.date).abs()
        if from == to or sent.dollars <= 0 or sent.dollars + got.dollars != 0 or apart > 5 {
          continue
        }

        if not says(got, words) or says(got, ["REFUND", "RETURN", "REVERSAL"]) { continue }
        possible.push((not says(sent, words), apart, min(sent.date, got.date), i, j))
      }
    }

    (_, _, _, i, j) = possible.min() else return found.sorted()
    found.push(
      [i, j].map(at => "{rows[at].0} {rows[at].1.date} {rows[at].1.description}").join(" > ")
    )
    _ = rows.remove(max(i, j))
    _ = rows.remove(min(i, j))
  }
}

test "transfers are those that a slow model finds, and every row is counted or listed" (seed: u32) {
  var dice = random.new(seed)
  accounts = List.filled_by(dice.between(1, 4), _ => draw_rows(edit dice) + draw_rows(edit dice))
  statement = read_accounts(accounts)
  found = statement.transfers.map(
    pair => [pair.from, pair.to]
      .map(it => "{it.account} {it.key.date} {it.key.description}")
      .join(" > ")
  )
  expect found.sorted() == modeled(accounts)
  expect statement.transactions().size + statement.left_out_count() == accounts.sum(it => it.size)
}

test "the order of rows and exports decides no transfer" (seed: u32) {
  var dice = random.new(seed)
  days = [1, 3, 14][dice.below(3)]
  var accounts =
    List.filled_by(dice.between(2, 5), bank => (bank, draw_rows(edit dice, days: days)))
  var outcomes = Set<List<Text>>()
  for _ in 0..3 {
    dice.shuffle(edit accounts)
    for edit account in accounts { dice.shuffle(edit account.1) }
    text = accounts.map(((bank, rows)) => exported(rows, bank)).join("")
    statement = Pasted { text, spending_sign: :positive }.read()
    transfers = statement.transfers.map(
      pair => [pair.from, pair.to]
        .map(it => "{accounts[it.account].0} {it.key.date} {it.key.description} {it.key.cents}")
        .join(" > ")
    )
    spent = statement.transactions().filter(it => it.cents > 0)
    _ = outcomes.add((transfers + spent.map(it => "{it.date} {it.merchant} {it.cents}")).sorted())
  }

  expect outcomes.size == 1
}
