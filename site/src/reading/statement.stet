// Reads exports as transactions. A row that isn't one is listed, with the reason.
import time
import ../rules/transaction { Transaction }
import ./amounts { currency_signs }
import ./cards { card_payments }
import ./conventions { Conventions }
import ./dates { DateOrder }
import ./exports { ChosenRows, Export }
import ./income { ReadRow, mark_income }
import ./lines { Line, by_account, lines_of }
import ./merchants { merchant_key }
import ./movements { Movement, RowKey }
import ./silences { first_late_date }
import ./skipped { Skipped }
import ./tallies { Tally, tallies_of }
import ./transfers { Transfer, take_transfers }

// The merchants that the household counts as not spending, by their keys.
pub data NotSpending { keys: Set<Text> = Set() }

pub fn NotSpending.has(self, merchant: Str) -> Bool {
  not @keys.is_empty() and @keys.has(merchant_key(merchant))
}

pub data Account { name: Text, has_nothing_since: Bool = false, chosen: List<ChosenRows> = [] }

// A transaction, with the export that it was read from and what its row there calls it.
pub data Counted { transaction: Transaction, export: Int, description: Text }

pub fn Counted.movement(self) -> Movement {
  Transaction { account, date, cents, .. } = @transaction
  Movement { account, key: RowKey { date, description: @description, cents } }
}

pub data Statement {
  tallies: List<Tally> = [],  // One for each export.
  accounts: List<Account> = [],
  counted: List<Counted> = [],
  transfers: List<Transfer> = [],
  not_spending: List<Transaction> = [],  // Those of the merchants that are `NotSpending`.
  repeats: List<Movement> = [],
  skipped: List<Skipped> = [],
  currency: Text = "$",
}

pub fn Statement.transactions(self) -> List<Transaction> { @counted.map(it => it.transaction) }

pub fn Statement.left_out_count(self) -> Int {
  2 * @transfers.size + @not_spending.size + @repeats.size + @skipped.size
}

spec fn Statement.row_count(self) -> Int { @counted.size + @left_out_count() }

pub fn Statement.made_of(
  transactions: [Transaction],
  not_spending: NotSpending,
  chosen: [ChosenRows],
) -> Statement {
  spending = transactions.filter(it => not not_spending.has(it.merchant))
  Statement {
    accounts: [Account { name: "Checking", chosen }],
    counted: spending.map(transaction => Counted {
      transaction,
      export: 0,
      description: transaction.merchant,
    }),
    not_spending: transactions.filter(it => not_spending.has(it.merchant)),
  }
}

pub fn Statement.of(
  exports: [Export],
  date_order: DateOrder?,
  not_spending: NotSpending,
) -> Statement {
  // Every row of every export is counted, or is in one of the lists of what's left out.
  claim result.row_count() == exports.sum(it => it.run.rows.size)
  claim every transfer in result.transfers { transfer.is_sound() }
  claim every transaction in result.transactions() { not not_spending.has(transaction.merchant) }
  claim every transaction in result.not_spending { not_spending.has(transaction.merchant) }

  lines = lines_of(exports, date_order)
  (transfers, others) = take_transfers(lines, exports)
  var statement = sort_out(others, not_spending)
  statement.transfers = transfers
  statement.accounts = by_account(exports).map(own => Account {
    name: exports[own[0]].account_name(),
    has_nothing_since: own.any(at => exports[at].settings.has_nothing_since),
    chosen: own.flat_map(at => exports[at].settings.chosen),
  })

  statement.currency = commonest_currency(Set.of(exports.map(it => it.run.cells)).keys())
  statement.tallies = tallies_of(statement, lines, exports.size)
  for at, payment in card_payments(statement, lines, exports) {
    statement.counted[at].transaction.card_payment = payment
  }

  statement
}

fn commonest_currency(texts: [Text]) -> Text {
  currency_signs.max_by(sign => (texts.sum(it => it.split_text(sign).list().size - 1), sign == "$"))
    else "$"
}

fn sort_out(lines: [Line], not_spending: NotSpending) -> Statement {
  // No row is dropped without a word.
  claim result.row_count() == lines.size and result.transfers.is_empty()
  claim every transaction in result.transactions() { not not_spending.has(transaction.merchant) }
  claim every transaction in result.not_spending { not_spending.has(transaction.merchant) }

  var statement = Statement {}
  var rows = statement.list_repeats_and_problems(lines)
  mark_income(edit rows)
  if end_of_silence(rows, not_spending) is some(late) {
    rows = statement.list_late_rows(rows, late, not_spending)

    // A late refund may have taken a purchase that's now free for another.
    mark_income(edit rows)
  }

  statement.count_or_list(rows, not_spending)
  statement.skipped.sort_by(it => (it.export, it.line))
  statement
}

// Returns the other lines, as they're read.
fn Statement.list_repeats_and_problems(edit self, lines: [Line]) -> List<ReadRow> {
  conventions = Conventions.of(lines)
  var rows = List<ReadRow>()
  for at, line in lines {
    invariant @row_count() + rows.size == old @row_count() + at

    if line.as_repeat() is some(repeat) {
      @repeats.push(repeat)
      continue
    }

    row = conventions.read_row(line) catch problem {
      @skipped.push(Skipped.of(line, problem))
      continue
    }

    rows.push(row)
  }

  rows
}

// What's left out anyway, as income is, doesn't end a silence.
fn end_of_silence(rows: [ReadRow], not_spending: NotSpending) -> time.Date? {
  first_late_date(rows.filter_map(it => {
    if it.is_income or not_spending.has(it.transaction.merchant) { return none }
    it.transaction.date
  }))
}

// Lists the rows from the `late` date on, and returns the others.
fn Statement.list_late_rows(
  edit self,
  rows: [ReadRow],
  late: time.Date,
  not_spending: NotSpending,
) -> List<ReadRow> {
  var others = List<ReadRow>()
  for at, row in rows {
    invariant @skipped.size + others.size == old @skipped.size + at

    if row.transaction.date < late or not_spending.has(row.transaction.merchant) {
      others.push(row)
    } else {
      @skipped.push(
        Skipped.of(row.line, if row.is_income { :income_or_transfer } else { :late_date })
      )
    }
  }

  others
}

fn Statement.count_or_list(edit self, rows: [ReadRow], not_spending: NotSpending) {
  for at, ReadRow { line, transaction, is_income, .. } in rows {
    invariant @row_count() == old @row_count() + at

    if is_income {
      @skipped.push(Skipped.of(line, :income_or_transfer))
    } else if not_spending.has(transaction.merchant) {
      @not_spending.push(transaction)
    } else {
      @counted.push(Counted { transaction, export: line.export, description: line.row.description })
    }
  }
}
