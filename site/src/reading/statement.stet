// Reads exports as transactions. A row that isn't one is listed, with the reason.
import time
import unicode
import ../rules/transaction { Transaction }
import ./amounts { currency_signs }
import ./cards { card_payments }
import ./categories { guess_category, usual_categories }
import ./dates { DateOrder }
import ./exports { ChosenRows, Export }
import ./income { ReadRow, income_among, is_pay_or_transfer, nature_of }
import ./lines { Line, Movement, by_account, lines_of }
import ./merchants { merchant_key, merchant_name }
import ./rows { Row }
import ./silences { first_late_date }
import ./transfers { Transfer, take_transfers }

// A mistyped year would stretch the chart over decades, and make every bill look long stopped.
const most_years_from_middle = 10

pub table Problem    | message: Str {
  date               | "its date can't be read"
  far_date           | "its date is more than ten years from most of the others"
  late_date          | "it's dated long after the rest"
  amount             | "its amount can't be read"
  split_amount       | "its amount has a comma, so it needs quotes around it"
  merchant           | "it has no merchant"
  income_or_transfer | "it looks like income or a transfer"
}

// `file` is the name of the file that the row is in, unless it was pasted.
pub data Skipped {
  export: Int = 0,
  account: Int = 0,
  file: Text? = none,
  line: Int,
  description: Text,
  movement: Movement? = none,
  problem: Problem,
}

pub fn Skipped.place(self) -> Text {
  if @file is some(name) { "{name}, line {@line}" } else { "Line {@line}" }
}

// The merchants that the household counts as not spending, by their keys.
pub data NotSpending { keys: Set<Text> = Set() }

pub fn NotSpending.has(self, merchant: Str) -> Bool {
  not @keys.is_empty() and @keys.has(merchant_key(merchant))
}

pub data Account { name: Text, has_nothing_since: Bool = false, chosen: List<ChosenRows> = [] }

// The row that a transaction was read from.
pub data Origin { export: Int, description: Text }

// What one export has: the first and last dates of its rows, the transactions that it adds, and
// its repeats.
pub data Tally {
  dates: (time.Date, time.Date)? = none,
  count: Int = 0,
  cents: Int = 0,
  repeats: Int = 0,
}

pub data Statement {
  tallies: List<Tally> = [],  // One for each export.
  accounts: List<Account> = [],
  transactions: List<Transaction> = [],
  origins: List<Origin> = [],  // One for each transaction.
  transfers: List<Transfer> = [],
  not_spending: List<Transaction> = [],  // Those of the merchants that are `NotSpending`.
  repeats: List<Movement> = [],
  skipped: List<Skipped> = [],
  currency: Text = "$",
}

pub fn Statement.left_out_count(self) -> Int {
  2 * @transfers.size + @not_spending.size + @repeats.size + @skipped.size
}

spec fn Statement.row_count(self) -> Int { @transactions.size + @left_out_count() }

pub fn Statement.made_of(
  transactions: [Transaction],
  not_spending: NotSpending,
  chosen: [ChosenRows],
) -> Statement {
  counted = transactions.filter(it => not not_spending.has(it.merchant))
  Statement {
    accounts: [Account { name: "Checking", chosen }],
    transactions: counted,
    origins: counted.map(it => Origin { export: 0, description: it.merchant }),
    not_spending: transactions.filter(it => not_spending.has(it.merchant)),
  }
}

pub fn Statement.of(
  exports: [Export],
  date_order: DateOrder?,
  not_spending: NotSpending,
) -> Statement {
  // Every row of every export is counted, or is in one of the lists of what's left out.
  claim result.row_count() == exports.sum(it => it.run.rows.size)
  claim every transfer in result.transfers { transfer.is_sound() }
  claim every transaction in result.transactions { not not_spending.has(transaction.merchant) }
  claim every transaction in result.not_spending { not_spending.has(transaction.merchant) }

  lines = lines_of(exports, date_order)
  (transfers, others) = take_transfers(lines, exports)
  var statement = sort_out(others, Conventions.of(others), not_spending, exports.size)
  statement.transfers = transfers
  statement.accounts = by_account(exports).map(own => Account {
    name: exports[own[0]].account_name(),
    has_nothing_since: own.any(at => exports[at].choices.has_nothing_since),
    chosen: own.flat_map(at => exports[at].choices.chosen),
  })

  statement.currency = commonest_currency(Set.of(exports.map(it => it.run.cells)).keys())
  statement.note_dates(lines)
  for at, payment in card_payments(statement, lines, exports) {
    statement.transactions[at].card_payment = payment
  }

  statement
}

fn commonest_currency(texts: [Text]) -> Text {
  currency_signs.max_by(sign => (texts.sum(it => it.split_text(sign).list().size - 1), sign == "$"))
    else "$"
}

// A date that's taken for a mistake isn't one of its export's.
fn Statement.note_dates(edit self, lines: [Line]) {
  mistyped = Set.of(
    @skipped.filter(it => it.problem is :far_date | :late_date).map(it => (it.export, it.line))
  )
  for line in lines {
    date = line.date else continue
    if mistyped.has((line.export, line.row.line)) { continue }
    (first, last) = @tallies[line.export].dates else (date, date)
    @tallies[line.export].dates = (min(first, date), max(last, date))
  }
}

fn sort_out(
  lines: [Line],
  conventions: Conventions,
  not_spending: NotSpending,
  export_count: Size,
) -> Statement {
  // No row is dropped without a word.
  claim result.row_count() == lines.size and result.transfers.is_empty()
  claim every transaction in result.transactions { not not_spending.has(transaction.merchant) }
  claim every transaction in result.not_spending { not_spending.has(transaction.merchant) }

  var statement = Statement { tallies: List.filled(export_count, Tally {}) }
  var readable = List<ReadRow>()
  for at, line in lines {
    invariant statement.row_count() + readable.size == at

    if line.is_repeat and line.movement() is some(repeat) {
      statement.repeats.push(repeat)
      statement.tallies[line.export].repeats += 1
      continue
    }

    row = conventions.read_row(line) catch problem {
      statement.skip(line, problem)
      continue
    }

    readable.push(row)
  }

  // What's left out anyway, as income is, doesn't end a silence.
  var is_income = income_among(readable)
  spent = List
    .filled_by(readable.size, at => at)
    .filter(at => not is_income[at] and not not_spending.has(readable[at].transaction.merchant))
  if first_late_date(spent.map(at => readable[at].transaction.date)) is some(late) {
    readable = statement.skip_from(late, readable, is_income, not_spending)

    // A late refund may have taken a purchase that's now free for another.
    is_income = income_among(readable)
  }

  for at, ReadRow { line, transaction, .. } in readable {
    invariant statement.row_count() + readable.size - at == lines.size

    if is_income[at] {
      statement.skip(line, :income_or_transfer)
    } else if not_spending.has(transaction.merchant) {
      statement.not_spending.push(transaction)
    } else {
      statement.transactions.push(transaction)
      statement.origins.push(Origin { export: line.export, description: line.row.description })
      statement.tallies[line.export].count += 1
      statement.tallies[line.export].cents += transaction.cents
    }
  }

  statement.skipped.sort_by(it => (it.export, it.line))
  statement
}

// Lists the rows from this date on, and returns the others.
fn Statement.skip_from(
  edit self,
  late: time.Date,
  readable: [ReadRow],
  is_income: [Bool],
  not_spending: NotSpending,
) -> List<ReadRow> {
  var earlier = List<ReadRow>()
  for at, ReadRow { line, transaction, .. } in readable {
    invariant @skipped.size + earlier.size == old @skipped.size + at

    if transaction.date < late or not_spending.has(transaction.merchant) {
      earlier.push(readable[at])
    } else {
      @skip(line, if is_income[at] { :income_or_transfer } else { :late_date })
    }
  }

  earlier
}

fn Statement.skip(edit self, line: Line, problem: Problem) {
  @skipped.push(Skipped {
    export: line.export,
    account: line.account,
    line: line.row.line,
    description: line.row.description,
    movement: line.movement(),
    problem,
  })
}

data Merchant { name: Text, category: Text }

// What can only be told from the statement as a whole.
data Conventions {
  middle_date: time.Date?,
  categories: Map<Text, Text> = Map(),     // How each is spelled, by its `name_key`.
  merchants: Map<Text, Merchant> = Map(),  // Those that were paid, by `merchant_key`.
}

fn Conventions.of(lines: [Line]) -> Conventions {
  by_date = lines
    .filter(it => not it.is_repeat)
    .filter_map(line => line.date.map(date => (date, line)))
    .sorted_by(((date, line)) => (date, unicode.name_key(line.row.category)))
  var found = Conventions { middle_date: by_date.get(by_date.size / 2)?.0 }
  for name in usual_categories() + lines.map(it => it.row.category) {
    _ = found.categories.get_or_insert(unicode.name_key(name), name)
  }

  for (_, line) in by_date {
    cents = line.cents else continue
    if cents > 0 and not is_pay_or_transfer(line.row.category, cents) {
      found.note_merchant(line.row)
    }
  }

  found
}

// A merchant keeps the earliest spelling that it has, and the earliest category.
fn Conventions.note_merchant(edit self, row: Row) {
  name = merchant_name(row.description)
  edit merchant = @merchants.get_or_insert(merchant_key(name), Merchant { name, category: "" })
  if merchant.category.is_empty() { merchant.category = row.category }
}

fn Conventions.read_row(self, line: Line) -> ReadRow {
  row = line.row
  date = line.date else fail Problem.date
  if @middle_date is some(middle) and (date.year - middle.year).abs() > most_years_from_middle {
    fail Problem.far_date
  }

  if row.has_split_amount { fail Problem.split_amount }
  cents = line.cents else fail Problem.amount
  if row.description.is_empty() { fail Problem.merchant }

  name = merchant_name(row.description)
  known = @merchants.get(merchant_key(name))
  given = if row.category.is_empty() { known?.category else "" } else { row.category }
  nature = nature_of(row, cents, given, was_paid: known is not none)
  if nature == :income_or_transfer { fail Problem.income_or_transfer }

  merchant = known?.name else name
  transaction = Transaction {
    date,
    merchant,
    category: if given.is_empty() {
      guess_category(merchant)
    } else {
      @categories[unicode.name_key(given)]
    },
    cents,
    account: line.account,
  }

  ReadRow { line, transaction, nature }
}
