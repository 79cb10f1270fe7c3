// Reads pasted text as transactions. A row that isn't one is listed, with the reason.
import json { Json }
import time
import unicode
import ../rules/refunds { match_refunds }
import ../rules/transaction { Transaction }
import ./amounts { currency_signs }
import ./categories { guess_category, usual_categories }
import ./dates { DateOrder, guess_order, read_date }
import ./merchants { letters_of, mentions_refund, merchant_key, merchant_name }
import ./rows { Row, read_rows }
import ./silences { first_late_date }

// A mistyped year would stretch the chart over decades, and make every bill look long stopped.
const most_years_from_middle = 10

// "Income" isn't here, since some banks file refunds under it. `sort_out` keeps just those.
const not_spending: List<Text> = [
  "salary", "paycheck", "transfer", "banktransfer", "internaltransfer", "transferin", "transferout",
  "cardpayment", "creditcardpayment",
]

// These are pay only when they come in, since a nanny's wages are spending.
const pay: List<Text> = ["pay", "payroll", "wage"]

pub type Sign = positive | negative
pub Sign is Json

// What was pasted. A choice that's none is worked out from the text.
pub data Pasted { text: Text = "", date_order: DateOrder? = none, spending_sign: Sign? = none }
pub Pasted is Json

pub table Problem | message: Str {
  date            | "its date can't be read"
  far_date        | "its date is more than ten years from most of the others"
  late_date       | "it's dated long after the rest"
  amount          | "its amount can't be read"
  split_amount    | "its amount has a comma, so it needs quotes around it"
  merchant        | "it has no merchant"
  not_spending    | "it looks like income or a transfer"
}

pub data Skipped { key line: Int, description: Text, problem: Problem }

pub data Statement {
  transactions: List<Transaction> = [],
  skipped: List<Skipped> = [],
  currency: Text = "$",
}

pub fn Pasted.read(self) -> Statement {
  rows = read_rows(@text)
  Statement {
    ..sort_out(rows, Conventions.of(rows, self)),
    currency: currency_signs.max_by(sign => (@text.split_text(sign).list().size, sign == "$"))
      else "$",
  }
}

fn sort_out(rows: [Row], conventions: Conventions) -> Statement {
  // No row is dropped without a word.
  claim result.transactions.size + result.skipped.size == rows.size

  var statement = Statement {}, readable = List<(Row, Transaction)>()
  for at, row in rows {
    invariant statement.transactions.is_empty() and statement.skipped.size + readable.size == at

    transaction = conventions.transaction(row) catch problem {
      statement.skip(row, problem)
      continue
    }

    readable.push((row, transaction))
  }

  // Income isn't a transaction, so it doesn't end a silence.
  var is_income = income_among(readable)
  spent = List.filled_by(readable.size, at => at).filter(at => not is_income[at])
  if first_late_date(spent.map(at => readable[at].1.date)) is some(late) {
    readable = statement.skip_from(late, readable, is_income)

    // A late refund may have taken a purchase that's now free for another.
    is_income = income_among(readable)
  }

  for at, (row, transaction) in readable {
    invariant statement.transactions.size + statement.skipped.size + readable.size - at == rows.size

    if is_income[at] {
      statement.skip(row, :not_spending)
    } else {
      statement.transactions.push(transaction)
    }
  }

  statement.skipped.sort_by(it => it.line)
  statement
}

// What isn't matched takes nothing from a purchase, so the ledger finds the same matches without
// it.
fn income_among(readable: [(Row, Transaction)]) -> List<Bool> {
  var is_income = readable.map(((row, transaction)) => could_be_income(row, transaction))

  // Of two that are otherwise alike, what's surely a refund goes first, however the rows are
  // ordered.
  order = List.filled_by(readable.size, at => at).sorted_by(at => is_income[at])
  for matched, _ in match_refunds(order.map(at => readable[at].1)).matches {
    is_income[order[matched]] = false
  }

  is_income
}

// Lists the rows from this date on, and returns the others.
fn Statement.skip_from(
  edit self,
  late: time.Date,
  readable: [(Row, Transaction)],
  is_income: [Bool],
) -> List<(Row, Transaction)> {
  var earlier = List<(Row, Transaction)>()
  for at, (row, transaction) in readable {
    invariant @skipped.size + earlier.size == old @skipped.size + at

    if transaction.date < late {
      earlier.push((row, transaction))
    } else {
      @skip(row, if is_income[at] { :not_spending } else { :late_date })
    }
  }

  earlier
}

fn Statement.skip(edit self, row: Row, problem: Problem) {
  @skipped.push(Skipped { line: row.line, description: row.description, problem })
}

fn is_pay_or_transfer(category: Str, cents: Int) -> Bool {
  letters = letters_of(category)
  singular = letters.strip_suffix("s") else letters
  not_spending.has(singular) or (cents < 0 and pay.has(singular))
}

// It's the row that has to have no category, since the transaction's has been filled in.
fn could_be_income(row: Row, transaction: Transaction) -> Bool {
  is_unexplained =
    row.category.is_empty() and not row.is_marked_as_refund and not mentions_refund(row.description)
  transaction.cents < 0 and (is_unexplained or letters_of(transaction.category).contains("income"))
}

data Merchant { name: Text, category: Text }

// What can only be told from the statement as a whole.
data Conventions {
  date_order: DateOrder,
  middle_date: time.Date?,
  spending_signs: Map<Text, Sign> = Map(),  // By header, since a card and a bank often differ.
  categories: Map<Text, Text> = Map(),      // How each is spelled, by its `name_key`.
  merchants: Map<Text, Merchant> = Map(),   // Those that were paid, by `merchant_key`.
}

fn Conventions.of(rows: [Row], pasted: Pasted) -> Conventions {
  date_order = pasted.date_order else guess_order(rows.map(it => it.date))
  by_date = rows
    .filter_map(row => read_date(row.date, date_order).map(date => (date, row)))
    .sorted_by(((date, row)) => (date, unicode.name_key(row.category)))
  var found = Conventions { date_order, middle_date: by_date.get(by_date.size / 2)?.0 }
  for header, same_bank in rows.group_by(it => it.header) {
    found.spending_signs[header] = pasted.spending_sign else commoner_sign(same_bank)
  }

  for name in usual_categories() + rows.map(it => it.category) {
    _ = found.categories.get_or_insert(unicode.name_key(name), name)
  }

  for (_, row) in by_date {
    cents = found.spent(row) else continue
    if cents > 0 and not is_pay_or_transfer(row.category, cents) { found.note_merchant(row) }
  }

  found
}

fn commoner_sign(rows: [Row]) -> Sign {
  amounts = rows.filter(it => not it.is_credit).filter_map(it => it.cents)
  if amounts.count(it => it < 0) > amounts.count(it => it > 0) { :negative } else { :positive }
}

// A merchant keeps the earliest spelling that it has, and the earliest category.
fn Conventions.note_merchant(edit self, row: Row) {
  name = merchant_name(row.description)
  edit merchant = @merchants.get_or_insert(merchant_key(name), Merchant { name, category: "" })
  if merchant.category.is_empty() { merchant.category = row.category }
}

fn Conventions.spent(self, row: Row) -> Int? {
  cents = try row.cents
  if row.is_credit { return -cents.abs() }
  if @spending_signs[row.header] == :negative { -cents } else { cents }
}

fn Conventions.transaction(self, row: Row) -> Transaction {
  date = read_date(row.date, @date_order) else fail Problem.date
  if @middle_date is some(middle) and (date.year - middle.year).abs() > most_years_from_middle {
    fail Problem.far_date
  }

  if row.has_split_amount { fail Problem.split_amount }
  cents = @spent(row) else fail Problem.amount
  if row.description.is_empty() { fail Problem.merchant }

  name = merchant_name(row.description)
  known = @merchants.get(merchant_key(name))
  is_income =
    cents < 0 and known is none and not mentions_refund("{row.description} {row.category}")
  if is_income or is_pay_or_transfer(row.category, cents) { fail Problem.not_spending }

  given = if row.category.is_empty() { known?.category else "" } else { row.category }
  merchant = known?.name else name
  Transaction {
    date,
    merchant,
    category: if given.is_empty() {
      guess_category(merchant)
    } else {
      @categories[unicode.name_key(given)]
    },
    cents,
  }
}
