// Reads a line as a transaction, with what can only be told from the statement as a whole.
import time
import unicode
import ../rules/transaction { Transaction }
import ./categories { guess_category, usual_categories }
import ./income { ReadRow, is_pay_or_transfer, nature_of }
import ./lines { Line }
import ./merchants { merchant_key, merchant_name }
import ./rows { Row }
import ./skipped { Problem }

// A mistyped year would stretch the chart over decades, and make every bill look long stopped.
const most_years_from_middle = 10

data Merchant { name: Text, category: Text }

pub type Conventions {
  middle_date: time.Date?,
  categories: Map<Text, Text> = Map(),     // How each is spelled, by its `name_key`.
  merchants: Map<Text, Merchant> = Map(),  // Those that were paid, by `merchant_key`.
}

pub fn Conventions.of(lines: [Line]) -> Conventions {
  by_date = lines
    .filter(it => not it.is_repeat)
    .filter_map(line => line.date.map(date => (date, line)))
    .sorted_by(((date, line)) => (date, unicode.name_key(line.row.category)))
  var found = Conventions { middle_date: by_date.get(by_date.size / 2)?.0 }
  for name in usual_categories() + lines.map(it => it.row.category) {
    _ = found.categories.get_or_insert(unicode.name_key(name), name)
  }

  for (_, line) in by_date {
    cents = line.cents else continue
    if cents > 0 and not is_pay_or_transfer(line.row.category, cents) {
      found.note_merchant(line.row)
    }
  }

  found
}

// A merchant keeps the earliest spelling that it has, and the earliest category.
fn Conventions.note_merchant(edit self, row: Row) {
  name = merchant_name(row.description)
  edit merchant = @merchants.get_or_insert(merchant_key(name), Merchant { name, category: "" })
  if merchant.category.is_empty() { merchant.category = row.category }
}

pub fn Conventions.read_row(self, line: Line) -> ReadRow {
  row = line.row
  date = line.date else fail Problem.date
  if @middle_date is some(middle) and (date.year - middle.year).abs() > most_years_from_middle {
    fail Problem.far_date
  }

  if row.has_split_amount { fail Problem.split_amount }
  cents = line.cents else fail Problem.amount
  if row.description.is_empty() { fail Problem.merchant }

  name = merchant_name(row.description)
  known = @merchants.get(merchant_key(name))
  given = if row.category.is_empty() { known?.category else "" } else { row.category }
  nature = nature_of(row, cents, given, was_paid: known is not none)
  if nature == :income_or_transfer { fail Problem.income_or_transfer }

  merchant = known?.name else name
  transaction = Transaction {
    date,
    merchant,
    category: if given.is_empty() {
      guess_category(merchant)
    } else {
      @categories[unicode.name_key(given)]
    },
    cents,
    account: line.account,
  }

  ReadRow { line, transaction, nature }
}
