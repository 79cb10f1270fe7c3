// Works out which column is which, from a header or else from what's in a row.
import unicode
import ./amounts { read_cents }
import ./dates { read_date }

// `credit` is a separate column for money in. `direction` is one that says only debit or credit,
// however briefly, and `activity` is one that says what happened, such as a sale or a deposit.
pub data Columns {
  date: Int,
  merchant: Int,
  amount: Int,
  category: Int? = none,
  credit: Int? = none,
  direction: Int? = none,
  activity: Int? = none,
  header_size: Int = 0,
} where date != merchant and date != amount and merchant != amount

// A column's heading has one of its role's names in it. The earlier that name, the better.
table Role  | names: Str {
  date      | "date,posted"
  merchant  | "merchant,payee,description,name,details,narrative,memo"
  amount    | "amount,cost,price"
  category  | "category"
  debit     | "debit,withdrawal,paid out,money out,outflow"
  credit    | "credit,deposit,paid in,money in,inflow"
  direction | "debit,dr/cr,cr/dr,d/c,c/d"
  activity  | "type"
}

// A heading that also has one of these words is about something else, as Merchant City is.
table other_subjects(role: Role) -> Str {
  :date                           => "updated"
  :merchant                       => "account card cardholder category city state country address code id"
  :amount                         => "foreign local original balance"
  :category                       => "code"
  :debit or :credit or :direction => "card"
  :activity                       => "account card"
}

pub fn Columns.from_header(cells: [Text]) -> Columns? {
  if cells.any(is_date) { return none }
  headings = cells.map(it => it.lower_ascii())
  (debit, credit) = (Role.debit.find(headings), Role.credit.find(headings))
  has_two_amounts = debit is not none and credit is not none and debit != credit
  date = try (Role.date.find(headings) else Role.date.closest(headings))
  merchant = try (Role.merchant.find(headings) else Role.merchant.closest(headings))
  amount = try (if has_two_amounts {
    debit
  } else {
    Role.amount.find(headings) else debit else Role.amount.closest(headings)
  })

  if date == merchant or date == amount or merchant == amount { return none }
  Columns {
    date,
    merchant,
    amount,
    category: Role.category.find(headings),
    credit: if has_two_amounts { credit } else { none },
    direction: if has_two_amounts { none } else { Role.direction.find(headings) },
    activity: Role.activity.find(headings),
    header_size: cells.size,
  }
}

// With no header, the amount is the first number in a row, from the column `start` on. The columns
// are those that most rows agree on, and then those that no stray comma has shifted.
pub fn Columns.from_rows(rows: [List<Text>], start: Size = 0) -> Columns? {
  guesses = rows.filter_map(it => Columns.from_row(it, start))
  agreeing = try guesses
    .group_by(it => (it.date, it.merchant, it.amount))
    .values()
    .max_by(it => (it.size, -it[0].amount))
  columns = agreeing.first_where(it => it.category is not none) else agreeing[0]
  if not columns.takes_references_for_amounts(rows) { return columns }
  Columns.from_rows(rows, start: columns.amount + 1) else columns
}

fn Columns.from_row(cells: [Text], start: Size) -> Columns? {
  merchant = try cells.find_where(is_words)
  Columns {
    date: try cells.find_where(is_date),
    merchant,
    amount: start + try cells[min(start, cells.size)..].find_where(is_amount),
    category: cells[merchant + 1..].find_where(is_words).map(after => merchant + 1 + after),
  }
}

// References come before the merchant, and none of them has a sign or cents.
fn Columns.takes_references_for_amounts(self, rows: [List<Text>]) -> Bool {
  dated = rows.filter(it => is_date(it.get(@date) else ""))
  @amount < @merchant
    and dated.filter_map(it => it.get(@amount)).all(cell => cell.bytes.all(it => it.is_digit()))
}

fn Role.find(self, headings: [Text]) -> Int? {
  @closest(headings.map(it => if @is_misled_by(it) { "" } else { it }))
}

fn Role.is_misled_by(self, heading: Str) -> Bool {
  words = unicode.split_where(heading, char => not unicode.is_letter(char))
  other_subjects(self).words().list().any(it => words.has(it))
}

// This doesn't mind what else a heading is about, so it's a last resort.
fn Role.closest(self, headings: [Text]) -> Int? {
  for name in @names.split(',') {
    found = headings.find_where(it => it == name) else headings.find_where(it => it.contains(name))
    if found is not none { return found }
  }

  none
}

pub fn is_date(cell: Text) -> Bool {
  read_date(cell, :month_first) is not none or read_date(cell, :day_first) is not none
}

fn is_amount(cell: Text) -> Bool { not is_date(cell) and read_cents(cell) is not none }

fn is_words(cell: Text) -> Bool { cell.size > 1 and not is_date(cell) and not is_amount(cell) }
