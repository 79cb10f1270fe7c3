// Works out which column is which, from a header or else from what's in a row.
import ./amounts { read_cents }
import ./dates { read_date }
import ./letters { words_of }

// A column that was taken for something that its heading doesn't plainly say.
pub data Guess { role: Text, heading: Text }

// `credit` is a separate column for money in. `direction` is one that says only debit or credit,
// however briefly, and `activity` is one that says what happened, such as a sale or a deposit.
pub data Columns {
  date: Int,
  merchant: Int,
  amount: Int,
  category: Int? = none,
  credit: Int? = none,
  direction: Int? = none,
  activity: Int? = none,
  notes: Int? = none,
  header_size: Int = 0,
  guesses: List<Guess> = [],
} where date != merchant and date != amount and merchant != amount

// A column's heading has one of its role's names in it. The earlier that name, the better. A `memo`
// stands in for the merchant, and a `value` for the amount.
table Role  | names: Str {
  date      | "date,posted"
  merchant  | "merchant,payee,description,name,details,narrative,vendor,counterparty,counter party"
  memo      | "memo"
  amount    | "amount,cost,price"
  value     | "value,total"
  category  | "category"
  debit     | "debit,withdrawal,paid out,money out,outflow"
  credit    | "credit,deposit,paid in,money in,inflow"
  direction | "debit,dr/cr,cr/dr,d/c,c/d"
  activity  | "type"
  notes     | "note,comment,remark,memo"
}

// A heading that also has one of these words is about something else, as Merchant City is.
table other_subjects(role: Role) -> Str {
  :date                           => "updated"
  :merchant or :memo              => "account card cardholder category city state country address code id"
  :amount                         => "foreign local original balance"
  :value                          => "foreign local original balance running date"
  :category or :notes             => "code"
  :debit or :credit or :direction => "card"
  :activity                       => "account card"
}

// Columns that are guessed for a role only if no other will do, by a word of their headings.
const side_subjects: List<Text> = [
  "note", "notes", "comment", "comments", "remark", "remarks", "tag", "tags", "category",
  "subcategory", "type", "status", "method", "currency", "debit", "credit", "dr", "cr", "balance",
  "check", "cheque", "no", "number", "ref", "reference", "id", "time", "timezone",
]

// What the headings alone say of the date, the merchant or the amount. A heading `is_sure` if it
// has one of the role's own names and is about nothing else.
data Clue { role: Role, column: Int?, is_sure: Bool }

data Clues { date: Clue, merchant: Clue, amount: Clue }

// A header names the date, the merchant and the amount, or just two of them if the `rows` under it
// show the third.
pub fn Columns.from_header(cells: [Text], rows: [List<Text>]) -> Columns? {
  if cells.any(is_date) { return none }
  headings = cells.map(it => it.lower_ascii())
  credit = credit_beside_debit(headings)
  clues = Clues {
    date: date_clue(headings),
    merchant: merchant_clue(headings),
    amount: amount_clue(headings, has_two_amounts: credit is not none),
  }

  if not clues.make_a_header(cells) { return none }
  evidence = clues.evidence_among(rows)
  date = try clues.date.settle(headings, evidence)
  amount = try clues.amount.settle(headings, evidence)
  merchant = try clues.merchant.settle(headings, evidence)
  if date == merchant or date == amount or merchant == amount { return none }

  settled = [(clues.date, date), (clues.merchant, merchant), (clues.amount, amount)]
  Columns {
    date,
    merchant,
    amount,
    category: Role.category.find(headings),
    credit,
    direction: if credit is none { Role.direction.find(headings) } else { none },
    activity: Role.activity.find(headings),
    notes: Role.notes.find(headings),
    header_size: cells.size,
    guesses: guesses_under(
      cells,
      settled.filter(it => not it.0.is_sure).map(((clue, at)) => (clue.role, some(at))),
    ),
  }
}

// The column for money in, if there's another for money out.
fn credit_beside_debit(headings: [Text]) -> Int? {
  debit = try Role.debit.find(headings)
  credit = try Role.credit.find(headings)
  if credit == debit { none } else { credit }
}

fn date_clue(headings: [Text]) -> Clue {
  sure = Role.date.find(headings)
  Clue { role: :date, column: sure else Role.date.closest(headings), is_sure: sure is not none }
}

fn merchant_clue(headings: [Text]) -> Clue {
  sure = Role.merchant.find(headings)
  column = sure else Role.memo.find(headings) else Role.merchant.closest(headings)
  Clue { role: :merchant, column, is_sure: sure is not none }
}

fn amount_clue(headings: [Text], has_two_amounts: Bool) -> Clue {
  sure = if has_two_amounts {
    Role.debit.find(headings)
  } else {
    Role.amount.find(headings) else Role.debit.find(headings) else Role.value.find(headings)
  }

  Clue { role: :amount, column: sure else Role.amount.closest(headings), is_sure: sure is not none }
}

// With just two of the three named, a line that has an amount in it is more likely a row.
fn Clues.make_a_header(self, cells: [Text]) -> Bool {
  named = [@date.column, @merchant.column, @amount.column].filter_map(it => it)
  if named.size < 2 or Set.of(named).size < named.size { return false }
  named.size == 3 or not cells.any(is_amount)
}

// The rows to guess from, which are those that fit the headings. There's no need of any if they're
// all sure.
fn Clues.evidence_among(self, rows: [List<Text>]) -> List<List<Text>> {
  if @date.is_sure and @merchant.is_sure and @amount.is_sure { return [] }
  rows.filter(it => @date.fits(it) and @amount.fits(it))
}

// Any row will do if the column isn't known.
fn Clue.fits(self, row: [Text]) -> Bool {
  at = @column else return true
  @role.suits(row.get(at) else "")
}

// The rows can overrule only a merchant that isn't sure, since a Memo is often left blank.
fn Clue.settle(self, headings: [Text], rows: [List<Text>]) -> Int? {
  if @role == :merchant and not @is_sure {
    @role.guess(headings, rows, favorite: @column) else @column
  } else {
    @column else @role.guess(headings, rows)
  }
}

fn guesses_under(headings: [Text], columns: [(Role, Int?)]) -> List<Guess> {
  columns.filter_map(((role, at)) => Guess { role: role.name, heading: try headings.get(try at) })
}

// What counts against a column that could be guessed for a role, with the weightiest first. Plain
// whole numbers may be references, so they come after amounts with a sign or cents.
data Drawbacks {
  is_about_something_else: Bool,
  is_not_the_favorite: Bool,
  has_only_plain_numbers: Bool,
  suits_at_most_half: Bool,
  column: Int,
}

Drawbacks is Ordered

// Of the columns that suit the role in a quarter of the rows, takes the first with the least
// against it.
fn Role.guess(self, headings: [Text], rows: [List<Text>], favorite: Int? = none) -> Int? {
  candidates = List.filled_by(headings.size, at => at).filter_map(column => {
    heading = headings[column]
    suited = rows.filter_map(it => it.get(column)).filter(it => @suits(it))
    if heading.is_empty() or suited.is_empty() or suited.size * 4 < rows.size { return none }
    Drawbacks {
      is_about_something_else: @is_misled_by(heading)
        or words_of(heading).any(it => side_subjects.has(it)),
      is_not_the_favorite: favorite != column,
      has_only_plain_numbers: suited.all(is_plain_number),
      suits_at_most_half: suited.size * 2 <= rows.size,
      column,
    }
  })

  candidates.min()?.column
}

fn Role.suits(self, cell: Text) -> Bool {
  match self {
    :date => is_date(cell)
    :amount => is_amount(cell)
    else => is_words(cell)
  }
}

// With no header, the amount is the first number in a row, from the column `start` on. The columns
// are those that most rows agree on, and then those that no stray comma has shifted.
pub fn Columns.from_rows(rows: [List<Text>], start: Size = 0) -> Columns? {
  guesses = rows.filter_map(it => Columns.from_row(it, start))
  agreeing = try guesses
    .group_by(it => (it.date, it.merchant, it.amount))
    .values()
    .max_by(it => (it.size, -it[0].amount))
  columns = agreeing.first_where(it => it.category is not none) else agreeing[0]
  if not columns.takes_references_for_amounts(rows) { return columns }
  Columns.from_rows(rows, start: columns.amount + 1) else columns
}

// Columns that were worked out from the rows may have headings above them all the same.
pub fn Columns.under_any_headings(take self, rows: [List<Text>]) -> Columns {
  first = rows.find_where(it => is_date(it.get(@date) else "")) else return self
  headings = rows[..first].last() else return self
  if not [@date, @merchant, @amount].all(at => is_words(headings.get(at) else "")) { return self }
  if @category is some(at) and Role.notes.find([(headings.get(at) else "").lower_ascii()]) == 0 {
    @category = none
  }

  @guesses = guesses_under(headings, [
    (:date, @date),
    (:merchant, @merchant),
    (:amount, @amount),
    (:category, @category),
  ])
  self
}

fn Columns.from_row(cells: [Text], start: Size) -> Columns? {
  merchant = try cells.find_where(is_words)
  Columns {
    date: try cells.find_where(is_date),
    merchant,
    amount: start + try cells[min(start, cells.size)..].find_where(is_amount),
    category: cells[merchant + 1..].find_where(is_words).map(after => merchant + 1 + after),
  }
}

// References come before the merchant, and none of them has a sign or cents.
fn Columns.takes_references_for_amounts(self, rows: [List<Text>]) -> Bool {
  dated = rows.filter(it => is_date(it.get(@date) else ""))
  @amount < @merchant and dated.filter_map(it => it.get(@amount)).all(is_plain_number)
}

fn Role.find(self, headings: [Text]) -> Int? {
  @closest(headings.map(it => if @is_misled_by(it) { "" } else { it }))
}

fn Role.is_misled_by(self, heading: Str) -> Bool {
  words = words_of(heading)
  other_subjects(self).words().list().any(it => words.has(it))
}

// This doesn't mind what else a heading is about, so it's a last resort.
fn Role.closest(self, headings: [Text]) -> Int? {
  for name in @names.split(',') {
    found = headings.find_where(it => it == name) else headings.find_where(it => it.contains(name))
    if found is not none { return found }
  }

  none
}

pub fn is_date(cell: Text) -> Bool {
  read_date(cell, :month_first) is not none or read_date(cell, :day_first) is not none
}

fn is_amount(cell: Text) -> Bool { not is_date(cell) and read_cents(cell) is not none }

fn is_plain_number(cell: Text) -> Bool { cell.bytes.all(it => it.is_digit()) }

fn is_words(cell: Text) -> Bool { cell.size > 1 and not is_date(cell) and not is_amount(cell) }
