// Works out which column is which, from a header or else from what's in a row.
import ./amounts { read_cents }
import ./dates { read_date }
import ./letters { words_of }

// A column that was taken for something that its heading doesn't plainly say.
pub data Guess { role: Text, heading: Text }

// `credit` is a separate column for money in. `direction` is one that says only debit or credit,
// however briefly, and `activity` is one that says what happened, such as a sale or a deposit.
pub data Columns {
  date: Int,
  merchant: Int,
  amount: Int,
  category: Int? = none,
  credit: Int? = none,
  direction: Int? = none,
  activity: Int? = none,
  notes: Int? = none,
  header_size: Int = 0,
  guesses: List<Guess> = [],
} where date != merchant and date != amount and merchant != amount

// A column's heading has one of its role's names in it. The earlier that name, the better. A `memo`
// stands in for the merchant, and a `value` for the amount.
table Role  | names: Str {
  date      | "date,posted"
  merchant  | "merchant,payee,description,name,details,narrative,vendor,counterparty,counter party"
  memo      | "memo"
  amount    | "amount,cost,price"
  value     | "value,total"
  category  | "category"
  debit     | "debit,withdrawal,paid out,money out,outflow"
  credit    | "credit,deposit,paid in,money in,inflow"
  direction | "debit,dr/cr,cr/dr,d/c,c/d"
  activity  | "type"
  notes     | "note,comment,remark,memo"
}

// A heading that also has one of these words is about something else, as Merchant City is.
table other_subjects(role: Role) -> Str {
  :date                           => "updated"
  :merchant or :memo              => "account card cardholder category city state country address code id"
  :amount                         => "foreign local original balance"
  :value                          => "foreign local original balance running date"
  :category or :notes             => "code"
  :debit or :credit or :direction => "card"
  :activity                       => "account card"
}

// Columns that are guessed for a role only if no other will do, by a word of their headings.
const side_subjects: List<Text> = [
  "note", "notes", "comment", "comments", "remark", "remarks", "tag", "tags", "category",
  "subcategory", "type", "status", "method", "currency", "debit", "credit", "dr", "cr", "balance",
  "check", "cheque", "no", "number", "ref", "reference", "id", "time", "timezone",
]

// A header names the date, the merchant and the amount, or just two of them if the `rows` under it
// show the third.
pub fn Columns.from_header(cells: [Text], rows: [List<Text>]) -> Columns? {
  if cells.any(is_date) { return none }
  headings = cells.map(it => it.lower_ascii())
  (debit, credit) = (Role.debit.find(headings), Role.credit.find(headings))
  has_two_amounts = debit is not none and credit is not none and debit != credit
  (sure_date, sure_merchant) = (Role.date.find(headings), Role.merchant.find(headings))
  sure_amount = if has_two_amounts {
    debit
  } else {
    Role.amount.find(headings) else debit else Role.value.find(headings)
  }

  named_date = sure_date else Role.date.closest(headings)
  named_amount = sure_amount else Role.amount.closest(headings)
  named_merchant = sure_merchant else Role.memo.find(headings) else Role.merchant.closest(headings)
  named = [named_date, named_merchant, named_amount].filter_map(it => it)
  if named.size < 2 or Set.of(named).size < named.size { return none }
  if named.size < 3 and cells.any(is_amount) { return none }

  is_sure = [sure_date, sure_merchant, sure_amount].all(it => it is not none)
  evidence = if is_sure {
    []
  } else {
    rows.filter(
      it => Role.date.could_be_in(it, named_date) and Role.amount.could_be_in(it, named_amount)
    )
  }

  date = try (named_date else Role.date.guess(headings, evidence))
  amount = try (named_amount else Role.amount.guess(headings, evidence))
  merchant = try (sure_merchant
    else Role.merchant.guess(headings, evidence, favorite: named_merchant)
    else named_merchant)
  if date == merchant or date == amount or merchant == amount { return none }
  Columns {
    date,
    merchant,
    amount,
    category: Role.category.find(headings),
    credit: if has_two_amounts { credit } else { none },
    direction: if has_two_amounts { none } else { Role.direction.find(headings) },
    activity: Role.activity.find(headings),
    notes: Role.notes.find(headings),
    header_size: cells.size,
    guesses: guesses_under(cells, [
      (:date, if sure_date is none { date } else { none }),
      (:merchant, if sure_merchant is none { merchant } else { none }),
      (:amount, if sure_amount is none { amount } else { none }),
    ]),
  }
}

fn guesses_under(headings: [Text], columns: [(Role, Int?)]) -> List<Guess> {
  columns.filter_map(((role, at)) => Guess { role: role.name, heading: try headings.get(try at) })
}

// Of the columns whose cells often suit the role, takes the first that isn't about something else.
// Plain whole numbers may be references, so they come after amounts with a sign or cents.
fn Role.guess(self, headings: [Text], rows: [List<Text>], favorite: Int? = none) -> Int? {
  ranks = List.filled_by(headings.size, at => at).filter_map(at => {
    suited = rows.filter_map(it => it.get(at)).filter(it => @suits(it))
    if headings[at].is_empty() or suited.is_empty() or suited.size * 4 < rows.size { return none }
    is_aside =
      @is_misled_by(headings[at]) or words_of(headings[at]).any(it => side_subjects.has(it))
    (is_aside, favorite != at, suited.all(is_plain_number), suited.size * 2 <= rows.size, at)
  })

  ranks.min()?.4
}

// Any row will do if the column isn't known.
fn Role.could_be_in(self, row: [Text], column: Int?) -> Bool {
  at = column else return true
  @suits(row.get(at) else "")
}

fn Role.suits(self, cell: Text) -> Bool {
  match self {
    :date => is_date(cell)
    :amount => is_amount(cell)
    else => is_words(cell)
  }
}

// With no header, the amount is the first number in a row, from the column `start` on. The columns
// are those that most rows agree on, and then those that no stray comma has shifted.
pub fn Columns.from_rows(rows: [List<Text>], start: Size = 0) -> Columns? {
  guesses = rows.filter_map(it => Columns.from_row(it, start))
  agreeing = try guesses
    .group_by(it => (it.date, it.merchant, it.amount))
    .values()
    .max_by(it => (it.size, -it[0].amount))
  columns = agreeing.first_where(it => it.category is not none) else agreeing[0]
  if not columns.takes_references_for_amounts(rows) { return columns }
  Columns.from_rows(rows, start: columns.amount + 1) else columns
}

// Columns that were worked out from the rows may have headings above them all the same.
pub fn Columns.under_any_headings(take self, rows: [List<Text>]) -> Columns {
  first = rows.find_where(it => is_date(it.get(@date) else "")) else return self
  headings = rows[..first].last() else return self
  if not [@date, @merchant, @amount].all(at => is_words(headings.get(at) else "")) { return self }
  if @category is some(at) and Role.notes.find([(headings.get(at) else "").lower_ascii()]) == 0 {
    @category = none
  }

  @guesses = guesses_under(headings, [
    (:date, @date),
    (:merchant, @merchant),
    (:amount, @amount),
    (:category, @category),
  ])
  self
}

fn Columns.from_row(cells: [Text], start: Size) -> Columns? {
  merchant = try cells.find_where(is_words)
  Columns {
    date: try cells.find_where(is_date),
    merchant,
    amount: start + try cells[min(start, cells.size)..].find_where(is_amount),
    category: cells[merchant + 1..].find_where(is_words).map(after => merchant + 1 + after),
  }
}

// References come before the merchant, and none of them has a sign or cents.
fn Columns.takes_references_for_amounts(self, rows: [List<Text>]) -> Bool {
  dated = rows.filter(it => is_date(it.get(@date) else ""))
  @amount < @merchant and dated.filter_map(it => it.get(@amount)).all(is_plain_number)
}

fn Role.find(self, headings: [Text]) -> Int? {
  @closest(headings.map(it => if @is_misled_by(it) { "" } else { it }))
}

fn Role.is_misled_by(self, heading: Str) -> Bool {
  words = words_of(heading)
  other_subjects(self).words().list().any(it => words.has(it))
}

// This doesn't mind what else a heading is about, so it's a last resort.
fn Role.closest(self, headings: [Text]) -> Int? {
  for name in @names.split(',') {
    found = headings.find_where(it => it == name) else headings.find_where(it => it.contains(name))
    if found is not none { return found }
  }

  none
}

pub fn is_date(cell: Text) -> Bool {
  read_date(cell, :month_first) is not none or read_date(cell, :day_first) is not none
}

fn is_amount(cell: Text) -> Bool { not is_date(cell) and read_cents(cell) is not none }

fn is_plain_number(cell: Text) -> Bool { cell.bytes.all(it => it.is_digit()) }

fn is_words(cell: Text) -> Bool { cell.size > 1 and not is_date(cell) and not is_amount(cell) }
