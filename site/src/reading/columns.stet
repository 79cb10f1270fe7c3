// Works out which column is which, from a header or else from what's in a row.
import ./amounts { read_cents }
import ./dates { read_date }

// `credit` is a separate column for money in. `direction` is one that says only debit or credit,
// however briefly, and `activity` is one that says what happened, such as a sale or a deposit.
pub data Columns {
  date: Int,
  merchant: Int,
  amount: Int,
  category: Int? = none,
  credit: Int? = none,
  direction: Int? = none,
  activity: Int? = none,
  header_size: Int = 0,
}

pub fn Columns.from_header(cells: [Text]) -> Columns? {
  if cells.any(is_date) { return none }
  names = cells.map(it => it.lower_ascii())
  debit = find_name(names, ["debit", "withdrawal", "paid out", "money out", "outflow"])
  credit = find_name(names, ["credit", "deposit", "paid in", "money in", "inflow"])
  has_two_amounts = debit is not none and credit is not none and debit != credit
  Columns {
    date: try find_name(names, ["date", "posted"]),
    merchant: try find_name(names, [
      "merchant", "payee", "description", "name", "details", "narrative", "memo",
    ]),
    amount: try (if has_two_amounts {
      debit
    } else {
      find_name(names, ["amount", "cost", "price"]) else debit
    }),
    category: find_name(names, ["category"]),
    credit: if has_two_amounts { credit } else { none },
    direction: if has_two_amounts {
      none
    } else {
      find_name(names, ["debit", "dr/cr", "cr/dr", "d/c", "c/d"])
    },
    activity: if has_two_amounts { none } else { find_name(names, ["type"]) },
    header_size: cells.size,
  }
}

pub fn Columns.from_row(cells: [Text]) -> Columns? {
  merchant = try cells.find_where(is_words)
  Columns {
    date: try cells.find_where(is_date),
    merchant,
    amount: try cells.find_where(it => read_cents(it) is not none),
    category: cells[merchant + 1..].find_where(is_words).map(after => merchant + 1 + after),
  }
}

// The earlier a word is among `wanted`, the better a match it is.
fn find_name(names: [Text], wanted: [Str]) -> Int? {
  for word in wanted {
    if names.find_where(it => it.contains(word)) is some(at) { return at }
  }

  none
}

fn is_date(cell: Text) -> Bool {
  read_date(cell, :month_first) is not none or read_date(cell, :day_first) is not none
}

fn is_words(cell: Text) -> Bool {
  cell.size > 1 and not is_date(cell) and read_cents(cell) is none
}
