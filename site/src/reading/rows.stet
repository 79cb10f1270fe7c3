// Splits pasted text into rows, and picks out the cells that matter.
import csv
import unicode
import ./amounts { read_cents }
import ./columns { Columns }

pub type Unreadable = no_columns | broken_quote(line: Int)

// `cents` has whichever sign the bank gave it, and `is_credit` says that it's marked as money in.
// Rows under the same `header` are taken to be from one bank.
pub data Row {
  line: Int,
  header: Text,
  date: Text,
  description: Text,
  category: Text,
  cents: Int?,
  is_credit: Bool,
  has_split_amount: Bool,
}

data Cells { line: Int, cells: List<Text> }

pub fn read_rows(text: Str) -> List<Row> {
  lines = split_into_cells(text)
  var columns = lines.filter_map(it => Columns.from_header(it.cells)).first()
    else Columns.from_rows(lines.map(it => it.cells))
    else fail Unreadable.no_columns

  // Each account's export may bring a header of its own.
  var rows = List<Row>(), header = ""
  for line in lines {
    if Columns.from_header(line.cells) is some(next) {
      (columns, header) = (next, line.cells.join(","))
    } else {
      rows.push(line.row(columns, header))
    }
  }

  rows
}

fn split_into_cells(text: Str) -> List<Cells> {
  separator = csv.guess_separator(text)
  repaired =
    csv.repair(text, separator, csv.Leniency { quotes: :allow_bare, trim_around_quotes: true })
  var reader = csv.reader(repaired, separator), lines = List<Cells>()
  while reader.next() catch problem { fail Unreadable.broken_quote(problem.line) } {
    cells: List<Text> = reader.row.map(it => Text(unicode.trim(it)))
    if cells.any(it => not it.is_empty()) { lines.push(Cells { line: reader.line, cells }) }
  }

  lines
}

fn Cells.row(self, columns: Columns, header: Str) -> Row {
  credit = read_cents(@at(columns.credit)) else 0
  Row {
    line: @line,
    header,
    date: @at(columns.date),
    description: @at(columns.merchant),
    category: @at(columns.category),
    cents: if credit != 0 { credit } else { read_cents(@at(columns.amount)) },
    is_credit: credit != 0 or @is_marked_as_credit(columns),
    has_split_amount: @has_split_amount(columns),
  }
}

fn Cells.is_marked_as_credit(self, columns: Columns) -> Bool {
  @at(columns.amount).lower_ascii().ends_with("cr")
    or @at(columns.direction).lower_ascii() is "credit" | "cr" | "c"
    or @at(columns.activity).lower_ascii() is "credit" | "cr" | "deposit" | "refund" | "return"
}

// Without quotes, 1,200.00 is two cells, and would be read as one dollar.
fn Cells.has_split_amount(self, columns: Columns) -> Bool {
  next = @at(columns.amount + 1)
  is_out_of_place = @cells.size > columns.header_size or columns.category == columns.amount + 1
  is_out_of_place
    and not @at(columns.amount).has('.')
    and next.cut('.').0.size == 3
    and read_cents(next) is not none
}

fn Cells.at(self, column: Int?) -> Str {
  at = column else return ""
  @cells.get(at) else ""
}
