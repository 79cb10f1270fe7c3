// Splits pasted text into rows, and picks out the cells that matter.
import csv
import unicode
import ./amounts { read_cents }
import ./columns { Columns, Guess, is_date }

pub type Unreadable = no_columns | broken_quote(line: Int)

// `cents` has whichever sign the bank gave it, and `is_credit` says that it's marked as money in.
// Rows under the same `header` are taken to be from one bank.
pub data Row {
  line: Int,
  header: Text,
  date: Text,
  description: Text,
  category: Text,
  activity: Text,
  cents: Int?,
  is_credit: Bool,
  is_marked_as_refund: Bool,
  has_split_amount: Bool,
}

// The rows under one header, or under none. It has the text's lines from `start` up to `end`, and
// `cells` has all that's in them.
pub data Run {
  header: Text = "",
  cells: Text = "",
  start: Size = 1,
  end: Size? = none,
  rows: List<Row> = [],
  guesses: List<Guess> = [],
}

data Cells { line: Size, cells: List<Text>, is_split_at_commas: Bool }

pub fn read_runs(text: Str) -> List<Run> {
  lines = split_into_cells(text)
  cells = lines.map(it => it.cells)
  headers = headers_among(cells)
  var columns = headers.filter_map(it => it).first()
    else Columns.from_rows(cells)?.under_any_headings(cells)
    else fail Unreadable.no_columns

  var runs = List<Run>(), run = Run { guesses: columns.guesses }
  for at, line in lines {
    if headers[at] is some(next) {
      // A title above the first header isn't an export of its own.
      if not run.header.is_empty()
          or run.rows.any(it => is_date(it.date) and it.cents is not none) {
        run.end = line.line
        runs.push(replace(edit run, Run { start: line.line }))
      }

      (columns, run.header, run.guesses) = (next, line.cells.join(","), next.guesses)
    } else {
      run.rows.push(line.row(columns, run.header))
    }

    run.cells.add("{line.cells.join(",")}\n")
  }

  runs.push(run)
  runs
}

// Says of each line which columns it heads, if any. That can depend on its rows, so this goes
// upward.
fn headers_among(lines: [List<Text>]) -> List<Columns?> {
  var headers = List<Columns?>.filled(lines.size, none), end = lines.size
  for at in reverse 0..lines.size {
    headers[at] = Columns.from_header(lines[at], lines[at + 1..end]) else continue
    end = at
  }

  headers
}

// Returns the rest of the text that this run was read from.
pub fn Run.cut_from(self, text: Str) -> Text {
  lines = text.split(if text.has('\n') { '\n' } else { '\r' }).list()
  after = lines[(@end else lines.size + 1) - 1..]
  (lines[..@start - 1].list() + after.list()).join("\n")
}

pub fn Run.count_shared(self, other: Run) -> Int {
  theirs = Set.of(other.rows.map(Row.gist))
  @rows.count(it => theirs.has(it.gist()))
}

// Of a row's copies, the first by this is kept, which is the one that says most.
pub fn Row.precedence(self) -> (Bool, Text, Bool, Text, Text) {
  (@category.is_empty(), @category.lower_ascii(), @activity.is_empty(), @activity, @header)
}

fn Row.gist(self) -> (Text, Text, Int?) { (@date, @description, @cents) }

fn split_into_cells(text: Str) -> List<Cells> {
  separator: csv.Separator = if is_from_a_spreadsheet(text) {
    '\t'
  } else {
    csv.guess_separator(text)
  }

  repaired =
    csv.repair(text, separator, csv.Leniency { quotes: :allow_bare, trim_around_quotes: true })
  var reader = csv.reader(repaired, separator), lines = List<Cells>()
  while reader.next() catch problem { fail Unreadable.broken_quote(problem.line) } {
    cells: List<Text> = reader.row.map(it => Text(unicode.trim(it)))
    if cells.all(it => it.is_empty()) { continue }
    lines.push(Cells { line: reader.line, cells, is_split_at_commas: separator == ',' })
  }

  lines
}

// Every row has tabs between its cells, and not just as padding after commas.
fn is_from_a_spreadsheet(text: Str) -> Bool {
  not text.contains(",\t")
    and text.lines().all(it => it.is_blank() or it.split('\t').list().size >= 3)
}

fn Cells.row(self, columns: Columns, header: Str) -> Row {
  credit = read_cents(@at(columns.credit)) else 0
  Row {
    line: @line,
    header,
    date: @at(columns.date),
    description: @at(columns.merchant),
    category: @at(columns.category),
    activity: @at(columns.activity),
    cents: if credit != 0 { credit } else { read_cents(@at(columns.amount)) },
    is_credit: credit != 0 or @is_marked_as_credit(columns),
    is_marked_as_refund: @is_marked_as_refund(columns),
    has_split_amount: @is_split(columns.amount, columns)
      or (columns.credit is some(at) and @is_split(at, columns)),
  }
}

fn Cells.is_marked_as_credit(self, columns: Columns) -> Bool {
  @at(columns.amount).lower_ascii().ends_with("cr")
    or @at(columns.direction).lower_ascii() is "credit" | "cr" | "c"
    or @marking(columns) is "credit" | "cr" | "deposit"
    or @is_marked_as_refund(columns)
}

fn Cells.is_marked_as_refund(self, columns: Columns) -> Bool {
  @marking(columns) is "refund" | "return"
}

// Beside separate columns for money out and money in, a type doesn't say which way it went.
fn Cells.marking(self, columns: Columns) -> Text {
  if columns.credit is none { @at(columns.activity).lower_ascii() } else { "" }
}

// Without quotes, 1,200.00 and 1,20 are each two cells, and would be read as one dollar.
fn Cells.is_split(self, column: Int, columns: Columns) -> Bool {
  (start, rest) = (@at(column), @at(column + 1))
  cents = read_cents(start) else return false
  is_out_of_place = @cells.size > columns.header_size
    or columns.category == column + 1
    or (columns.notes == column + 1 and rest.has('.'))
    or (cents != 0 and (columns.credit == column + 1 or columns.amount == column + 1))
  digits = rest.bytes.find_where(it => not it.is_digit()) else rest.size
  @is_split_at_commas
    and is_out_of_place
    and not start.has('.')
    and read_cents(rest) is not none
    and (digits == 3 or (digits == 2 and not rest.has('.')))
}

fn Cells.at(self, column: Int?) -> Str {
  at = column else return ""
  @cells.get(at) else ""
}
