// Settles what each export's dates and signs mean, so that rows of different exports compare.
import time
import ../rules/overlaps { Sighting, repeats_among }
import ./dates { DateOrder, order_shown_by, read_date }
import ./exports { Export, Sign }
import ./movements { Movement, RowKey }
import ./rows { Row }

// A row, with the positions of its export and its account. Money that was spent is positive.
pub data Line {
  row: Row,
  export: Int,
  account: Int,
  date: time.Date?,
  cents: Int? = none,
  is_repeat: Bool = false,
}

pub fn Line.movement(self) -> Movement? {
  if @row.has_split_amount { return none }
  key = RowKey { date: try @date, description: @row.description, cents: try @cents }
  Movement { account: @account, key }
}

// A repeat that can't be read is listed for its problem instead, as its first copy is.
pub fn Line.as_repeat(self) -> Movement? {
  if @is_repeat { @movement() } else { none }
}

// The exports' positions, for each account. The accounts go by name, so that an export's place
// can't break a tie between two of them.
pub fn by_account(exports: [Export]) -> List<List<Int>> {
  List
    .filled_by(exports.size, at => at)
    .sorted_by(at => exports[at].account_key())
    .group_by(at => exports[at].account_key())
    .values()
}

pub fn lines_of(exports: [Export], date_order: DateOrder?) -> List<Line> {
  claim result.size == exports.sum(it => it.run.rows.size)

  shown = exports.map(it => order_shown_by(it.run.rows.map(row => row.date)))
  accounts = by_account(exports)
  var lines = List<Line>()
  for at, export in exports {
    account = accounts.find_where(it => it.has(at)) else panic("each export has an account")
    order = date_order
      else shown[at]
      else agreed(accounts[account].map(it => shown[it]))
      else agreed(beside(accounts[account], exports).map(it => shown[it]))
      else :month_first
    lines.append(export.run.rows.map(row => Line {
      row,
      export: at,
      account,
      date: read_date(row.date, order),
    }))
  }

  lines.sort_by(it => it.account)
  signs = commoner_signs(lines)
  for edit line in lines {
    sign = exports[line.export].settings.spending_sign else signs[(line.account, line.row.header)]
    line.cents = spent(line.row, sign)
  }

  mark_repeats(edit lines)
  lines
}

// Two copies of a row may be filed differently, and the exports' order mustn't choose between them.
fn mark_repeats(edit lines: List<Line>) {
  claim lines.size == old lines.size

  order = List.filled_by(lines.size, at => at).sorted_by(at => lines[at].row.precedence())
  sightings = order.map(at => {
    line = lines[at]
    cents = if line.row.has_split_amount { none } else { line.cents }
    Sighting {
      export: line.export,
      identity: (line.account, line.date, line.row.description, cents),
    }
  })

  for turn, is_repeat in repeats_among(sightings) { lines[order[turn]].is_repeat = is_repeat }
}

// The exports that share a box or a file with any of an account's `own`. Where a copy was put says
// nothing, or giving an export twice could change how it, or its neighbor, is read.
fn beside(own: [Int], exports: [Export]) -> List<Int> {
  originals = List.filled_by(exports.size, at => at).filter(at => not exports[at].settings.is_copy)
  places = originals.filter(at => own.has(at)).map(at => exports[at].file)
  originals.filter(at => places.has(exports[at].file))
}

fn agreed(orders: [DateOrder?]) -> DateOrder? {
  shown = orders.filter_map(it => it)
  if shown.has(:month_first) { :month_first } else { shown.first() }
}

// These go by header as well as by account, since a bank may change how it writes its exports. A
// repeat has no say, and has to be known by its amount as it's written.
fn commoner_signs(lines: [Line]) -> Map<(Int, Text), Sign> {
  is_repeat = repeats_among(lines.map(it => {
    row = it.row
    written = (row.header, row.description, row.cents, row.is_credit)
    Sighting { export: it.export, identity: (it.account, it.date, written) }
  }))

  var leads = Map<(Int, Text), Int>()
  for at, line in lines {
    edit lead = leads.get_or_insert((line.account, line.row.header), 0)
    if is_repeat[at] or line.row.is_credit { continue }
    if line.row.cents is some(cents) { lead += cents.clamp(-1, 1) }
  }

  Map.of(leads.keys(), it => (it, if leads[it] < 0 { Sign.negative } else { Sign.positive }))
}

fn spent(row: Row, sign: Sign) -> Int? {
  cents = try row.cents
  if row.is_credit { return -cents.abs() }
  if sign == :negative { -cents } else { cents }
}
