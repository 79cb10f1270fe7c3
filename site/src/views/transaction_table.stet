// Every transaction with its one kind, under a sum that shows the kinds adding up.
import fields
import time
import extra/data_table
import ../household
import ../rules/kinds { Kind, days_of_grace }
import ../rules/ledger { Entry }
import ../rules/split { split_by_kind }
import ../rules/transaction { Choice }
import ../selection
import ./account_column { without_sole_account }
import ./words { day_name, money }

data TransactionRow {
  position: Int,
  merchant: Text,
  date: time.Date,
  account: Text,
  category: Text,
  kind: Kind,
  note: Text,
  choice: Choice?,
  cents: Int,
}

pub TransactionRow is fields.Fields

pub view TransactionTable(entries: List<Entry>) {
  live columns = without_sole_account([
    data_table.column("merchant", "Merchant", also_shows: ["note"]),
    data_table.column("date", "Date"),
    data_table.column("account", "Account"),
    data_table.column("category", "Category"),
    data_table.column("kind", "Kind"),
    data_table.column("cents", "Amount", searchable: false),
    data_table.column("choice", "Set to"),
  ])

  // A row keeps its place and the focus when it's set, although its entry moves to another stream.
  live rows = entries.map(row_of).sorted_by(it => it.position)
  live table = data_table.table(@rows, it => "{it.position}", @columns, default_sort: "-date")

  <Sum entries={entries}/>
  <data_table.Search table={@table}/>
  <data_table.Table
    table={@table}
    label="Transactions"
    class="transactions"
    empty="There are no transactions here."
  >
    view cell(row, field) { <Cell row={row} field={field}/> }
  </data_table.Table>
  <data_table.Footer table={@table}/>
}

fn row_of(entry: Entry) -> TransactionRow {
  note = if entry.refund_of is not none {
    "Refund of a purchase on {day_name(entry.bought_on)}"
  } else if entry.transaction.is_refund() {
    "Refund with no matching purchase"
  } else if entry.transaction.choice == :yearly {
    note_on_yearly(entry)
  } else if entry.source.pattern is :card_payment(paid) {
    "Pays {household.account_name(paid.card)}, whose own bills and habits are counted"
  } else {
    ""
  }

  source = entry.source
  TransactionRow {
    position: entry.position,
    merchant: source.merchant,
    date: entry.date(),
    account: household.account_name(entry.transaction.account),
    category: source.category,
    kind: source.kind(),
    note,
    choice: entry.transaction.choice,
    cents: entry.cents(),
  }
}

// Says why a purchase that's set to a yearly bill doesn't add its twelfth, if it doesn't.
fn note_on_yearly(entry: Entry) -> Text {
  :bill(cadence, _) = entry.source.pattern else return "Refunded in full, so it can't be a bill"
  if entry.source.only_payment is none {
    return "Already in a bill that comes {cadence.label.lower_ascii()}"
  }

  bill = household.books.streams.first_where(it => it.source == entry.source) else return ""
  if bill.has_stopped { "Stopped, since it's over {days_of_grace} days overdue" } else { "" }
}

view Cell(row: TransactionRow, field: Str) {
  match field {
    "merchant" => <span class="keyed">
      <button class="link" on.click={selection.toggle(:merchant(row.merchant))}>
        {row.merchant}
      </button>
      if not row.note.is_empty() { <small class="muted">{row.note}</small> }
    </span>
    "date" => "{day_name(row.date)}"
    "account" => "{row.account}"
    "category" => <button class="link" on.click={selection.toggle(:category(row.category))}>
      {row.category}
    </button>
    "kind" => <span class="keyed"><i class="swatch kind-{row.kind.name}"></i>{row.kind.label}</span>
    "choice" => if row.cents > 0 { <ChoiceField row={row}/> }
    else => "{money(row.cents)}"
  }
}

view ChoiceField(row: TransactionRow) {
  <select
    aria-label="Set {row.merchant}, {day_name(row.date)}, {money(row.cents)} to"
    class.is-set={row.choice is not none}
    value={row.choice}
    on.change={household.set_purchase(row.position, value)}
  >
    <option value="">"what was found"</option>
    for choice in Choice.all { <option value={choice.name}>{choice.label}</option> }
  </select>
}

view Sum(entries: List<Entry>) {
  live split = split_by_kind(entries)

  <dl class="sum">
    for kind in Kind.all {
      <div class="kind-{kind.name}"><dt>{kind.label}</dt><dd>{money(@split.part(kind))}</dd></div>
    }
    <div class="all">
      <dt>{entries.size.with_noun("transaction", "transactions")}</dt>
      <dd>"= {money(entries.sum(Entry.cents))}"</dd>
    </div>
  </dl>
}
