// Every bill that was found, with the payments that gave it away.
import fields
import time
import extra/data_table
import ../rules/stream { Stream }
import ../selection
import ./words { day_name, money, percent_of }

data BillRow {
  position: Int,
  merchant: Text,
  rhythm: Text,
  last_paid: time.Date,
  usual: Int,
  latest: Int,
  monthly: Int,
}

pub BillRow is fields.Fields

pub view BillTable() {
  live columns = [
    data_table.column("merchant", "Bill"),
    data_table.column("rhythm", "Rhythm"),
    data_table.column("payments", "Payments", has_data: false),
    data_table.column("last_paid", "Last paid"),
    data_table.column("usual", "Usual price"),
    data_table.column("latest", "Latest price"),
    data_table.column("monthly", "Each month"),
  ]
  live table = data_table.table(
    rows_of(selection.books.streams),
    it => "{it.position}",
    @columns,
    default_sort: "-monthly",
  )

  <data_table.Table
    table={@table}
    label="Repeating bills"
    class="bills"
    empty="No bills here. A monthly one takes three payments to find, and a yearly one two."
  >
    view cell(row, field) { <Cell row={row} field={field}/> }
  </data_table.Table>
  <data_table.Footer table={@table}/>
}

fn rows_of(streams: [Stream]) -> List<BillRow> {
  var rows = List<BillRow>()
  for position, stream in streams {
    :bill(cadence, _) = stream.source.pattern else continue
    rows.push(BillRow {
      position,
      merchant: stream.source.merchant,
      rhythm: cadence.label,
      last_paid: stream.last_paid(),
      usual: stream.pricing.usual,
      latest: stream.pricing.latest,
      monthly: stream.ordinary(),
    })
  }

  rows
}

view Cell(row: BillRow, field: Str) {
  stream = selection.books.streams.get(row.position) else return

  match field {
    "merchant" => <button class="link" on.click={selection.toggle(:merchant(row.merchant))}>
      {row.merchant}
    </button>
    "rhythm" => <span class="keyed">
      <i class="swatch kind-{stream.source.kind().name}"></i>{row.rhythm}
    </span>
    "payments" => <Beats stream={stream}/>
    "last_paid" => "{day_name(row.last_paid)}"
    "usual" => "{money(row.usual)}"
    "latest" => if stream.pricing.is_metered {
      <span class="muted">"varies"</span>
    } else {
      <LatestPrice row={row}/>
    }
    else => if stream.has_stopped {
      <span class="badge">"Stopped"</span>
    } else {
      <b>{money(row.monthly)}</b>
    }
  }
}

view LatestPrice(row: BillRow) {
  change = percent_of(row.latest - row.usual, row.usual).round()

  <span class="keyed">
    if change > 0.0 { <span class="badge danger">"up {change}% "</span> }
    if change < 0.0 { <span class="badge success">"down {-change}% "</span> }
    {money(row.latest)}
  </span>
}

// A tick for each payment, placed by its date and as tall as its price.
view Beats(stream: Stream) {
  period = selection.books.period
  payments = stream.purchases()
  dearest = payments.map(it => it.cents()).max() else 0

  <span
    class="beats kind-{stream.source.kind().name}"
    role="img"
    aria-label="{payments.size} payments"
  >
    for at, payment in payments key at {
      elapsed = time.days_between(period.first, payment.date())
      <i
        style.left="{percent_of(elapsed, time.days_between(period.first, period.last))}%"
        style.height="{percent_of(payment.cents(), dearest)}%"
      ></i>
    }
  </span>
}
