// Every row that isn't counted, and the ways to have one counted after all.
import fields
import time
import extra/data_table { Query }
import ../household
import ../reading/chosen { Unfollowed }
import ../reading/movements { Movement, RowKey }
import ../reading/transfers { Transfer }
import ../rules/transaction { Transaction }
import ./account_column { without_sole_account }
import ./words { day_name, money }

pub view NothingToCount() {
  <p class="alert" role="status">"Nothing is left to count. Every row is listed below."</p>
}

pub view LeftOut() {
  statement = household.shown
  choices = household.unfollowed_choices

  if statement.left_out_count() == 0 and not household.has_undone_transfers and choices.is_empty() {
    return
  }
  <section class="panel left-out" aria-labelledby="left-out-title" tabindex="-1">
    <h2 id="left-out-title">"What's left out"</h2>
    if not choices.is_empty() { <UnfollowedChoices choices={choices}/> }
    if not statement.not_spending.is_empty() {
      <NotSpendingMerchants transactions={statement.not_spending}/>
    }
    if not statement.transfers.is_empty() { <Transfers transfers={statement.transfers}/> }
    if household.has_undone_transfers {
      <p class="muted">
        "The rows of transfers that you've undone are treated as any others. "
        <button class="link" on.click={household.redo_transfers()}>"Pair them again"</button>
      </p>
    }
    if not statement.repeats.is_empty() { <Repeats repeats={statement.repeats}/> }
    if not statement.skipped.is_empty() { <OtherRows/> }
  </section>
}

view Heading(title: Str, children: view()) {
  <hgroup><h3>{title}</h3><p>children()</p></hgroup>
}

// One of the lists, ten rows at a time. `noun` is what the buttons for its pages call them. `cell`
// is given a row, one of its fields, and that field as plain text.
view Listing<T: fields.Fields + Owned + Copy>(
  rows: List<T>,
  id_of: fn(T) -> Text,
  columns: List<data_table.Column>,
  label: Str,
  noun: Str,
  sort: Str = "",
  cell: view(T, Text, Text) = view(_, _, text) { "{text}" },
  ...div,
) {
  var query = Query { page_size: 10 }
  live shown_columns = without_sole_account(columns)
  live table = data_table.table(
    rows,
    id_of,
    @shown_columns,
    @query,
    default_sort: sort,
    on.query: @query = value,
  )

  <data_table.Table table={@table} label={label} ...>
    view cell(row, field) { cell(row, field, @table.cell_text(row, field)) }
  </data_table.Table>
  <data_table.Footer table={@table} label="Pages of {noun}"/>
}

data ChoiceRow {
  position: Int,
  description: Text,
  date: time.Date,
  account: Text,
  cents: Int,
  choice: Text,
  reason: Text,
}

pub ChoiceRow is fields.Fields

view UnfollowedChoices(choices: List<Unfollowed>) {
  live columns = [
    data_table.column("description", "Purchase"),
    data_table.column("date", "Date"),
    data_table.column("account", "Account"),
    data_table.column("cents", "Amount"),
    data_table.column("choice", "Set to"),
    data_table.column("reason", "Why"),
    data_table.actions_column("Clear", width: 96),
  ]
  live rows = List.filled_by(choices.size, position => {
    Movement { account, key: RowKey { date, description, cents } } = choices[position].row
    ChoiceRow {
      position,
      description,
      date,
      account: household.account_name(account),
      cents,
      choice: choices[position].choices.map(it => it.label).join(", "),
      reason: choices[position].obstacle.message,
    }
  })

  live count = choices.sum(it => it.choices.size)

  <Heading title="{@count.with_noun("choice", "choices")} that can't be followed">
    "Purchases that you've set, and that aren't counted. A choice holds again if its row comes back."
  </Heading>
  <Listing
    rows={@rows}
    id_of={it => "{it.position}"}
    columns={@columns}
    label="Choices that can't be followed"
    noun="choices"
    sort="-date"
    class="unfollowed"
  >
    view cell(row, field, text) {
      choice = choices.get(row.position) else return
      match field {
        "date" => "{day_name(row.date)}"
        "cents" => "{money(row.cents)}"
        "reason" => <span class="reason">{row.reason}</span>
        "actions" => <button
          class="small"
          aria-label="Clear {row.description}, {day_name(row.date)}"
          on.click={household.clear_unfollowed(choice.row)}
        >
          "Clear"
        </button>
        else => "{text}"
      }
    }
  </Listing>
}

data MerchantRow { merchant: Text, count: Int, cents: Int }
pub MerchantRow is fields.Fields

view NotSpendingMerchants(transactions: List<Transaction>) {
  live columns = [
    data_table.column("merchant", "Merchant"),
    data_table.column("count", "Transactions"),
    data_table.column("cents", "Amount"),
    data_table.actions_column("Bring back", width: 128),
  ]
  live rows = transactions.group_by(it => it.merchant).map((merchant, own) => MerchantRow {
    merchant,
    count: own.size,
    cents: own.sum(it => it.cents),
  })

  live merchants = @rows.size.with_noun("merchant that isn't", "merchants that aren't")

  <Heading title="{@merchants} spending, for {money(@rows.sum(it => it.cents))}">
    "What you paid them, less their refunds."
  </Heading>
  <Listing
    rows={@rows}
    id_of={it => it.merchant}
    columns={@columns}
    label="Not spending"
    noun="merchants"
    sort="-cents"
    class="not-spending"
  >
    view cell(row, field, text) {
      match field {
        "cents" => "{money(row.cents)}"
        "actions" => <button
          class="small"
          aria-label="Bring back {row.merchant}"
          on.click={household.bring_back(row.merchant)}
        >
          "Bring back"
        </button>
        else => "{text}"
      }
    }
  </Listing>
}

data TransferRow { position: Int, from: time.Date, to: time.Date, cents: Int }
pub TransferRow is fields.Fields

view Transfers(transfers: List<Transfer>) {
  live columns = [
    data_table.column("from", "Out of"),
    data_table.column("to", "Into"),
    data_table.column("cents", "Amount"),
    data_table.actions_column("Undo", width: 96),
  ]
  live rows = List.filled_by(transfers.size, position => {
    Transfer { from, to } = transfers[position]
    TransferRow { position, from: from.key.date, to: to.key.date, cents: from.key.cents }
  })

  <Heading title="{transfers.size.with_noun("transfer", "transfers")}, for {money(@rows.sum(it => it.cents))}">
    "Money that only moved between your accounts. Undo one if it was really a purchase."
  </Heading>
  <Listing
    rows={@rows}
    id_of={it => "{it.position}"}
    columns={@columns}
    label="Transfers"
    noun="transfers"
    sort="-from"
    class="transfers"
  >
    view cell(row, field, _) {
      transfer = transfers.get(row.position) else return
      match field {
        "from" => <Side movement={transfer.from}/>
        "to" => <Side movement={transfer.to}/>
        "cents" => "{money(row.cents)}"
        else => <button
          class="small"
          aria-label="Undo {transfer.from.key.description}, {day_name(row.from)}"
          on.click={household.undo(transfer)}
        >
          "Undo"
        </button>
      }
    }
  </Listing>
}

view Side(movement: Movement) {
  <span class="side">
    "{movement.key.description} "
    <small class="muted">
      "{household.account_name(movement.account)} · {day_name(movement.key.date)}"
    </small>
  </span>
}

data RepeatRow { position: Int, description: Text, date: time.Date, account: Text, cents: Int }
pub RepeatRow is fields.Fields

view Repeats(repeats: List<Movement>) {
  live columns = [
    data_table.column("description", "Description"),
    data_table.column("date", "Date"),
    data_table.column("account", "Account"),
    data_table.column("cents", "Amount"),
  ]
  live rows = List.filled_by(repeats.size, position => {
    Movement { account, key: RowKey { date, description, cents } } = repeats[position]
    RepeatRow { position, description, date, account: household.account_name(account), cents }
  })

  live total = repeats.sum(it => it.key.cents)
  live money_in = repeats.sum(it => max(-it.key.cents, 0))

  <Heading title="{repeats.size.with_noun("repeat", "repeats")}, for {money(@total)}">
    "Rows that another export of the same account has too."
    if @money_in > 0 {
      " That's {money(@total + @money_in)} out, less {money(@money_in)} in."
    }
  </Heading>
  <Listing
    rows={@rows}
    id_of={it => "{it.position}"}
    columns={@columns}
    label="Repeats"
    noun="repeats"
    sort="-date"
    class="repeats"
  >
    view cell(row, field, text) {
      match field {
        "date" => "{day_name(row.date)}"
        "cents" => "{money(row.cents)}"
        else => "{text}"
      }
    }
  </Listing>
}

data OtherRow { position: Int, description: Text, place: Text, account: Text, reason: Text }
pub OtherRow is fields.Fields

view OtherRows() {
  live columns = [
    data_table.column("description", "Description"),
    data_table.column("place", "Where", sortable: false),
    data_table.column("account", "Account"),
    data_table.column("reason", "Why"),
  ]
  live rows = List.filled_by(household.shown.skipped.size, position => {
    row = household.shown.skipped[position]
    OtherRow {
      position,
      description: row.description,
      place: row.place(),
      account: household.account_name(row.account),
      reason: row.problem.message,
    }
  })

  <Heading title={@rows.size.with_noun("other row", "other rows")}>
    "Income, transfers with no partner here, and rows that can't be used."
  </Heading>
  <Listing
    rows={@rows}
    id_of={it => "{it.position}"}
    columns={@columns}
    label="Other rows left out"
    noun="other rows"
    class="other-rows"
  />
}
