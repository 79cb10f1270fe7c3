import browser
import uploads
import widgets/dialog
import ../household
import ../reading/dates { DateOrder }
import ../reading/exports { Sign }
import ../reading/pasted { Pasted }
import ../reading/rows { Unreadable }
import ../reading/statement { Skipped, Statement }
import ./words { day_name, money_in }

const most_skipped_shown = 50
const example = """
  Date, Merchant, Amount, Category
  2026-01-01, Alder Court Rentals, 1650.00, Housing
  2026-01-03, Greenway Market, 128.40, Groceries
  2026-01-09, Greenway Market, -12.00
  """

type Reading = blank | unreadable(Unreadable) | found(Statement)

fn reading_of(pasted: Pasted) -> Reading {
  if pasted.text.is_blank() { return :blank }
  :found(pasted.read() catch problem { return :unreadable(problem.problem) })
}

pub view PasteDialog(on.close) {
  var draft = household.pasted else Pasted {}
  var is_file_unreadable = false
  live reading = reading_of(@draft)
  live is_ready = @reading is :found(found) and not found.transactions.is_empty()

  action open_files(files: List<File>) {
    restart if running

    var texts = List<Text>()
    for file in files {
      if await Files.read_text(file) is some(text) { texts.push(text) }
    }

    @is_file_unreadable = texts.size < files.size
    if not @is_file_unreadable and not texts.is_empty() { @draft.text = texts.join("\n") }
  }

  fn submit() {
    if not @is_ready { return }
    household.use_pasted(@draft)
    on.close()
  }

  fn dismiss() {
    if @draft != (household.pasted else Pasted {}) {
      is_sure = await dialog.confirm(
        "Discard your changes?",
        accept: "Discard them",
        decline: "Keep editing",
        is_destructive: true,
      )
      if not is_sure { return }
    }

    await on.close()
  }

  // A stray click outside mustn't throw away what's been typed, so this is an AlertDialog.
  <dialog.AlertDialog class="paste" aria-labelledby="paste-title" on.close={await dismiss()}>
    <form on.submit={submit()}>
      <h2 id="paste-title">"Your own transactions"</h2>
      <p class="muted">
        "Paste rows from a spreadsheet or your bank's CSV. Three months will find your monthly "
        "bills, and two years your yearly ones. Nothing leaves this browser."
      </p>
      <uploads.DropZone on.files={open_files(value)}>
        <textarea
          aria-label="Rows"
          placeholder={example}
          spellcheck="false"
          wrap="off"
          autofocus
          value={edit @draft.text}
          on.input={@is_file_unreadable = false}
        ></textarea>
      </uploads.DropZone>
      <div class="choices">
        <Choices date_order={edit @draft.date_order} spending_sign={edit @draft.spending_sign}/>
        <uploads.FileButton accept=".csv,.tsv,.txt" on.files={open_files(value)}>
          "Open a file"
        </uploads.FileButton>
      </div>
      <div class="preview" role="status">
        if @is_file_unreadable {
          <p class="danger">"That file isn't UTF-8 text. Try pasting its rows."</p>
        }
        <Preview reading={@reading}/>
      </div>
      <footer>
        <button type="button" on.click={on.close()}>"Cancel"</button>
        <button class="primary" disabled={not @is_ready}>"Find my ordinary month"</button>
      </footer>
    </form>
  </dialog.AlertDialog>
}

view Choices(edit date_order: DateOrder?, edit spending_sign: Sign?) {
  <label>
    "Dates"
    <select value={edit @date_order}>
      <option value="">"Work it out"</option>
      <option value="month_first">"Month first"</option>
      <option value="day_first">"Day first"</option>
    </select>
  </label>
  <label>
    "Spending is"
    <select value={edit @spending_sign}>
      <option value="">"Work it out"</option>
      <option value="positive">"Positive"</option>
      <option value="negative">"Negative"</option>
    </select>
  </label>
}

view Preview(reading: Reading) {
  match reading {
    :blank => <p class="muted">
      "Each row needs a date, a merchant and an amount. A category is optional."
    </p>
    :unreadable(:no_columns) => <p class="danger">
      "No row has a date, a merchant and an amount, with commas or tabs between."
    </p>
    :unreadable(:broken_quote(line)) => <p class="danger">
      "Line {line} has a quotation mark out of place."
    </p>
    :found(found) => {
      <Summary found={found}/>
      <SkippedRows skipped={found.skipped}/>
    }
  }
}

view Summary(found: Statement) {
  dates = found.transactions.map(it => it.date)
  total = money_in(found.currency, found.transactions.sum(it => it.cents))

  if dates.min() is some(first) and dates.max() is some(last) {
    <p>
      <b>{dates.size.with_noun("transaction", "transactions")}</b>
      " from {day_name(first)} to {day_name(last)}, for {total} in all."
    </p>
  } else {
    <p class="danger">"There are no transactions here yet."</p>
  }
}

view SkippedRows(skipped: List<Skipped>) {
  if skipped.is_empty() { return }
  <p class="warning">"{skipped.size.with_noun("row", "rows")} will be left out:"</p>
  <ul tabindex="0" aria-label="Rows left out">
    // Mistakes come first, since two years of paychecks would bury them.
    for row in skipped.sorted_by(it => it.problem == :not_spending).first_items(most_skipped_shown)
        key (row.export, row.line) {
      name = if row.description.is_empty() { "" } else { " ({row.description})" }
      <li>"Line {row.line}{name}: {row.problem.message}."</li>
    }
    if skipped.size > most_skipped_shown {
      <li>"…and {skipped.size - most_skipped_shown} more."</li>
    }
  </ul>
}
