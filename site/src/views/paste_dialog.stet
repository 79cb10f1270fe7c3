import browser
import uploads
import widgets/dialog
import ../household
import ../reading/dates { DateOrder }
import ../reading/exports { Export, ExportSettings, hand_down }
import ../reading/pasted { OpenedFile, Pasted, UnreadableText }
import ../reading/skipped { Skipped }
import ../reading/statement { NotSpending, Statement }
import ./export_list { ExportList }
import ./words { day_name, money_in }

const most_skipped_shown = 50
const example = """
  Date, Merchant, Amount, Category
  2026-01-01, Alder Court Rentals, 1650.00, Housing
  2026-01-03, Greenway Market, 128.40, Groceries
  2026-01-09, Greenway Market, -12.00
  """

type Reading = blank | unreadable(UnreadableText) | found(List<Export>, Statement)

fn reading_of(pasted: Pasted, known: [Export], not_spending: NotSpending) -> Reading {
  exports = pasted.exports_after(known) catch problem { return :unreadable(problem) }
  if exports.is_empty() { return :blank }
  found = pasted.read_as(exports, not_spending)
  :found(exports, found)
}

fn saved_exports() -> List<Export> {
  (household.pasted else Pasted {}).exports() catch _ { [] }
}

pub view PasteDialog(on.close) {
  var draft = household.pasted else Pasted {}
  var is_file_unreadable = false

  // The exports as they were when one was last changed or opened, so that a name outlasts an
  // edit that leaves the rows unreadable for a moment.
  var known = saved_exports()

  // The made-up family's corrections don't carry over.
  live not_spending = if household.pasted is none { NotSpending {} } else { household.not_spending }
  live reading = reading_of(@draft, @known, @not_spending)
  live exports: List<Export> = if @reading is :found(all, _) { all } else { [] }
  live is_ready = @reading is :found(_, found)
    and not (found.counted.is_empty() and found.not_spending.is_empty())

  action open_files(files: List<File>) {
    queue if running

    var opened = List<OpenedFile>()
    for file in files {
      text = await Files.read_text(file) else continue
      opened.push(OpenedFile { name: Files.name(file), text })
    }

    @is_file_unreadable = opened.size < files.size
    if @is_file_unreadable { return }
    @draft.files.append(opened)
    if @reading is :found(_, _) { @known = copy @exports }
  }

  fn change_export(at: Int, settings: ExportSettings) {
    var changed = copy @exports
    changed[at].settings = settings
    @draft.keep_settings(changed)
    @known = changed
  }

  fn remove(at: Int) {
    var others = copy @exports
    removed = others.remove(at)
    hand_down(removed, edit others)
    @draft.remove(removed)
    @known = others
  }

  fn submit() {
    if not @is_ready { return }
    @draft.keep_settings(copy @exports)
    household.use_pasted(@draft)
    on.close()
  }

  fn dismiss() {
    if @draft != (household.pasted else Pasted {}) {
      is_sure = await dialog.confirm(
        "Discard your changes?",
        accept: "Discard them",
        decline: "Keep editing",
        is_destructive: true,
      )
      if not is_sure { return }
    }

    await on.close()
  }

  // A stray click outside mustn't throw away what's been typed, so this is an AlertDialog.
  <dialog.AlertDialog class="paste" aria-labelledby="paste-title" on.close={await dismiss()}>
    <form on.submit={submit()}>
      <h2 id="paste-title">"Your own transactions"</h2>
      <p class="muted">
        "Paste rows from a spreadsheet, or open a CSV from each of your accounts. Three months "
        "will find your monthly bills, and two years your yearly ones. Nothing leaves this browser."
      </p>
      <uploads.DropZone on.files={open_files(value)}>
        <textarea
          aria-label="Rows"
          placeholder={example}
          spellcheck="false"
          wrap="off"
          autofocus
          value={edit @draft.text}
          on.input={@is_file_unreadable = false}
        ></textarea>
      </uploads.DropZone>
      for at, file in @draft.files key at {
        <details>
          <summary>"Rows of {file.name}"</summary>
          <textarea
            aria-label="Text of {file.name}"
            spellcheck="false"
            wrap="off"
            value={edit @draft.files[at].text}
          ></textarea>
        </details>
      }
      <div class="controls">
        <Dates date_order={edit @draft.date_order}/>
        <uploads.FileButton accept=".csv,.tsv,.txt" on.files={open_files(value)}>
          "Open a file"
        </uploads.FileButton>
      </div>
      if @is_file_unreadable {
        <p class="danger" role="alert">"That file isn't UTF-8 text. Try pasting its rows."</p>
      }
      if @reading is :found(all, found) {
        <ExportList
          exports={all}
          files={@draft.files}
          found={found}
          on.adjust={change_export(value.0, value.1)}
          on.remove={remove(value)}
        />
      }
      <div class="preview" role="status">
        <Preview
          reading={@reading}
          files={@draft.files}
          on.remove={_ = @draft.files.remove(value)}
        />
      </div>
      <footer>
        <button type="button" on.click={on.close()}>"Cancel"</button>
        <button class="primary" disabled={not @is_ready}>"Find my ordinary month"</button>
      </footer>
    </form>
  </dialog.AlertDialog>
}

view Dates(edit date_order: DateOrder?) {
  <label>
    "Dates"
    <select value={edit @date_order}>
      <option value="">"Work it out"</option>
      <option value="month_first">"Month first"</option>
      <option value="day_first">"Day first"</option>
    </select>
  </label>
}

view Preview(reading: Reading, files: List<OpenedFile>, on.remove: Int) {
  match reading {
    :blank => <p class="muted">
      "Each row needs a date, a merchant and an amount. A category is optional."
    </p>
    :unreadable(text) => <p class="danger">
      if text.file is some(at) { "{files[at].name}: " }
      match text.problem {
        :no_columns => "No row has a date, a merchant and an amount, with commas or tabs between."
        :broken_quote(line) => "Line {line} has a quotation mark out of place."
      }
      if text.file is some(at) {
        " " <button type="button" class="link" on.click={on.remove(at)}>"Remove this file"</button>
      }
    </p>
    :found(_, found) => {
      <Summary found={found}/>
      if not found.transfers.is_empty() {
        total = money_in(found.currency, found.transfers.sum(it => it.from.key.cents))
        <p>
          "{found.transfers.size.with_noun("transfer", "transfers")}, for {total}, will be left out."
        </p>
      }
      if not found.repeats.is_empty() {
        <p>"{found.repeats.size.with_noun("repeat", "repeats")} will be left out."</p>
      }
      if not found.not_spending.is_empty() {
        rows = found.not_spending.size.with_noun("row", "rows")
        <p>"{rows} that you count as not spending will be left out."</p>
      }
      <SkippedRows skipped={found.skipped}/>
    }
  }
}

view Summary(found: Statement) {
  dates = found.counted.map(it => it.transaction.date)
  total = money_in(found.currency, found.counted.sum(it => it.transaction.cents))

  if dates.min() is some(first) and dates.max() is some(last) {
    <p>
      <b>{dates.size.with_noun("transaction", "transactions")}</b>
      " from {day_name(first)} to {day_name(last)}, for {total} in all."
    </p>
  } else {
    <p class="danger">"There are no transactions here yet."</p>
  }
}

view SkippedRows(skipped: List<Skipped>) {
  if skipped.is_empty() { return }
  <p class="warning">"{skipped.size.with_noun("row", "rows")} will be left out:"</p>
  <ul tabindex="0" aria-label="Rows left out">
    // Mistakes come first, since two years of paychecks would bury them.
    for row in skipped
          .sorted_by(it => it.problem == :income_or_transfer)
          .first_items(most_skipped_shown)
        key (row.export, row.line) {
      name = if row.description.is_empty() { "" } else { " ({row.description})" }
      <li>"{row.place()}{name}: {row.problem.message}."</li>
    }
    if skipped.size > most_skipped_shown {
      <li>"…and {skipped.size - most_skipped_shown} more."</li>
    }
  </ul>
}
