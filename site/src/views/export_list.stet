// The exports that the dialog has found, each with its account's name and its sign.
import icons { Icon }
import ../reading/exports { Export, ExportSettings }
import ../reading/pasted { OpenedFile }
import ../reading/statement { Statement }
import ../reading/tallies { Tally }
import ./words { day_name, money_in }

pub view ExportList(
  exports: List<Export>,
  files: List<OpenedFile>,
  found: Statement,
  on.adjust: (Int, ExportSettings),
  on.remove: Int,
) {
  <div class="exports" role="group" aria-label="Exports" tabindex="-1">
    for at, export in exports key at {
      title = title_of(export, files)
      <div class="export" role="group" aria-label={title}>
        <div class="about">
          <b>{title}</b>
          <small>{summary(found.tallies[at], found.currency)}</small>
          if not export.run.guesses.is_empty() {
            taken = export.run.guesses.map(it => "“{it.heading}” for the {it.role}").join(", ")
            <span class="warning guess">"The page had to guess, and took {taken}."</span>
          }
        </div>
        <button
          type="button"
          class="ghost icon"
          aria-label="Remove {title}"
          on.click={on.remove(at)}
        >
          <Icon name={icons.trash}/>
        </button>
        <Fields settings={export.settings} on.adjust={on.adjust((at, value))}/>
      </div>
    }
    if exports.size > 1 {
      <small class="muted">
        "Exports with the same name are one account. Give each account a name of its own."
      </small>
    }
  </div>
}

view Fields(settings: ExportSettings, on.adjust: ExportSettings) {
  <div class="fields">
    <label>
      "Account"
      <input
        value={settings.account}
        on.input={on.adjust(ExportSettings { ..settings, account: value })}
      />
    </label>
    <label>
      "Spending is"
      <select
        value={settings.spending_sign}
        on.change={on.adjust(ExportSettings { ..settings, spending_sign: value })}
      >
        <option value="">"Work it out"</option>
        <option value="positive">"Positive"</option>
        <option value="negative">"Negative"</option>
      </select>
    </label>
  </div>
}

fn title_of(export: Export, files: [OpenedFile]) -> Text {
  name = if export.file is some(at) { files[at].name } else { "Pasted rows" }
  is_all_of_it = export.run.start == 1 and export.run.end is none
  if is_all_of_it { name } else { "{name}, from line {export.run.start}" }
}

fn summary(tally: Tally, currency: Str) -> Text {
  (first, last) = tally.dates else return "No rows with dates"
  counted = tally.count.with_noun("transaction", "transactions")
  spending = "{counted}, for {money_in(currency, tally.cents)}"
  repeats = if tally.repeats == 0 {
    ""
  } else {
    " · {tally.repeats.with_noun("repeat", "repeats")}"
  }

  "{day_name(first)} to {day_name(last)} · {spending}{repeats}"
}
