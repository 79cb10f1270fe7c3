// What the household has pasted and opened, and has said about it. This is what's saved.
import json { Json }
import unicode
import ./chosen { Revision }
import ./dates { DateOrder }
import ./exports { Export, ExportSettings, Sign, following, with_settings }
import ./old_saves { from_old_save }
import ./rows { Unreadable, read_runs }
import ./statement { NotSpending, Statement }

pub data OpenedFile { name: Text, text: Text }
pub OpenedFile is Json

// `settings` has one for each export, with those of the pasted text before the files'. An earlier
// page may have saved fewer, and a `spending_sign` for them all, which only old_saves.stet reads.
pub data Pasted {
  text: Text = "",
  files: List<OpenedFile> = [],
  settings: List<ExportSettings> = [],
  date_order: DateOrder? = none,
  spending_sign: Sign? = none,
}

pub Pasted is Json { settings as "choices" }

pub data UnreadableText { file: Int?, problem: Unreadable }

pub fn Pasted.read(self, not_spending: NotSpending = NotSpending {}) -> Statement {
  @read_as(@exports(), not_spending)
}

pub fn Pasted.read_as(self, exports: [Export], not_spending: NotSpending) -> Statement {
  var statement = Statement.of(exports, @date_order, not_spending)
  for edit row in statement.skipped {
    row.file = exports[row.export].file.map(at => @files[at].name)
  }

  statement
}

pub fn Pasted.exports(self) -> List<Export> {
  exports = @unnamed_exports()
  if exports.size != @settings.size { return from_old_save(exports, self) }
  with_settings(exports, @settings)
}

// `known` are the exports from before an edit.
pub fn Pasted.exports_after(self, known: [Export]) -> List<Export> {
  following(@unnamed_exports(), known)
}

pub fn Pasted.keep_settings(edit self, exports: [Export]) {
  @settings = exports.map(it => it.settings)
  @spending_sign = none
}

// Changes the settings of each export that the account has.
pub fn Pasted.change_settings(edit self, account: Str, change: fn(edit ExportSettings)) {
  var exports = @exports()
  for edit export in exports {
    if export.account_key() == unicode.name_key(account) { change(edit export.settings) }
  }

  @keep_settings(exports)
}

pub fn Pasted.revise(edit self, revision: Revision) {
  var exports = @exports()
  for at, edit export in exports {
    if export.account_key() != unicode.name_key(revision.account) { continue }
    revision.apply(edit export.settings.chosen, is_keeper: at == revision.keeper)
  }

  @keep_settings(exports)
}

// Cuts an export's lines out of its text. A file goes when its last export does.
pub fn Pasted.remove(edit self, export: Export) {
  at = export.file else {
    @text = export.run.cut_from(@text)
    return
  }

  @files[at].text = export.run.cut_from(@files[at].text)
  if @files[at].text.is_blank() { _ = @files.remove(at) }
}

fn Pasted.unnamed_exports(self) -> List<Export> {
  var exports = if @text.is_blank() { List<Export>() } else { exports_in(@text, none) }
  for at, file in @files { exports.append(exports_in(file.text, at)) }

  exports
}

fn exports_in(text: Str, file: Int?) -> List<Export> {
  runs = read_runs(text) catch problem { fail UnreadableText { file, problem } }
  runs.map(run => Export { file, run, settings: ExportSettings { account: "" } })
}
