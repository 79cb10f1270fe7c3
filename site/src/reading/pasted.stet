// What the household has pasted and opened, and has said about it. This is what's saved.
import json { Json }
import unicode
import ./chosen { Revision }
import ./dates { DateOrder }
import ./exports { Choices, Export, Sign, following }
import ./rows { Unreadable, read_runs }
import ./statement { NotSpending, Statement }

pub data OpenedFile { name: Text, text: Text }
pub OpenedFile is Json

// `choices` has one for each export, with those of the pasted text before the files'. Until they've
// been chosen, as in what an earlier page saved, every export has `spending_sign`.
pub data Pasted {
  text: Text = "",
  files: List<OpenedFile> = [],
  choices: List<Choices> = [],
  date_order: DateOrder? = none,
  spending_sign: Sign? = none,
}

pub Pasted is Json

pub data UnreadableText { file: Int?, problem: Unreadable }

pub fn Pasted.read(self, not_spending: NotSpending = NotSpending {}) -> Statement {
  @read_as(@exports(), not_spending)
}

pub fn Pasted.read_as(self, exports: [Export], not_spending: NotSpending) -> Statement {
  var statement = Statement.of(exports, @date_order, not_spending)
  for edit row in statement.skipped {
    row.file = exports[row.export].file.map(at => @files[at].name)
  }

  statement
}

pub fn Pasted.exports(self) -> List<Export> {
  var exports = @unnamed_exports(@spending_sign)
  choices = if exports.size == @choices.size { @choices } else { @choices_from_before(exports) }
  if exports.size != choices.size { return following(exports, []) }
  for at, edit export in exports { export.choices = choices[at] }

  exports
}

// An earlier page knew a header only if it had a word from each of these. It took any other for one
// more row of the export above, and so saved fewer choices.
const earlier_headings: List<Text> = [
  "date,posted",
  "merchant,payee,description,name,details,narrative,memo",
  "amount,cost,price,debit,withdrawal,paid out,money out,outflow",
]

// Returns nothing if the choices weren't saved in that way.
fn Pasted.choices_from_before(self, exports: [Export]) -> List<Choices> {
  var found = List<Choices>(), used = 0
  for at, export in exports {
    header = export.run.header.lower_ascii()
    was_known =
      earlier_headings.all(names => names.split(',').list().any(it => header.contains(it)))
    if at > 0 and exports[at - 1].file == export.file and not was_known {
      found.push(Choices { ..found[at - 1], chosen: [] })
    } else {
      found.push(@choices.get(used) else return [])
      used += 1
    }
  }

  if used == @choices.size { found } else { [] }
}

// `known` are the exports from before an edit.
pub fn Pasted.exports_after(self, known: [Export]) -> List<Export> {
  following(@unnamed_exports(none), known)
}

pub fn Pasted.set_choices(edit self, exports: [Export]) {
  @choices = exports.map(it => it.choices)
  @spending_sign = none
}

// Changes the choices of each export that the account has.
pub fn Pasted.choose_for(edit self, account: Str, change: fn(edit Choices)) {
  var exports = @exports()
  for edit export in exports {
    if export.account_key() == unicode.name_key(account) { change(edit export.choices) }
  }

  @set_choices(exports)
}

pub fn Pasted.revise(edit self, revision: Revision) {
  var exports = @exports()
  for at, edit export in exports {
    if export.account_key() != unicode.name_key(revision.account) { continue }
    revision.apply(edit export.choices.chosen, is_keeper: at == revision.keeper)
  }

  @set_choices(exports)
}

// Cuts an export's lines out of its text. A file goes when its last export does.
pub fn Pasted.remove(edit self, export: Export) {
  at = export.file else {
    @text = export.run.cut_from(@text)
    return
  }

  @files[at].text = export.run.cut_from(@files[at].text)
  if @files[at].text.is_blank() { _ = @files.remove(at) }
}

fn Pasted.unnamed_exports(self, spending_sign: Sign?) -> List<Export> {
  choices = Choices { account: "", spending_sign }
  var exports = if @text.is_blank() { List<Export>() } else { exports_in(@text, none, choices) }
  for at, file in @files { exports.append(exports_in(file.text, at, choices)) }

  exports
}

fn exports_in(text: Str, file: Int?, choices: Choices) -> List<Export> {
  runs = read_runs(text) catch problem { fail UnreadableText { file, problem } }
  runs.map(run => Export { file, run, choices })
}
