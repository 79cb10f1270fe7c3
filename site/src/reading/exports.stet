// An export is a file, or a run of rows under a header, with what the household has said about it.
import format
import json { Json }
import unicode
import ../rules/transaction { Choice }
import ./movements { RowKey }
import ./rows { Run }

pub type Sign = positive | negative
pub Sign is Json

// An account's purchases that have this key, and what each is set to. The key's fields are saved
// beside the choices, as they always have been.
pub data ChosenRows { key: format.Flat<RowKey>, choices: List<Choice?> }
pub ChosenRows is Json

// What's said about a whole account is kept with each of its exports, so that it outlasts a change
// of name.
pub data ExportSettings {
  account: Text,                // Its name, as it was typed.
  spending_sign: Sign? = none,  // With none, it's worked out from the rows.
  undone: List<RowKey> = [],    // The account's rows in transfers that were undone.
  has_nothing_since: Bool = false,

  // The purchases that were set. Each is kept with just one export, so that it can't spread to
  // another account.
  chosen: List<ChosenRows> = [],

  // Its account had all of its rows in another export before this one came.
  is_copy: Bool = false,
}

pub ExportSettings is Json

// `file` is a position among the files, or none for the pasted text.
pub data Export { file: Int?, run: Run, settings: ExportSettings }

// Exports with the same key are one account.
pub fn Export.account_key(self) -> Text { unicode.name_key(@account_name()) }

pub fn Export.account_name(self) -> Text {
  name = unicode.trim(@settings.account)
  if name.is_empty() { "Unnamed account" } else { name }
}

// `settings` has one for each export.
pub fn with_settings(take exports: List<Export>, settings: [ExportSettings]) -> List<Export> {
  for at, edit export in exports { export.settings = settings[at] }

  exports
}

// The ways in which an export can be one from before an edit, with the surest first.
type Likeness = same_place | same_rows | some_rows | same_header

// Gives each export the settings that it had before an edit, or those that a new one starts with.
pub fn following(take exports: List<Export>, known: [Export]) -> List<Export> {
  var new = List.filled_by(exports.size, at => at), unclaimed = known.list()
  for likeness in Likeness.all {
    for at in copy new {
      earlier = likeness.find(exports[at], unclaimed) else continue
      exports[at].settings = unclaimed.remove(earlier).settings
      new.retain(it => it != at)
    }
  }

  var names_by_header = Map<Text, Text>()
  for at in new {
    header = copy exports[at].run.header
    if starting_settings(exports[at].run, known) is some(settings) {
      exports[at].settings = settings
    } else {
      if not names_by_header.has(header) { names_by_header[header] = unused_name(exports, known) }
      exports[at].settings.account = names_by_header[header]
    }
  }

  for removed in unclaimed { hand_down(removed, edit exports) }

  mark_copies(edit exports, new)
  exports
}

// A new export may be a copy. An earlier copy stays one only while its original is there.
fn mark_copies(edit exports: List<Export>, new: [Int]) {
  for at in new { exports[at].settings.is_copy = true }
  for at in 0..exports.size {
    if exports[at].settings.is_copy and not exports.any(it => it.is_original_of(exports[at])) {
      exports[at].settings.is_copy = false
    }
  }
}

fn Export.is_original_of(self, other: Export) -> Bool {
  not @settings.is_copy
    and @account_key() == other.account_key()
    and other.run.count_shared(@run) == other.run.rows.size
}

// Another export of the account may have the purchases that were set in one that's been removed.
pub fn hand_down(removed: Export, edit others: List<Export>) {
  if removed.settings.chosen.is_empty() { return }
  heir = List
      .filled_by(others.size, at => at)
      .filter(at => others[at].account_key() == removed.account_key())
      .max_by(at => others[at].run.count_shared(removed.run))
    else return
  others[heir].settings.chosen.extend(removed.settings.chosen)
}

// An edit doesn't move an export between the pasted text and the files.
fn Likeness.find(self, export: Export, known: [Export]) -> Int? {
  candidates = List
    .filled_by(known.size, at => at)
    .filter(at => (known[at].file is none) == (export.file is none))
  match self {
    :same_place => candidates.first_where(
      at => known[at].file == export.file and known[at].run.cells == export.run.cells
    )
    :same_rows => candidates.first_where(at => known[at].run.cells == export.run.cells)
    :some_rows => {
      shared = candidates.map(at => (at, export.run.count_shared(known[at].run)))
      shared.filter(it => it.1 > 0).max_by(((at, count)) => (count, -at))?.0
    }
    :same_header => candidates.first_where(at => known[at].run.header == export.run.header)
  }
}

// Rows that two exports share have to be read alike, or they wouldn't be seen as repeats.
fn starting_settings(run: Run, known: [Export]) -> ExportSettings? {
  alike = known.filter(it => it.run.header == run.header)
  shared = alike.map(it => run.count_shared(it.run))
  at = try shared.find(try shared.max())
  if shared[at] > 0 {
    ExportSettings { ..alike[at].settings, chosen: [] }
  } else {
    ExportSettings { account: alike[at].settings.account, chosen: [], is_copy: false }
  }
}

fn unused_name(exports: [Export], known: [Export]) -> Text {
  taken = Set.of(exports.map(Export.account_key) + known.map(Export.account_key))
  var number = 1
  while taken.has("account {number}") { number += 1 }

  "Account {number}"
}
