// An export is a file, or a run of rows under a header, with what the household has said about it.
import format
import json { Json }
import unicode
import ../rules/transaction { Choice }
import ./movements { RowKey }
import ./rows { Run }

pub type Sign = positive | negative
pub Sign is Json

// An account's purchases that have this key, and what each is set to. The key's fields are saved
// beside the choices, as they always have been.
pub data ChosenRows { key: format.Flat<RowKey>, choices: List<Choice?> }
pub ChosenRows is Json

// `account` is a name, as it was typed. A sign that's none is worked out from the rows. What's said
// about a whole account is kept with each of its exports, so that it outlasts a change of name.
// What's `chosen` for a purchase is kept with just one, so that it can't spread to another account.
// An export `is_copy` if its account had all of its rows in another before it came.
pub data Choices {
  account: Text,
  spending_sign: Sign? = none,
  undone: List<RowKey> = [],
  has_nothing_since: Bool = false,
  chosen: List<ChosenRows> = [],
  is_copy: Bool = false,
}

pub Choices is Json

// `file` is a position among the files, or none for the pasted text.
pub data Export { file: Int?, run: Run, choices: Choices }

// Exports with the same key are one account.
pub fn Export.account_key(self) -> Text { unicode.name_key(@account_name()) }

pub fn Export.account_name(self) -> Text {
  name = unicode.trim(@choices.account)
  if name.is_empty() { "Unnamed account" } else { name }
}

// The ways in which an export can be one from before an edit, with the surest first.
type Likeness = same_place | same_rows | some_rows | same_header

// Gives each export the name and the choices that it had before an edit, or those that a new one
// starts with.
pub fn following(take exports: List<Export>, known: [Export]) -> List<Export> {
  var new = List.filled_by(exports.size, at => at), unclaimed = known.list()
  for likeness in Likeness.all {
    for at in copy new {
      earlier = likeness.find(exports[at], unclaimed) else continue
      exports[at].choices = unclaimed.remove(earlier).choices
      new.retain(it => it != at)
    }
  }

  var names_by_header = Map<Text, Text>()
  for at in new {
    header = copy exports[at].run.header
    if starting_choices(exports[at].run, known) is some(choices) {
      exports[at].choices = choices
    } else {
      if not names_by_header.has(header) { names_by_header[header] = unused_name(exports, known) }
      exports[at].choices.account = names_by_header[header]
    }
  }

  for removed in unclaimed { hand_down(removed, edit exports) }

  mark_copies(edit exports, new)
  exports
}

// A new export may be a copy. An earlier copy stays one only while its original is there.
fn mark_copies(edit exports: List<Export>, new: [Int]) {
  for at in new { exports[at].choices.is_copy = true }
  for at in 0..exports.size {
    if exports[at].choices.is_copy and not exports.any(it => it.is_original_of(exports[at])) {
      exports[at].choices.is_copy = false
    }
  }
}

fn Export.is_original_of(self, other: Export) -> Bool {
  not @choices.is_copy
    and @account_key() == other.account_key()
    and other.run.count_shared(@run) == other.run.rows.size
}

// Another export of the account may have the purchases that were set in one that's been removed.
pub fn hand_down(removed: Export, edit others: List<Export>) {
  if removed.choices.chosen.is_empty() { return }
  heir = List
      .filled_by(others.size, at => at)
      .filter(at => others[at].account_key() == removed.account_key())
      .max_by(at => others[at].run.count_shared(removed.run))
    else return
  others[heir].choices.chosen.extend(removed.choices.chosen)
}

// An edit doesn't move an export between the pasted text and the files.
fn Likeness.find(self, export: Export, known: [Export]) -> Int? {
  candidates = List
    .filled_by(known.size, at => at)
    .filter(at => (known[at].file is none) == (export.file is none))
  match self {
    :same_place => candidates.first_where(
      at => known[at].file == export.file and known[at].run.cells == export.run.cells
    )
    :same_rows => candidates.first_where(at => known[at].run.cells == export.run.cells)
    :some_rows => {
      shared = candidates.map(at => (at, export.run.count_shared(known[at].run)))
      shared.filter(it => it.1 > 0).max_by(((at, count)) => (count, -at))?.0
    }
    :same_header => candidates.first_where(at => known[at].run.header == export.run.header)
  }
}

// Rows that two exports share have to be read alike, or they wouldn't be seen as repeats.
fn starting_choices(run: Run, known: [Export]) -> Choices? {
  alike = known.filter(it => it.run.header == run.header)
  shared = alike.map(it => run.count_shared(it.run))
  at = try shared.find(try shared.max())
  if shared[at] > 0 {
    Choices { ..alike[at].choices, chosen: [] }
  } else {
    Choices { account: alike[at].choices.account, chosen: [], is_copy: false }
  }
}

fn unused_name(exports: [Export], known: [Export]) -> Text {
  taken = Set.of(exports.map(Export.account_key) + known.map(Export.account_key))
  var number = 1
  while taken.has("account {number}") { number += 1 }

  "Account {number}"
}
