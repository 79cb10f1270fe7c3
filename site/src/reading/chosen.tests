import random
import ./helpers { card_header, draw_rows, exported, named }
import ./pasted { OpenedFile, Pasted }
import ./statement { NotSpending }

const swim = "2026-05-04,Swim Club,120.00\n"
const deli = "2026-05-09,Deli,5.00\n"

fn export_of(rows: Str) -> Text { "{card_header}\n{rows}" }

fn set(edit pasted: Pasted, position: Int, choice: Choice?) {
  pasted.revise(setting(pasted.read(), position, choice))
}

fn choices(pasted: Pasted) -> List<Choice?> { with_choices(pasted.read()).map(it => it.choice) }

// Edits the text and the files as the dialog does.
fn edited(pasted: Pasted, text: Str, files: [Text] = []) -> Pasted {
  var next = Pasted { text, files: files.map(it => OpenedFile { name: "bank.csv", text: it }) }
  next.keep_settings(next.exports_after(pasted.exports()))
  next
}

test "of identical rows, just the one that's set changes, and setting it back leaves nothing" {
  var pasted = named(export_of(swim.repeat(3)), ["Bank"])
  before = copy pasted
  set(edit pasted, 1, :yearly)
  expect choices(pasted) == [none, :yearly, none]
  set(edit pasted, 2, :one_time)
  set(edit pasted, 1, none)
  expect choices(pasted) == [none, none, :one_time]
  set(edit pasted, 2, none)
  expect pasted == before
}

test "a row of another account, or with another description, isn't set" {
  rows = "{swim}2026-05-04,Swim Club #2,120.00\n"
  var pasted = named(export_of(rows).repeat(2), ["Bank", "Visa"])
  set(edit pasted, 2, :yearly)
  expect choices(pasted) == [none, none, :yearly, none]

  // The accounts go by name, so they change places.
  pasted.settings[1].account = "Amex"
  expect choices(pasted) == [:yearly, none, none, none]
}

test "a choice holds when another export's copy of its row is the one that counts" {
  var pasted = named(export_of(swim), ["Bank"])
  set(edit pasted, 0, :yearly)
  pasted = edited(pasted, pasted.text, ["{card_header},Category\n2026-05-04,Swim Club,120.00,Kids"])
  pasted.settings[1].account = "Bank"
  expect with_choices(pasted.read()).map(it => (it.category, it.choice)) == [("Kids", :yearly)]
  set(edit pasted, 0, none)
  expect choices(pasted) == [none]
}

test "an added export that turns out to be another account's takes no choice with it" {
  var pasted = named(export_of(swim), ["Bank"])
  set(edit pasted, 0, :yearly)
  pasted = edited(pasted, pasted.text, [export_of(swim + deli)])
  expect choices(pasted) == [:yearly, none]
  pasted.settings[1].account = "Visa"
  expect choices(pasted) == [:yearly, none, none]
}

test "a choice passes to the export that takes the place of its own" {
  var pasted = named(export_of(swim), ["Bank"])
  set(edit pasted, 0, :yearly)
  expect choices(edited(pasted, "", [export_of(deli + swim)])) == [none, :yearly]
}

test "if one of two identical rows goes, the one that's left is the one that was set" {
  var pasted = named(export_of(swim.repeat(2)), ["Bank"])
  set(edit pasted, each(0, 1), :yearly)
  expect choices(edited(pasted, export_of(swim))) == [:yearly]
}

test "rows that differ only in their category keep their choices, in whatever order they come" {
  (header, kids, fun) =
    ("{card_header},Category\n", "2026-05-04,Club,9,Kids\n", "2026-05-04,Club,9,Fun\n")
  var pasted = named(header + kids + fun, ["Bank"])
  set(edit pasted, 0, :yearly)
  expect choices(edited(pasted, header + fun + kids)) == [none, :yearly]
}

test "each purchase is what it was last set to, even once its export is given twice" (seed: u32) {
  var dice = random.new(seed)
  exports = List.filled_by(3, _ => exported(draw_rows(edit dice, days: 2), dice.below(2)))
  var pasted = edited(Pasted {}, exports.join(""))
  var model = pasted.read().transactions()
  for _ in 0..model.size {
    (at, choice) = (dice.below(model.size), Choice.all.get(dice.below(3)))
    if not model[at].is_purchase() { continue }
    set(edit pasted, at, choice)
    model[at].choice = choice
    expect with_choices(pasted.read()) == model
  }

  expect with_choices(edited(pasted, pasted.text, [exports[dice.below(3)]]).read()) == model
}

fn obstacles(statement: Statement) -> List<Obstacle> {
  unfollowed(statement).map(it => it.obstacle)
}

test "a choice whose row isn't counted has a reason" {
  var pasted = named(export_of("2026-05-04,SQ *SWIM CLUB #12,120.00\n{deli}"), ["Bank"])
  set(edit pasted, 0, :yearly)
  expect obstacles(pasted.read()) == []
  expect obstacles(pasted.read(not_spending: NotSpending { keys: Set.of([Text("swimclub")]) }))
    == [:not_spending]
  expect obstacles(edited(pasted, pasted.text.replace("120", "121")).read()) == [:gone]

  card = "Posted,Description,Credit,Debit\n2026-05-05,Payment,120.00,"
  expect obstacles(edited(pasted, pasted.text, [card]).read()) == [:transfer]

  refiled = pasted.text.replace("Amount", "Amount,Category").replace("120.00", "120.00,Transfer")
  pasted.text = refiled
  expect obstacles(pasted.read()) == [:skipped]
}

test "if two accounts are made one, the first export's choice holds, and the other is listed" {
  var pasted = named(export_of(swim).repeat(2), ["Bank", "Visa"])
  second = each(Choice.yearly, Choice.one_time)
  set(edit pasted, 0, :yearly)
  set(edit pasted, 1, second)
  pasted.settings[1].account = "Bank"
  expect choices(pasted) == [:yearly]
  expect obstacles(pasted.read()) == if second == :yearly { [] } else { [Obstacle.repeat] }
}

test "clearing a choice that has no row leaves an identical row's" {
  var pasted = named(export_of(swim.repeat(2)), ["Bank"])
  for at in 0..2 { set(edit pasted, at, :yearly) }
  pasted = edited(pasted, export_of(swim))
  [lost] = unfollowed(pasted.read()) else panic("one choice has no row")
  expect lost.choices == [:yearly]

  pasted.revise(clearing(pasted.read(), lost.row))
  expect choices(pasted) == [:yearly] and obstacles(pasted.read()) == []
}
