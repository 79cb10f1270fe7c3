import random
import ../rules/helpers as fixtures { books_with_endings }
import ./exports { ExportSettings }
import ./helpers { card, card_header, draw_rows, exported, named }
import ./pasted { OpenedFile, Pasted }
import ./statement { Statement }

test "within an account, a row counts as often as the export that has most of it" (seed: u32) {
  var dice = random.new(seed)
  drawn = List.filled_by(dice.between(1, 5), _ => (dice.below(2), draw_rows(edit dice, days: 2)))

  // One account's exports may have different headers, and opposite signs.
  var pasted = Pasted {}
  for (account, rows) in drawn {
    (sign, spending_sign) = [(1, Sign.positive), (-1, Sign.negative)][dice.below(2)]
    pasted.text += exported(rows, dice.below(2), sign: sign)
    pasted.settings.push(ExportSettings { account: "Card {account}", spending_sign })
  }

  lines = lines_of(pasted.exports(), none)
  for (account, rows) in drawn {
    for row in rows {
      identity = (row.date, row.description, row.dollars)
      most = drawn
        .filter(it => it.0 == account)
        .map(it => it.1.count(other => (other.date, other.description, other.dollars) == identity))
        .max()
      counted = lines.filter(it => drawn[it.export].0 == account and not it.is_repeat)
      expect most == counted.count(
        it => it.date == row.date
          and it.row.description == row.description
          and it.cents == row.dollars * 100
      )
    }
  }
}

// Each transaction as the books have it, with its account's name and its part of an ordinary month.
fn figures(statement: Statement) -> List<Text> {
  if statement.counted.is_empty() { return [] }
  books = books_with_endings(statement.transactions())
  lines = books.streams.flat_map(stream => stream.entries.map(entry => {
    (source, account) = (entry.source, statement.accounts[entry.transaction.account].name)
    "{entry.date()} {entry.cents()} {account} {source.merchant} {source.category} "
      + "{source.kind().name} {stream.ordinary()}"
  }))

  lines.sorted()
}

test "giving an account the same export twice changes no figure" (seed: u32) {
  var dice = random.new(seed)
  days = [3, 14, 200][dice.below(3)]
  var texts = List<Text>(), settings = List<ExportSettings>()
  for _ in 0..dice.between(1, 4) {
    texts.push(
      exported(draw_rows(edit dice, days: days), dice.below(2), sign: [1, -1][dice.below(2)])
    )
    spending_sign: Sign? = [none, none, some(Sign.positive), some(Sign.negative)][dice.below(4)]
    settings.push(ExportSettings { account: "Card {dice.below(3)}", spending_sign })
  }

  once = Pasted { text: texts.join(""), settings }.read()
  (again, at) = (dice.below(texts.size), dice.below(texts.size + 1))
  texts.insert(at, copy texts[again])
  settings.insert(at, copy settings[again])
  twice = Pasted { text: texts.join(""), settings }.read()
  expect figures(twice) == figures(once)
  expect twice.left_out_count() == once.left_out_count() + texts[at].lines().size - 1
}

// An export whose dates are day first or month first, and may or may not show which.
fn draw_with_slashes(edit dice: random.Rng, bank: Int) -> Text {
  (last_day, is_day_first) = ([12, 12, 28][dice.below(3)], dice.chance(0.6))
  rows = List.filled_by(dice.between(1, 4), _ => {
    (on, month) = (dice.between(1, last_day), dice.between(1, 12))
    date = if is_day_first { "{on}/{month}/2026" } else { "{month}/{on}/2026" }
    "{date},Shop,{dice.between(1, 99_999)}\n"
  })

  "Date,Description,Amount,Note {bank}\n{rows.join("")}"
}

// Adds an export under the pasted text, under a file's rows or as a new file, as the dialog does.
fn add_anywhere(edit pasted: Pasted, text: Str, edit dice: random.Rng) {
  known = if pasted == Pasted {} { List<Export>() } else { pasted.exports() }
  at = dice.between(-1, pasted.files.size)
  if at < 0 {
    pasted.text += text
  } else if at < pasted.files.size {
    pasted.files[at].text += text
  } else {
    pasted.files.push(OpenedFile { name: "bank.csv", text })
  }

  pasted.keep_settings(pasted.exports_after(known))
}

test "an export changes no figure the second time, wherever it's put and however it's dated" (
  seed: u32,
) {
  var dice = random.new(seed)
  texts = List.filled_by(dice.between(1, 4), _ => draw_with_slashes(edit dice, dice.below(3)))
  var pasted = Pasted {}
  for text in texts { add_anywhere(edit pasted, text, edit dice) }

  once = figures(pasted.read())
  for _ in 0..3 {
    add_anywhere(edit pasted, texts[dice.below(texts.size)], edit dice)
    expect figures(pasted.read()) == once
  }
}

test "a repeat has no say in the sign, the middle date or the currency" {
  (kept, repeated) = each(
    (
      "2026-01-05,Shop,40\n2026-01-06,Shop,9\n2026-01-07,Shop,9",
      "2026-02-05,Shop,-40\n2026-02-06,Shop,-9",
    ),
    (
      "2026-01-05,Shop,4\n2026-01-06,Shop,9\n2026-01-07,Shop,9",
      "2062-01-05,Shop,4\n2062-01-06,Shop,x",
    ),
    (
      "2026-01-05,Shop,€4\n2026-01-06,Shop,€9\n2026-01-07,Shop,€9",
      "2026-01-08,Inn,£4\n2026-01-09,Inn,£4",
    ),
  )
  text = "{card_header}\n{kept}\n{card_header}\n{repeated}"
  once = Pasted { text }.read()
  twice =
    Pasted { text, files: [OpenedFile { name: "a", text: "{card_header}\n{repeated}" }] }.read()
  expect twice.transactions() == once.transactions() and twice.currency == once.currency
}

test "of a row's two copies, the one with a category is kept, whichever comes first" {
  (bare, filed) =
    ("{card_header}\n2026-01-05,Shop,4\n", "{card_header},Category\n2026-01-05,Shop,4,Toys\n")
  statement = named(each(bare + filed, filed + bare), ["Visa", "Visa"]).read()
  expect statement.transactions().map(it => it.category) == ["Toys"] and statement.repeats.size == 1
}

test "a row that can't be read is listed as that, in each export that has it" {
  statement = Pasted { text: "{card()}2026-04-01,Vet,four\n".repeat(2) }.read()
  expect statement.skipped.count(it => it.problem == :amount) == 2 and statement.repeats.size == 8
}
