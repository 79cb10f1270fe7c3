import ./helpers { bank_and_visa, card, card_header, card_rows, checking, named }

fn names(exports: [Export]) -> List<Text> { exports.map(it => it.settings.account) }

fn file(text: Str) -> OpenedFile { OpenedFile { name: "bank.csv", text } }

fn dates(pasted: Pasted) -> List<Text> { pasted.read().transactions().map(it => "{it.date}") }

test "exports with the same header, or none, start with the same name" {
  pasted = Pasted {
    text: checking() + card(),
    files: [file(card_rows()), file(card() + checking()), file(card_rows().replace(",", ";"))],
  }

  expect names(pasted.exports())
    == ["Account 1", "Account 2", "Account 3", "Account 2", "Account 1", "Account 3"]
}

test "a title above the first header isn't an export, but rows there are" {
  expect Pasted { text: "Visa 1234\nBalance,,90.00\n{card()}" }.exports().size == 1
  expect Pasted { text: card_rows() + card() }.exports().size == 2
}

test "names that differ only in their capitals are one account" {
  statement = named(checking() + card() + card(), ["Bank", "Visa", " BANK"]).read()
  expect statement.accounts.map(it => it.name) == ["Bank", "Visa"]
}

test "the sign is worked out by account and header, unless it's chosen for the export" {
  var pasted = named(bank_and_visa(), each(["Bank", "Visa"], ["Bank", "Bank"]))
  if pasted.settings[1].account == "Bank" {
    expect pasted.read().skipped.map(it => it.description) == List.filled(3, Text("Landlord"))
    pasted.settings[0].spending_sign = :negative
  }

  expect pasted.read().transactions().sum(it => it.cents) == 4_685_00
  expect pasted.read().skipped.map(it => it.description) == ["Acme Payroll"]
}

test "each file has its own order of day and month" {
  files = [file("13/01/2026,Deli,4\n01/02/2026,Deli,4"), file("01/02/2026,Gym,4\n01/13/2026,Gym,4")]
  expect dates(Pasted { files }) == ["2026-01-13", "2026-02-01", "2026-01-02", "2026-01-13"]
}

test "dates that read either way go by their account's, or by those in the same text" {
  (sure, unsure) = ("13/01/2026,Deli,4\n", "01/02/2026,Gym,4\n")
  expect dates(Pasted { files: [file(sure), file(unsure)] })[1] == "2026-02-01"
  expect dates(Pasted { text: "{sure}{card_header}\n{unsure}" })[1] == "2026-02-01"
  expect dates(Pasted { files: [file(sure), file("{card_header}\n{unsure}")] })[1] == "2026-01-02"
  expect dates(Pasted { text: unsure }) == ["2026-01-02"]
}

test "an account's dates are read one way, in exports that overlap or that an earlier page saved" {
  (sure, unsure) = ("13/01/2026,Deli,4\n", "{card_header}\n01/02/2026,Gym,4\n")
  var pasted = named(sure + unsure, ["Bank", "Visa", "Visa"])
  pasted.files = [file(unsure + each("", "01/03/2026,Gym,4"))]
  expect dates(pasted).first_items(2) == ["2026-01-13", "2026-02-01"]
  expect pasted.read().repeats.size == 1 and not dates(pasted).has("2026-01-03")
}

test "a copy has a say in the order of dates once its original has gone" {
  (sure, unsure) = ("13/01/2026,Deli,4\n", "{card_header}\n01/02/2026,Gym,4\n")
  var pasted = Pasted { files: [file(unsure)] }
  for (next, read) in [
    (Pasted { ..pasted, text: sure + unsure }, "2026-01-02"),
    (Pasted { text: sure + unsure }, "2026-02-01"),
  ] {
    exports = next.exports_after(pasted.exports())
    pasted = copy next
    pasted.keep_settings(exports)
    expect dates(pasted).filter(it => it != "2026-01-13") == [read]
  }
}

test "names follow their exports when one is added, moved or edited" {
  known = named(bank_and_visa(), ["Bank", "Visa"]).exports()
  (bank, visa) = (known[1].run.cut_from(bank_and_visa()), known[0].run.cut_from(bank_and_visa()))
  (text, expected): (Text, List<Text>) = each(
    (checking() + bank_and_visa(), ["Account 1", "Bank", "Visa"]),
    ("{visa}{bank}", ["Visa", "Bank"]),
    (visa.replace("Deli", "Cafe"), ["Visa"]),
    (bank_and_visa().replace("Date,", "Posted,"), ["Bank", "Visa"]),
    ("{card_header}\n2026-04-01,Vet,9\n{bank_and_visa()}", ["Bank", "Bank", "Visa"]),
    (bank_and_visa() + card(), ["Bank", "Visa", "Visa"]),
  )
  expect names(Pasted { text }.exports_after(known)) == expected
}

test "a new export takes another's sign only if they share a row" {
  known = Pasted { text: card(), spending_sign: :negative }.exports()
  files = [file(card()), file("{card_header}\n2026-04-01,Vet,9")]
  expect Pasted { text: card(), files }.exports_after(known).map(it => it.settings.spending_sign)
    == [some(Sign.negative), some(Sign.negative), none]
}

test "removing an export leaves the others' rows as they were" {
  parts = ["Title\n{checking()}", "{card_header}\n2026-04-01,\"Vet\nClinic\",9\n\n", card()]
  ending = each("\n", "\r\n", "\r")
  text = parts.join("").replace("\n", ending).replace("Vet\rClinic", "Vet")
  var pasted = if each(true, false) { Pasted { text } } else { Pasted { files: [file(text)] } }
  var exports = pasted.exports()
  pasted.remove(exports.remove(each(0..3)))
  expect pasted.exports().map(it => it.run.rows.map(row => row.date))
    == exports.map(it => it.run.rows.map(row => row.date))

  for _ in 0..2 { pasted.remove(pasted.exports()[0]) }
  expect pasted.text.is_blank() and pasted.files.is_empty()
}
