import ../rules/helpers as fixtures { Outline }
import ./helpers { books_in, each_month }
import ./pasted { Pasted }

const billing = Outline { details: [:merchant, :category, :rhythm, :ordinary] }

test "check numbers aren't money and notes aren't categories, whatever the merchant is called" {
  rows = each(
    "Check No,Amount\n2026-01-01,Landlord,101,1000.00\n2026-02-01,Landlord,102,1000.00\n"
      + "2026-03-01,Landlord,103,1000.00",
    "Amount,Notes\n2026-01-01,Landlord,1000.00,January\n2026-02-01,Landlord,1000.00,February\n"
      + "2026-03-01,Landlord,1000.00,March",
  )
  text = "Date,{each("Vendor", "Counter Party", "Who")},{rows}"
  expect billing.of(books_in(Pasted { text })) == ["Landlord Housing monthly adds 100000"]
  expect Pasted { text }.read().left_out_count() == 0
}

test "a type isn't the merchant when the amount is called a value" {
  text = "Date,Type,Description,Value,Balance\n"
    + each_month(1, "D/D,Landlord,-1000.00,5000.00")
    + each_month(3, "D/D,Gym,-60.00,4940.00")
  expect billing.of(books_in(Pasted { text }))
    == ["Landlord Housing monthly adds 100000", "Gym Health monthly adds 6000"]
}

test "a header that names two of the three is followed, and its rows show the other" {
  text = each(
    "Day,Payee,Check No,Amount\n2026-01-05,Deli,101,40",
    "Date,Type,Payee,Chq,Balance,Sum\n2026-01-05,Card,Deli,101,900.00,40.00",
    "Date,Status,Account Name,Who,Total\n2026-01-05,Cleared,Checking,Deli,40",
    "Date,Memo,Who,Amount\n2026-01-05,,Deli,40",
    "Date,Branch,Memo,Amount\n2026-01-05,Leeds,Deli,40",
    "Date,Amount,Notes\n2026-01-05,40,Deli",
  )
  statement = Pasted { text }.read()
  expect statement.transactions().map(it => (it.merchant, it.category, it.cents))
    == [("Deli", "Other", 40_00)]
  expect statement.left_out_count() == 0
}

test "a title or a note that names two columns isn't a header" {
  line = each("Posted transactions,,Total amount", "Account name,Checking,Statement date")
  rows = "2026-01-05,Deli,4\n"
  expect Pasted { text: "{line}\nDate,Who,Amount\n{rows}{line}\n{rows}" }.exports()
      .map(it => (it.run.header, it.run.rows.size))
    == [("Date,Who,Amount", 4)]
}

test "an amount that a comma has cut in two isn't read as an amount and a note" {
  text = "Date,Vendor,Amount,Notes\n2026-01-01,Landlord,1,200.00\n2026-01-02,Deli,4,101"
  statement = Pasted { text }.read()
  expect statement.skipped.map(it => it.problem) == [:split_amount]
  expect statement.transactions().map(it => it.cents) == [4_00]
}
