import ./helpers { books_in, each_month }
import ./pasted { Pasted }

// Each stream's merchant, category and kind, and what it adds to an ordinary month.
fn streams_in(text: Str) -> List<Text> {
  books_in(Pasted { text }).streams.map(it => {
    "{it.source.merchant}, {it.source.category}, {it.source.kind().name}: {it.ordinary()}"
  })
}

test "check numbers aren't money and notes aren't categories, whatever the merchant is called" {
  rows = each(
    "Check No,Amount\n2026-01-01,Landlord,101,1000.00\n2026-02-01,Landlord,102,1000.00\n"
      + "2026-03-01,Landlord,103,1000.00",
    "Amount,Notes\n2026-01-01,Landlord,1000.00,January\n2026-02-01,Landlord,1000.00,February\n"
      + "2026-03-01,Landlord,1000.00,March",
  )
  text = "Date,{each("Vendor", "Counter Party", "Who")},{rows}"
  expect streams_in(text) == ["Landlord, Housing, monthly: 100000"]
  expect Pasted { text }.read().left_out_count() == 0
}

test "a type isn't the merchant when the amount is called a value" {
  text = "Date,Type,Description,Value,Balance\n"
    + each_month(1, "D/D,Landlord,-1000.00,5000.00")
    + each_month(3, "D/D,Gym,-60.00,4940.00")
  expect streams_in(text) == ["Landlord, Housing, monthly: 100000", "Gym, Health, monthly: 6000"]
}
