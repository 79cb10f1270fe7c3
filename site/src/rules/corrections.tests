import ./helpers { paid, small_household }
import ./ledger { classify }

test "only the merchant that was moved gets a new category" {
  var corrections: Corrections = Map()
  corrections["Gym"] = Correction { category: "Health" }
  corrections["Deli"] = Correction { treatment: :habit }
  others: List<Transaction> = [paid("2026-01-06", "Deli", 9_00), paid("2026-01-07", "Vet", 80_00)]
  expect recategorized(others + [paid("2026-01-05", "Gym", 40_00)], corrections)
    == others + [paid("2026-01-05", "Gym", 40_00, category: "Health")]
}

test "a merchant counts as what it was called, along with its refunds, and no other changes" {
  merchant = each("Landlord", "Deli", "Outfitter")
  (treatment, pattern) =
    each((Treatment.habit, Pattern.habit), (Treatment.one_time, Pattern.one_time))
  var corrections: Corrections = Map()
  corrections[merchant] = Correction { treatment }

  before = classify(small_household())
  for at, entry in classify(small_household(), corrections: corrections) {
    expected = if entry.source.merchant == merchant { pattern } else { before[at].source.pattern }
    expect entry.source.pattern == expected
  }
}
