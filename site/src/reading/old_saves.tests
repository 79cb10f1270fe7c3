import ./exports { Sign }
import ./helpers { card, checking, named }

test "settings that an earlier page saved stay with their rows, though it missed a header" {
  var pasted = named("{card()}Date,Vendor,Amount\n2026-04-01,Vet,9\n{checking()}", ["Visa", "Bank"])
  pasted.settings[0].spending_sign = :positive
  expect pasted.exports().map(it => (it.settings.account, it.settings.spending_sign))
    == [("Visa", some(Sign.positive)), ("Visa", some(Sign.positive)), ("Bank", none)]
}
