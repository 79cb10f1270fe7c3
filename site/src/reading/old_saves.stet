// Opens what earlier pages saved, which doesn't have settings for each of its exports.
import ./exports { Export, ExportSettings, following, with_settings }
import ./pasted { Pasted }

// An earlier page knew a header only if it had a word from each of these.
const earlier_headings: List<Text> = [
  "date,posted",
  "merchant,payee,description,name,details,narrative,memo",
  "amount,cost,price,debit,withdrawal,paid out,money out,outflow",
]

// Gives settings to the exports that are found in it today. If the saved ones don't fit, or there
// are none, they start as new exports do, but with the sign that was saved for them all.
pub fn from_old_save(take exports: List<Export>, saved: Pasted) -> List<Export> {
  if across_missed_headers(saved.settings, exports) is some(settings) {
    return with_settings(exports, settings)
  }

  for edit export in exports { export.settings.spending_sign = saved.spending_sign }

  following(exports, [])
}

// A header that the earlier page didn't know was one more row of the export above it, so both
// halves get that one's settings. Returns none if that doesn't account for how many were saved.
fn across_missed_headers(saved: [ExportSettings], exports: [Export]) -> List<ExportSettings>? {
  var found = List<ExportSettings>(), used = 0
  for at, export in exports {
    if at > 0 and exports[at - 1].file == export.file and not was_known(export.run.header) {
      found.push(ExportSettings { ..found[at - 1], chosen: [] })
    } else {
      found.push(try saved.get(used))
      used += 1
    }
  }

  if used == saved.size { found } else { none }
}

fn was_known(header: Str) -> Bool {
  headings = header.lower_ascii()
  earlier_headings.all(names => names.split(',').list().any(it => headings.contains(it)))
}
