// Sums up each export, for the preview.
import time
import ./lines { Line }
import ./statement { Statement }

// What one export has: the first and last dates of its rows, the transactions that it adds, and
// its repeats.
pub data Tally {
  dates: (time.Date, time.Date)? = none,
  count: Int = 0,
  cents: Int = 0,
  repeats: Int = 0,
}

// `statement` is what was read from the `lines`.
pub fn tallies_of(statement: Statement, lines: [Line], export_count: Size) -> List<Tally> {
  var tallies = List.filled(export_count, Tally {})
  for counted in statement.counted {
    tallies[counted.export].count += 1
    tallies[counted.export].cents += counted.transaction.cents
  }

  // A date that's taken for a mistake isn't one of its export's.
  mistyped = Set.of(
    statement.skipped
      .filter(it => it.problem is :far_date | :late_date)
      .map(it => (it.export, it.line))
  )
  for line in lines {
    edit tally = tallies[line.export]
    if line.as_repeat() is not none { tally.repeats += 1 }
    date = line.date else continue
    if mistyped.has((line.export, line.row.line)) { continue }
    (first, last) = tally.dates else (date, date)
    tally.dates = (min(first, date), max(last, date))
  }

  tallies
}
