import time
import ./kinds { Kind }
import ./ledger { Entry }

// A day on which something was bought or refunded. Its largest entry comes first.
pub data Day { key date: time.Date, entries: List<Entry> }

pub fn Day.total(self) -> Int { @entries.sum(Entry.cents) }

pub fn Day.main_kind(self) -> Kind { @entries[0].source.kind() }

pub fn days_by_month(entries: [Entry]) -> Map<time.YearMonth, List<Day>> {
  entries
    .sorted_by(it => (it.date(), -it.cents().abs()))
    .group_by(Entry.date)
    .map((date, same_day) => Day { date, entries: same_day })
    .group_by(it => it.date.year_month())
}
