// All that's known about a household's spending, from which each part of the page is worked out.
import ./corrections { Corrections, recategorized }
import ./ledger { Entry, classify }
import ./period { Period }
import ./split { Split }
import ./stream { Stream, monthly_average }
import ./transaction { Transaction }

pub data Books { period: Period, streams: List<Stream> }

// Returns none if there are no transactions.
pub fn Books.of(transactions: [Transaction], corrections: Corrections = Map()) -> Books? {
  claim (result is none) == transactions.is_empty()
  claim if result is some(books) { books.total() == transactions.sum(it => it.cents) }

  period = try Period.around(transactions.map(it => it.date))
  entries = classify(recategorized(transactions, corrections), corrections: corrections)
  Books { period, streams: streams_of(entries, period) }
}

fn streams_of(entries: [Entry], period: Period) -> List<Stream> {
  claim result.sum(it => it.entries.sum(Entry.cents)) == entries.sum(Entry.cents)

  groups = entries.group_by(it => it.source)
  proof sum_by_groups(entries, it => it.source, groups, Entry.cents)
  groups.map((source, group) => Stream.of(source, group, period))
}

pub spec fn Books.total(self) -> Int { @streams.sum(it => it.entries.sum(Entry.cents)) }

pub fn Books.entries(self) -> List<Entry> {
  claim result.sum(Entry.cents) == @total()

  var entries = List<Entry>()
  for stream in @streams { entries.extend(stream.entries) }

  entries
}

pub fn ordinary_month(streams: [Stream]) -> Split {
  claim result.total() == streams.sum(it => it.ordinary())

  var split = Split {}
  for stream in streams { split.add(stream.source.kind(), stream.ordinary()) }

  split
}

pub fn Books.ordinary(self) -> Split { ordinary_month(@streams) }

pub fn Books.at_latest_prices(self) -> Int { @streams.sum(it => it.at_latest_price()) }

// What one-time purchases have added to each month of the last year, on average.
pub fn Books.one_time_average(self) -> Int {
  monthly_average(
    @entries().filter(it => it.source.kind() == :one_time),
    @period.first.year_month(),
    @period,
  )
}

// What to put by each month, to have the yearly bills covered at their latest prices.
pub fn Books.to_set_aside(self) -> Int {
  @streams.sum(it => if it.source.kind() == :yearly { it.at_latest_price() } else { 0 })
}
