// All that's known about a household's spending, from which each part of the page is worked out.
import time
import ./corrections { Corrections, as_filed, recategorized }
import ./endings { Endings, ends_with_last_payer, period_for }
import ./kinds { Kind }
import ./ledger {
  Entry, Source, classify, follows_its_choice, has_its_category, is_established, payments_to,
  refunded, refunds_fit,
}
import ./period { Period }
import ./refunds { could_refund }
import ./split { Split }
import ./stream { Stream, monthly_average }
import ./transaction { Transaction }

part proofs/books

pub data Books { period: Period, streams: List<Stream> }

// Returns none if there are no transactions.
pub fn Books.of(
  transactions: [Transaction],
  corrections: Corrections = Map(),
  endings: Endings = Map(),
) -> Books? {
  spec filed = transactions.map(it => as_filed(it, corrections))
  claim (result is none) == transactions.is_empty()
  claim if result is some(books) { books.total() == transactions.sum(it => it.cents) }

  // Each transaction is in the books exactly once, in the one stream that its source has.
  claim if result is some(books) {
    is_permutation(entries_in(books.streams).map(it => it.transaction), filed)
  }

  claim if result is some(books) { are_kept_by_source(books.streams) }

  // Every bill has enough payments of its own, so two purchases never make a monthly one. Only a
  // purchase that's been set to a yearly bill is one by itself.
  claim if result is some(books) {
    every stream in books.streams {
      is_established(stream.source, stream.entries)
        and (stream.source.kind() != :monthly or payments_to(stream.source, stream.entries) >= 3)
    }
  }

  // A purchase is what it's been set to, and no other is a bill by itself.
  claim if result is some(books) {
    every entry in entries_in(books.streams) {
      follows_its_choice(entry, entries_in(books.streams))
    }
  }

  // Whatever has been set, a month cost just what was paid in it.
  claim if result is some(books) {
    every month: time.YearMonth {
      books.streams.sum(it => paid_in(month, it.entries))
        == transactions.sum(it => if it.date.year_month() == month { it.cents } else { 0 })
    }
  }

  // No bill rests on a purchase that was refunded in full.
  claim if result is some(books) { bills_keep_some_of_each(entries_in(books.streams), filed) }

  // The ordinary month has just what's running, and a year of equal months counts as itself.
  claim if result is some(books) {
    every stream in books.streams {
      stream.counts_a_level_year() and stream.counts_while_it_runs(stream.period)
    }
  }

  claim if result is some(books) { books.streams.all(it => it.counts_a_twelfth()) }

  // Each is judged up to the statement's last day, unless the account that last paid it ends early.
  claim if result is some(books) {
    every stream in books.streams { has_its_period(stream, books.period, endings) }
  }

  claim if result is some(books) { are_rightly_replaced(books.streams) }

  // A refund is matched if it can be, and then it reduces its purchase's category.
  claim if result is some(books) {
    every stream in books.streams {
      every entry in stream.entries { is_in_its_place(entry, stream.entries, filed) }
    }
  }

  claim if result is some(books) { refunds_fit(entries_in(books.streams), filed) }

  // No transaction falls outside the months that are shown.
  claim if result is some(books) {
    every transaction in transactions {
      books.period.first <= transaction.date <= books.period.last
    }
  }

  period = try Period.around(transactions.map(it => it.date))
  entries =
    classify(recategorized(transactions, corrections), corrections: corrections, endings: endings)
  streams = streams_of(entries, period, endings)
  prove entries.map(it => it.transaction) == filed
  prove every stream in streams {
    every entry in stream.entries { is_in_its_place(entry, stream.entries, filed) }
  } by {
    keeps_refunds_with_purchases(stream, entries, filed)
  }

  proof refunds_fit_in_any_order(entries_in(streams), entries, filed)
  proof bills_keep_some_in_any_order(entries_in(streams), entries, filed)
  prove every month: time.YearMonth {
    streams.sum(it => paid_in(month, it.entries))
      == transactions.sum(it => if it.date.year_month() == month { it.cents } else { 0 })
  } by {
    streams_add_up_in(month, streams)
    entries_add_up_in(month, entries, transactions)
  }

  Books { period, streams }
}

fn streams_of(entries: [Entry], period: Period, endings: Endings) -> List<Stream> {
  claim result.sum(it => it.entries.sum(Entry.cents)) == entries.sum(Entry.cents)
  claim is_permutation(entries_in(result), entries)
  claim are_kept_by_source(result)
  claim every stream in result { stream.counts_while_it_runs(stream.period) }
  claim every stream in result { has_its_period(stream, period, endings) }
  claim are_rightly_replaced(result)
  claim result.all(it => it.counts_a_twelfth())
  claim every stream in result { has_its_own(stream, entries) }
  claim every stream in result {
    stream.counts_a_level_year() and not stream.entries.is_empty()
  }

  claim every stream in result {
    payments_to(stream.source, stream.entries) == payments_to(stream.source, entries)
  }

  groups = entries.group_by(it => it.source)
  proof sum_by_groups(entries, it => it.source, groups, Entry.cents)
  habits = category_habit_periods(entries, period, endings)
  each_alone = groups.map((source, group) => judged_alone(source, group, habits, period, endings))
  streams = each_alone.map(it => it.among(each_alone))
  prove streams.all_distinct(it => it.source)
  prove every stream in streams { has_its_own(stream, entries) }
  prove every stream in streams {
    stream.entries.all(it => it.source == stream.source)
      and payments_to(stream.source, stream.entries) == payments_to(stream.source, entries)
  } by {
    keeps_its_payments(stream, entries)
  }

  prove every entry in entries {
    any stream in streams { stream.source == entry.source }
  }

  prove every entry in entries_in(streams) + entries {
    entries_in(streams).count_of(entry) == entries.count_of(entry)
  } by {
    is_kept_once(entry, streams, entries)
  }

  streams
}

// A category's habit has a stream for each merchant, but it's judged as one.
fn category_habit_periods(entries: [Entry], period: Period, endings: Endings) -> Map<Text, Period> {
  claim every _, own in result {
    own.first == period.first and (own == period or not endings.is_empty())
  }

  habits = entries.filter(it => it.source.pattern == :category_habit)
  var periods = Map<Text, Period>()
  for category, own in habits.group_by(it => it.source.category) {
    periods[category] = period_for(own.map(it => it.transaction), period, endings)
  }

  periods
}

fn judged_alone(
  source: Source,
  entries: [Entry],
  habits: Map<Text, Period>,
  statement: Period,
  endings: Endings,
) -> Stream {
  proved require every _, own in habits {
    own.first == statement.first and (own == statement or not endings.is_empty())
  }

  claim result.source == source and is_permutation(result.entries, entries)
  claim result.entries.sum(Entry.cents) == entries.sum(Entry.cents)
  claim result.counts_a_level_year() and has_its_period(result, statement, endings)
  claim result.counts_while_it_runs(result.period) and not result.was_replaced
  claim result.counts_a_twelfth()

  paid = entries.map(it => it.transaction)
  period = match source.pattern {
    :one_time => statement
    :category_habit => habits[source.category]
    else => period_for(paid, statement, endings)
  }

  stream = Stream.of(source, entries, period)
  proof has_the_same_payers(stream.entries, entries)
  stream
}

pub spec fn entries_in(streams: [Stream]) -> [Entry] { streams.flat_map(it => it.entries) }

spec fn paid_in(month: time.YearMonth, entries: [Entry]) -> Int {
  entries.sum(it => if it.transaction.date.year_month() == month {
    it.transaction.cents
  } else {
    0
  })
}

pub spec fn are_kept_by_source(streams: [Stream]) -> Bool {
  streams.all_distinct(it => it.source) and every stream in streams {
    every entry in stream.entries { entry.source == stream.source }
  }
}

// Which account a category's habit goes by is left to the tests.
pub spec fn has_its_period(stream: Stream, statement: Period, endings: Endings) -> Bool {
  if endings.is_empty() or stream.source.pattern == :one_time { return stream.period == statement }
  stream.period.first == statement.first
    and (stream.source.pattern == :category_habit
      or ends_with_last_payer(
        stream.period,
        stream.entries.map(it => it.transaction),
        statement,
        endings,
      ))
}

// A bill that's been replaced has another to take its place.
pub spec fn are_rightly_replaced(streams: [Stream]) -> Bool {
  every stream in streams {
    if stream.was_replaced {
      any other in streams { other.could_replace(stream) }
    }
  }
}

// A matched refund is in the same stream as its purchase, and so reduces that one's category and
// kind. Anything else counts toward its own category, or its bill's.
pub spec fn is_in_its_place(entry: Entry, others: [Entry], transactions: [Transaction]) -> Bool {
  original = entry.refund_of
    else return has_its_category(entry, others)
      and entry.source.merchant == entry.transaction.merchant
      and entry.bought_on == entry.transaction.date

  purchase = transactions.get(original) else return false
  could_refund(entry.transaction, purchase)
    and entry.source.merchant == purchase.merchant
    and entry.bought_on == purchase.date
    and any other in others {
      other.transaction == purchase and other.source == entry.source and other.refund_of is none
    }
}

// A refund is in its purchase's stream, so this is true of a bill just if none of its payments got
// all its money back.
pub spec fn bills_keep_some_of_each(entries: [Entry], transactions: [Transaction]) -> Bool {
  every entry in entries {
    if entry.source.pattern is :bill(_, _) and entry.refund_of is some(original) {
      original < transactions.size and refunded(original, entries) < transactions[original].cents
    }
  }
}

pub spec fn Books.total(self) -> Int { @streams.sum(it => it.entries.sum(Entry.cents)) }

pub fn Books.entries(self) -> List<Entry> {
  claim result.sum(Entry.cents) == @total()
  claim result == entries_in(@streams)

  var entries = List<Entry>()
  for stream in @streams { entries.extend(stream.entries) }

  entries
}

pub fn ordinary_month(streams: [Stream]) -> Split {
  claim result.total() == streams.sum(it => it.ordinary())
  claim every kind: Kind {
    result.part(kind) == streams.sum(it => if it.source.kind() == kind { it.ordinary() } else { 0 })
  }

  var split = Split {}
  for stream in streams { split.add(stream.source.kind(), stream.ordinary()) }

  split
}

pub fn Books.ordinary(self) -> Split { ordinary_month(@streams) }

pub fn Books.at_latest_prices(self) -> Int { @streams.sum(it => it.at_latest_price()) }

// What one-time purchases have added to each month of the last year, on average. A card's payments
// aren't on top of the ordinary month, which has what they pay for.
pub fn Books.one_time_average(self) -> Int {
  monthly_average(
    @entries().filter(it => it.source.pattern == :one_time),
    @period.first.year_month(),
    @period,
  )
}

// What to put by each month, to have the yearly bills covered at their latest prices.
pub fn Books.to_set_aside(self) -> Int {
  @streams.sum(it => if it.source.kind() == :yearly { it.at_latest_price() } else { 0 })
}

spec fn has_its_own(stream: Stream, entries: [Entry]) -> Bool {
  is_permutation(stream.entries, entries.filter(it => it.source == stream.source))
}
