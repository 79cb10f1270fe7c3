// Shows that what holds of the ledger's entries still does once they're grouped into streams.
part of books

proof fn keeps_its_payments(stream: Stream, entries: [Entry]) {
  require has_its_own(stream, entries)
  claim stream.entries.all(it => it.source == stream.source)
  claim payments_to(stream.source, stream.entries) == payments_to(stream.source, entries)
}

proof fn is_kept_once(entry: Entry, streams: [Stream], entries: [Entry]) {
  require streams.all_distinct(it => it.source)
  require every stream in streams { has_its_own(stream, entries) }
  claim entries_in(streams).count_of(entry)
    == if any stream in streams { stream.source == entry.source } {
      entries.count_of(entry)
    } else {
      0
    }

  if streams.last() is some(last) { is_kept_once(entry, streams[..streams.size - 1], entries) }
}

proof fn keeps_refunds_with_purchases(
  stream: Stream,
  entries: [Entry],
  transactions: [Transaction],
) {
  require has_its_own(stream, entries)
  require every entry in entries { is_in_its_place(entry, entries, transactions) }
  claim every entry in stream.entries { is_in_its_place(entry, stream.entries, transactions) }

  prove every entry in stream.entries { entries.has(entry) and entry.source == stream.source }
}

proof fn refunds_fit_in_any_order(
  reordered: [Entry],
  entries: [Entry],
  transactions: [Transaction],
) {
  require is_permutation(reordered, entries) and refunds_fit(entries, transactions)
  claim refunds_fit(reordered, transactions)
}

proof fn bills_keep_some_in_any_order(
  reordered: [Entry],
  entries: [Entry],
  transactions: [Transaction],
) {
  require is_permutation(reordered, entries) and bills_keep_some_of_each(entries, transactions)
  claim bills_keep_some_of_each(reordered, transactions)
}

proof fn has_the_same_payers(reordered: [Entry], entries: [Entry]) {
  require is_permutation(reordered, entries)
  claim every entry in entries { reordered.map(it => it.transaction).has(entry.transaction) }
  claim every entry in reordered { entries.map(it => it.transaction).has(entry.transaction) }
}

proof fn streams_add_up_in(month: time.YearMonth, streams: [Stream]) {
  claim streams.sum(it => paid_in(month, it.entries)) == paid_in(month, entries_in(streams))

  if not streams.is_empty() { streams_add_up_in(month, streams[..streams.size - 1]) }
}

proof fn entries_add_up_in(month: time.YearMonth, entries: [Entry], transactions: [Transaction]) {
  require entries.size == transactions.size
  require every at, entry in entries {
    entry.transaction.date == transactions[at].date
      and entry.transaction.cents == transactions[at].cents
  }

  claim paid_in(month, entries)
    == transactions.sum(it => if it.date.year_month() == month { it.cents } else { 0 })

  if not entries.is_empty() {
    last = entries.size - 1
    entries_add_up_in(month, entries[..last], transactions[..last])
  }
}
