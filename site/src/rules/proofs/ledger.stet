// Shows that counting over the entries agrees with the sources and matches that they came from.
part of ledger

proof fn purchases_keep_their_sources(
  source: Source,
  sources: [Source],
  transactions: [Transaction],
  entries: [Entry],
) {
  require entries.size == sources.size <= transactions.size
  require every at, entry in entries {
    entry.transaction == transactions[at]
      and (entry.transaction.cents <= 0 or entry.source == sources[at])
  }

  claim payments_to(source, entries) == purchases_given(source, sources, transactions)

  if not entries.is_empty() {
    last = entries.size - 1
    purchases_keep_their_sources(source, sources[..last], transactions, entries[..last])
  }
}

proof fn refunds_keep_their_matches(
  purchase: Int,
  matches: Map<Int, Match>,
  transactions: [Transaction],
  entries: [Entry],
) {
  require entries.size == transactions.size
  require every at, entry in entries {
    entry.transaction == transactions[at] and entry.refund_of == matches.get(at)?.purchase
  }

  claim refunded(purchase, entries) == paid_back(purchase, matches, transactions)

  if not entries.is_empty() {
    last = entries.size - 1
    refunds_keep_their_matches(purchase, matches, transactions[..last], entries[..last])
  }
}

proof fn own_bills_take_no_payments(
  source: Source,
  after: [Source],
  before: [Source],
  transactions: [Transaction],
) {
  require after.size == before.size <= transactions.size
  require every at, earlier in before {
    earlier.only_payment is none
      and (after[at] == earlier
        or (after[at].only_payment == at
          and transactions[at].cents > 0
          and earlier.pattern is not :bill(_, _)))
  }

  claim if source.only_payment is some(at) {
    purchases_given(source, after, transactions) == Int(at < after.size and after[at] == source)
  }

  claim if source.only_payment is none and source.pattern is :bill(_, _) {
    purchases_given(source, after, transactions) == purchases_given(source, before, transactions)
  }

  if not after.is_empty() {
    last = after.size - 1
    own_bills_take_no_payments(source, after[..last], before[..last], transactions)
  }
}
