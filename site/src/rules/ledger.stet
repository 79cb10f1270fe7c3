// The ledger gives every transaction its one place. The searches for bills and habits only propose,
// so the claims here hold however those are tuned.
import time
import ./corrections { Corrections }
import ./endings { Endings }
import ./kinds { Kind, Pattern, payments_to_establish }
import ./patterns { Proposal, propose_patterns }
import ./refunds { Match, Refunds, could_refund, match_refunds, paid_back }
import ./transaction { Choice, Transaction }

part proofs/ledger

// One bill, one habit, or the one-time purchases that a merchant has in a category. For a purchase
// that's been set to be a bill of its own, `only_payment` is its position.
pub data Source { merchant: Text, category: Text, pattern: Pattern, only_payment: Size? = none }

pub fn Source.kind(self) -> Kind { @pattern.kind() }

// A transaction counts toward its source's category, whichever one the bank gave it. `position` is
// its place among the transactions. For a matched refund, `refund_of` is the position of its
// purchase, and `bought_on` is that purchase's date.
pub data Entry {
  position: Size,
  transaction: Transaction,
  source: Source,
  refund_of: Size?,
  bought_on: time.Date,
}

pub fn Entry.cents(self) -> Int { @transaction.cents }

pub fn Entry.date(self) -> time.Date { @transaction.date }

pub fn Entry.month(self) -> time.YearMonth { @transaction.date.year_month() }

pub fn classify(
  transactions: [Transaction],
  corrections: Corrections = Map(),
  endings: Endings = Map(),
) -> List<Entry> {
  // Each transaction has exactly one entry, and so exactly one kind.
  claim result.size == transactions.size
  claim result.sum(Entry.cents) == transactions.sum(it => it.cents)
  claim every at, entry in result {
    entry.position == at and entry.transaction == transactions[at]
  }

  claim every entry in result { entry.source.merchant == entry.transaction.merchant }

  // A matched refund reduces the category, and the kind, of its purchase.
  claim every at, entry in result {
    match entry.refund_of {
      some(original) => original < result.size
        and could_refund(transactions[at], transactions[original])
        and entry.source == result[original].source
        and result[original].refund_of is none
        and entry.bought_on == transactions[original].date
      none => has_its_category(entry, result) and entry.bought_on == transactions[at].date
    }
  }

  claim refunds_fit(result, transactions)

  // No bill rests on a purchase that was refunded in full.
  claim every at, entry in result {
    if entry.source.pattern is :bill(_, _) and entry.transaction.cents > 0 {
      refunded(at, result) < entry.transaction.cents
    }
  }

  // A bill has enough payments of its own, whatever else was bought from its merchant.
  claim every entry in result { is_established(entry.source, result) }

  // A purchase is what it's been set to, and no other is a bill by itself.
  claim every entry in result { follows_its_choice(entry, result) }

  // Two purchases alone never establish a monthly bill.
  claim every entry in result {
    if entry.source.kind() == :monthly { payments_to(entry.source, result) >= 3 }
  }

  Refunds { matches, unrefunded } = match_refunds(transactions)
  proposals = propose_patterns(transactions, unrefunded, corrections, endings)
  found = established_sources(transactions, unrefunded, proposals)
  sources = with_own_bills(found, transactions, unrefunded)
  entries = List.filled_by(transactions.size, at => {
    refund_of = matches.get(at)?.purchase
    original = refund_of else at
    Entry {
      position: at,
      transaction: transactions[at],
      source: sources[original],
      refund_of,
      bought_on: transactions[original].date,
    }
  })

  prove every at in 0..transactions.size {
    refunded(at, entries) == paid_back(at, matches, transactions)
  } by {
    refunds_keep_their_matches(at, matches, transactions, entries)
  }

  prove every source in sources {
    if source.only_payment is not none {
      purchases_given(source, sources, transactions) == 1
    } else if source.pattern is :bill(_, _) {
      found.has(source)
        and purchases_given(source, sources, transactions)
          == purchases_given(source, found, transactions)
    } else {
      true
    }
  } by {
    own_bills_take_no_payments(source, sources, found, transactions)
  }

  prove every source in sources {
    payments_to(source, entries) == purchases_given(source, sources, transactions)
  } by {
    purchases_keep_their_sources(source, sources, transactions, entries)
  }

  entries
}

// Only a bill's payment counts toward another category than its own, and then toward one that
// another of that bill's payments was filed under.
pub spec fn has_its_category(entry: Entry, others: [Entry]) -> Bool {
  entry.source.category == entry.transaction.category
    or (entry.source.pattern is :bill(_, _)
      and entry.transaction.cents > 0
      and any other in others {
        other.source == entry.source
          and other.transaction.cents > 0
          and other.transaction.category == entry.source.category
      })
}

// A purchase that's set to one-time is one-time. One that's set to a yearly bill is in a bill
// that's rarer than monthly, unless it got all its money back, and only it can be a bill's only
// payment.
pub spec fn follows_its_choice(entry: Entry, entries: [Entry]) -> Bool {
  (purchase, source) = (entry.transaction, entry.source)
  if purchase.cents <= 0 { return true }
  if source.only_payment is some(position) {
    return position == entry.position
      and purchase.choice == :yearly
      and source.category == purchase.category
  }

  match purchase.choice {
    some(:one_time) => source.pattern == :one_time
    some(:yearly) => source.kind() == :yearly or refunded(entry.position, entries) >= purchase.cents
    none => true
  }
}

// No purchase gets back more than it cost, and a refund is left unmatched only if it's too large
// for what's left of each purchase that it could be for.
pub spec fn refunds_fit(entries: [Entry], transactions: [Transaction]) -> Bool {
  every at, purchase in transactions {
    refunded(at, entries) <= max(purchase.cents, 0) and every entry in entries {
      if entry.refund_of is none and could_refund(entry.transaction, purchase) {
        refunded(at, entries) - entry.transaction.cents > purchase.cents
      }
    }
  }
}

pub spec fn refunded(purchase: Int, entries: [Entry]) -> Int {
  entries.sum(it => if it.refund_of is some(original) and original == purchase {
    -it.transaction.cents
  } else {
    0
  })
}

pub spec fn payments_to(source: Source, entries: [Entry]) -> Int {
  entries.count(it => it.source == source and it.transaction.cents > 0)
}

pub spec fn is_established(source: Source, entries: [Entry]) -> Bool {
  if source.only_payment is not none {
    return source.pattern == :bill(:yearly, 0) and payments_to(source, entries) == 1
  }

  :bill(cadence, _) = source.pattern else return true
  payments_to(source, entries) >= payments_to_establish(cadence)
}

// `sources` has one for each of the first transactions.
spec fn purchases_given(source: Source, sources: [Source], transactions: [Transaction]) -> Int {
  range_list(0, sources.size).count(at => sources[at] == source and transactions[at].cents > 0)
}

// A proposed bill stands only if it has as many payments as its cadence calls for, and some were
// filed under its category. What was refunded in full isn't a payment, and nor is what's been set
// to something else.
fn established_sources(
  transactions: [Transaction],
  unrefunded: [Int],
  proposals: [Proposal],
) -> List<Source> {
  require proposals.size == transactions.size and unrefunded.size == transactions.size
  claim result.size == transactions.size
  claim every at, source in result { source.merchant == transactions[at].merchant }
  claim every at, source in result {
    source.category == transactions[at].category
      or (source.pattern is :bill(_, _) and was_filed_there(source, result, transactions))
  }

  claim every at, source in result { source.pattern is not :bill(_, _) or unrefunded[at] > 0 }
  claim every at, source in result {
    source.only_payment is none
      and (source.pattern == :one_time or allows(transactions[at].choice, source.pattern))
  }

  claim every source in result {
    if source.pattern is :bill(cadence, _) {
      purchases_given(source, result, transactions) >= payments_to_establish(cadence)
    }
  }

  proposed = List.filled_by(transactions.size, at => match proposals[at].pattern {
    _ if not allows(transactions[at].choice, proposals[at].pattern) =>
      own_source(transactions[at], :one_time)
    :bill(_, _) if unrefunded[at] > 0 => Source {
      ..own_source(transactions[at], proposals[at].pattern),
      category: proposals[at].category else transactions[at].category,
    }
    :bill(_, _) => own_source(transactions[at], :one_time)
    else => own_source(transactions[at], proposals[at].pattern)
  })

  var payments = Map<Source, Int>(), filed_there = Set<Source>()
  for at, source in proposed {
    invariant every counted, count in payments {
      count <= purchases_given(counted, proposed[..at], transactions)
    }

    invariant every filed in filed_there { was_filed_there(filed, proposed, transactions) }

    if not transactions[at].is_purchase() { continue }
    payments.get_or_insert(source, 0) += 1
    if source.category == transactions[at].category { _ = filed_there.add(source) }
  }

  List.filled_by(proposed.size, at => match proposed[at].pattern {
    :bill(cadence, _)
      if (payments.get(proposed[at]) else 0) < cadence.least_payments
        or not filed_there.has(proposed[at]) => own_source(transactions[at], :one_time)
    else => proposed[at]
  })
}

fn allows(choice: Choice?, pattern: Pattern) -> Bool {
  match choice {
    some(:one_time) => pattern == :one_time
    some(:yearly) => pattern.kind() is not :weekly | :monthly
    none => true
  }
}

// A purchase that's set to a yearly bill gets one of its own, if it isn't in any bill yet.
fn with_own_bills(
  sources: [Source],
  transactions: [Transaction],
  unrefunded: [Int],
) -> List<Source> {
  List.filled_by(sources.size, at => {
    is_its_own = transactions[at].choice == :yearly
      and transactions[at].is_purchase()
      and unrefunded[at] > 0
      and sources[at].pattern is not :bill(_, _)
    if is_its_own {
      Source { ..own_source(transactions[at], :bill(:yearly, 0)), only_payment: at }
    } else {
      sources[at]
    }
  })
}

fn own_source(transaction: Transaction, pattern: Pattern) -> Source {
  Source { merchant: transaction.merchant, category: transaction.category, pattern }
}

spec fn was_filed_there(source: Source, sources: [Source], transactions: [Transaction]) -> Bool {
  any at in 0..sources.size {
    sources[at] == source
      and transactions[at].cents > 0
      and transactions[at].category == source.category
  }
}
