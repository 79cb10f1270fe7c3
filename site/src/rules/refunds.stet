// Matches each refund to the purchase that it pays back.
import time
import ./transaction { Transaction }

const refund_window_days = 120

// Whether the refund could be for this purchase, if enough of its price is still unrefunded.
pub fn could_refund(refund: Transaction, purchase: Transaction) -> Bool {
  claim result
    == (refund.cents < 0 < purchase.cents
      and refund.merchant == purchase.merchant
      and 0 <= time.days_between(purchase.date, refund.date) <= 120)

  refund.is_refund()
    and purchase.is_purchase()
    and refund.merchant == purchase.merchant
    and 0 <= time.days_between(purchase.date, refund.date) <= refund_window_days
}

// The position of a refund's purchase among the transactions, and how much was paid back.
pub data Match { purchase: Size, cents: Int }

pub spec fn is_sound(refund: Int, found: Match, transactions: [Transaction]) -> Bool {
  0 <= refund < transactions.size
    and found.purchase < transactions.size
    and could_refund(transactions[refund], transactions[found.purchase])
    and found.cents == -transactions[refund].cents
}

pub spec fn paid_back(purchase: Int, matches: Map<Int, Match>, transactions: [Transaction]) -> Int {
  range_list(0, transactions.size)
    .sum(at => if matches.get(at) is some(found) and found.purchase == purchase {
      -transactions[at].cents
    } else {
      0
    })
}

pub spec fn has_no_room(
  refund: Int,
  matches: Map<Int, Match>,
  transactions: [Transaction],
) -> Bool {
  every at, purchase in transactions {
    if could_refund(transactions[refund], purchase) {
      paid_back(at, matches, transactions) - transactions[refund].cents > purchase.cents
    }
  }
}

// A refund reduces another category than its own only if it's a purchase's whole price, or if no
// purchase in its own has enough left.
spec fn keeps_to_its_category(
  refund: Transaction,
  found: Match,
  matches: Map<Int, Match>,
  transactions: [Transaction],
) -> Bool {
  taken = transactions[found.purchase]
  taken.category == refund.category
    or taken.cents == -refund.cents
    or every at, purchase in transactions {
      if purchase.category == refund.category and could_refund(refund, purchase) {
        paid_back(at, matches, transactions) - refund.cents > purchase.cents
      }
    }
}

// The matches by their refunds' positions, and what's left of each transaction's price.
pub data Refunds { matches: Map<Int, Match>, unrefunded: List<Int> }

pub fn match_refunds(transactions: [Transaction]) -> Refunds {
  claim every refund, found in result.matches { is_sound(refund, found, transactions) }
  claim every refund, found in result.matches {
    keeps_to_its_category(transactions[refund], found, result.matches, transactions)
  }

  // No purchase gets back more than it cost.
  claim every at, purchase in transactions {
    paid_back(at, result.matches, transactions) <= max(purchase.cents, 0)
  }

  claim result.unrefunded.size == transactions.size
  claim every at, left in result.unrefunded {
    left + paid_back(at, result.matches, transactions) == max(transactions[at].cents, 0)
  }

  // A refund is left over only if no purchase that it could be for has room for it.
  claim every at in 0..transactions.size {
    result.matches.has(at) or has_no_room(at, result.matches, transactions)
  }

  var matcher = Matcher { transactions, unrefunded: transactions.map(it => max(it.cents, 0)) }

  // Refunds of a whole price go first, so that a partial one can't take their purchase.
  matcher.match_each(must_be_whole: true)
  matcher.match_each()
  Refunds { matches: matcher.matches, unrefunded: matcher.unrefunded }
}

type Matcher {
  transactions: [Transaction],
  unrefunded: List<Int>,
  matches: Map<Int, Match> = Map(),
}
  claim @unrefunded.size == @transactions.size
  claim every refund, found in @matches { is_sound(refund, found, @transactions) }
  claim every refund, found in @matches {
    keeps_to_its_category(@transactions[refund], found, @matches, @transactions)
  }
  claim every at, left in @unrefunded {
    left >= 0 and left + paid_back(at, @matches, @transactions) == max(@transactions[at].cents, 0)
  }

spec fn Matcher.is_settled(self, refund: Int) -> Bool {
  @matches.has(refund) or every at, purchase in @transactions {
    if could_refund(@transactions[refund], purchase) {
      @unrefunded[at] < -@transactions[refund].cents
    }
  }
}

fn Matcher.match_each(edit self, must_be_whole: Bool = false) {
  claim @transactions == old @transactions
  claim must_be_whole or every at in 0..@transactions.size { @is_settled(at) }

  refunds = refunds_in_turn(@transactions)
  for turn, at in refunds {
    invariant must_be_whole or every done in refunds[..turn] { @is_settled(done) }

    refund = @transactions[at]
    if @matches.has(at) { continue }
    purchase = @likeliest_purchase(refund, must_be_whole) else continue
    spec before = @matches
    @unrefunded[purchase] += refund.cents
    @matches[at] = Match { purchase, cents: -refund.cents }
    prove every other in 0..@transactions.size {
      paid_back(other, @matches, @transactions)
        == paid_back(other, before, @transactions)
          - (if other == purchase { refund.cents } else { 0 })
    } by {
      one_more_match(other, at, purchase, before, @matches, @transactions)
    }
  }
}

// The refunds' positions, with the earliest first and then the largest. They compete for purchases,
// so their turns mustn't depend on how the bank lists them.
fn refunds_in_turn(transactions: [Transaction]) -> List<Size> {
  claim every at, transaction in transactions {
    if transaction.cents < 0 { result.has(at) }
  }

  var refunds = List<Size>()
  for at, transaction in transactions {
    if transaction.is_refund() { refunds.push(at) }
  }

  refunds.sorted_by(at => rank(transactions[at]))
}

fn Matcher.likeliest_purchase(self, refund: Transaction, must_be_whole: Bool) -> Size? {
  claim if result is some(at) {
    at < @transactions.size
      and could_refund(refund, @transactions[at])
      and @unrefunded[at] >= -refund.cents
  }

  claim if result is none and not must_be_whole {
    every at, purchase in @transactions {
      if could_refund(refund, purchase) { @unrefunded[at] < -refund.cents }
    }
  }

  // Those in the refund's own category come first, and then the latest.
  claim if result is some(best) {
    every at, purchase in @transactions {
      if could_refund(refund, purchase)
          and @unrefunded[at] >= -refund.cents
          and (purchase.cents == -refund.cents or not must_be_whole) {
        likelihood(refund, purchase) <= likelihood(refund, @transactions[best])
      }
    }
  }

  claim if result is some(at) and must_be_whole { @transactions[at].cents == -refund.cents }

  var best: Size? = none
  for at, purchase in @transactions {
    if must_be_whole and purchase.cents != -refund.cents { continue }
    if not could_refund(refund, purchase) or @unrefunded[at] < -refund.cents { continue }
    if best is some(other)
        and likelihood(refund, @transactions[other]) > likelihood(refund, purchase) {
      continue
    }

    best = at
  }

  best
}

fn likelihood(refund: Transaction, purchase: Transaction) -> (Bool, (time.Date, Int, Str)) {
  (purchase.category == refund.category, rank(purchase))
}

// Of one day's purchases the largest counts as the latest, whichever order the bank lists them in.
fn rank(transaction: Transaction) -> (time.Date, Int, Str) {
  (transaction.date, transaction.cents, transaction.category)
}

proof fn one_more_match(
  other: Int,
  refund: Size,
  purchase: Size,
  before: Map<Int, Match>,
  after: Map<Int, Match>,
  transactions: [Transaction],
) {
  require not before.has(refund) and after.get(refund)?.purchase == purchase
  require every at in 0..transactions.size { at == refund or after.get(at) == before.get(at) }
  claim paid_back(other, after, transactions)
    == paid_back(other, before, transactions)
      - (if other == purchase and refund < transactions.size {
        transactions[refund].cents
      } else {
        0
      })

  if not transactions.is_empty() {
    one_more_match(other, refund, purchase, before, after, transactions[..transactions.size - 1])
  }
}
