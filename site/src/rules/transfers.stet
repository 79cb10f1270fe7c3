// Pairs money that left one of the household's accounts with the money that came into another.
import time

pub const most_days_apart = 5

// What the search needs to know of a row. Money out is positive. `is_named` says that the row has a
// word such as "payment" or "transfer".
pub data Leg { account: Int, date: time.Date, cents: Int, is_named: Bool, is_called_refund: Bool }

// The positions of a transfer's two legs.
pub data Pair { from: Size, to: Size }

pub fn Leg.could_receive(self) -> Bool { @cents < 0 and @is_named and not @is_called_refund }

// The rule's numbers and its order are written out again for the claims, so that a slip in the code
// can't change those too.
pub spec fn could_pair(pair: Pair, legs: [Leg]) -> Bool {
  sent = legs.get(pair.from) else return false
  received = legs.get(pair.to) else return false
  sent.cents > 0
    and sent.cents + received.cents == 0
    and sent.account != received.account
    and -5 <= time.days_between(sent.date, received.date) <= 5
    and received.is_named
    and not received.is_called_refund
}

pub spec fn compete(one: Pair, other: Pair) -> Bool {
  one.from == other.from or one.from == other.to or one.to == other.from or one.to == other.to
}

spec fn goes_no_later(one: Pair, other: Pair, legs: [Leg]) -> Bool {
  (sent, received) = (legs[one.from], legs[one.to])
  (other_sent, other_received) = (legs[other.from], legs[other.to])
  if sent.is_named != other_sent.is_named { return sent.is_named }
  gap = time.days_between(sent.date, received.date).abs()
  other_gap = time.days_between(other_sent.date, other_received.date).abs()
  if gap != other_gap { return gap < other_gap }
  if sent.date != other_sent.date {
    sent.date < other_sent.date
  } else {
    received.date <= other_received.date
  }
}

// Where nothing else decides, the legs' order does.
pub fn pair_up(legs: [Leg]) -> List<Pair> {
  claim every pair in result { could_pair(pair, legs) }

  // No row is in two transfers.
  claim every later in 0..result.size {
    every earlier in 0..later { not compete(result[earlier], result[later]) }
  }

  // Two rows that could be a transfer are one, unless a pair that's at least as good took either.
  claim every pair: Pair {
    if could_pair(pair, legs) {
      any rival in result { compete(rival, pair) and goes_no_later(rival, pair, legs) }
    }
  }

  var pairs = List<Pair>(), is_taken = List.filled(legs.size, false)
  possible = possible_pairs(legs).sorted_by(it => rank(legs[it.from], legs[it.to]))
  for turn, pair in possible {
    invariant every taken in pairs { possible[..turn].has(taken) }
    invariant every at in 0..legs.size {
      is_taken[at] == pairs.any(it => it.from == at or it.to == at)
    }

    invariant every done in possible[..turn] {
      any rival in pairs { compete(rival, done) and goes_no_later(rival, done, legs) }
    }

    prove every taken in pairs { goes_no_later(taken, pair, legs) } by {
      prove rank(legs[taken.from], legs[taken.to]) <= rank(legs[pair.from], legs[pair.to])
    }

    if is_taken[pair.from] or is_taken[pair.to] { continue }
    is_taken[pair.from] = true
    is_taken[pair.to] = true
    pairs.push(pair)
  }

  pairs
}

fn possible_pairs(legs: [Leg]) -> List<Pair> {
  claim every pair: Pair { result.has(pair) == could_pair(pair, legs) }

  var pairs = List<Pair>()
  for to, received in legs {
    if not received.could_receive() { continue }
    for from, sent in legs {
      invariant every pair: Pair {
        pairs.has(pair)
          == (could_pair(pair, legs) and (pair.to < to or (pair.to == to and pair.from < from)))
      }

      if sent.cents == -received.cents
          and sent.account != received.account
          and days_apart(sent, received) <= most_days_apart {
        pairs.push(Pair { from, to })
      }
    }
  }

  pairs
}

// Money out that's named goes first, then the closest dates, and then the earliest.
fn rank(sent: Leg, received: Leg) -> (Bool, Int, time.Date, time.Date) {
  (not sent.is_named, days_apart(sent, received), sent.date, received.date)
}

fn days_apart(one: Leg, other: Leg) -> Int { time.days_between(one.date, other.date).abs() }
