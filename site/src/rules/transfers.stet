// Pairs money that left one of the household's accounts with the money that came into another.
import time

const most_days_apart = 5

// What the search needs to know of a row. Money out is positive. `is_named` says that the row has a
// word such as "payment" or "transfer".
pub data Leg { account: Int, date: time.Date, cents: Int, is_named: Bool, is_called_refund: Bool }

// The positions of a transfer's two legs.
pub data Pair { from: Size, to: Size }

pub fn Leg.could_receive(self) -> Bool { @cents < 0 and @is_named and not @is_called_refund }

// Where nothing else decides, the legs' order does.
pub fn pair_up(legs: [Leg]) -> List<Pair> {
  var pairs = List<Pair>(), is_taken = List.filled(legs.size, false)
  for pair in possible_pairs(legs).sorted_by(it => rank(legs[it.from], legs[it.to])) {
    if is_taken[pair.from] or is_taken[pair.to] { continue }
    is_taken[pair.from] = true
    is_taken[pair.to] = true
    pairs.push(pair)
  }

  pairs
}

fn possible_pairs(legs: [Leg]) -> List<Pair> {
  var pairs = List<Pair>()
  for to, received in legs {
    if not received.could_receive() { continue }
    for from, sent in legs {
      if sent.cents == -received.cents
          and sent.account != received.account
          and days_apart(sent, received) <= most_days_apart {
        pairs.push(Pair { from, to })
      }
    }
  }

  pairs
}

// Money out that's named goes first, then the closest dates, and then the earliest.
fn rank(sent: Leg, received: Leg) -> (Bool, Int, time.Date, time.Date) {
  (not sent.is_named, days_apart(sent, received), sent.date, received.date)
}

fn days_apart(one: Leg, other: Leg) -> Int { time.days_between(one.date, other.date).abs() }
