// An account whose export ends early says nothing about the months after it, so what it paid for
// hasn't been seen to stop.
import time
import ./period { Period }
import ./transaction { Transaction }

const most_days_short = 40

// The last day of each account that ends early.
pub type Endings = Map<Int, time.Date>

pub fn early_endings(transactions: [Transaction]) -> Endings {
  // No transaction comes after the day that its account is said to end.
  claim every transaction in transactions {
    if result.get(transaction.account) is some(last) { transaction.date <= last }
  }

  var endings: Endings = Map()
  statement = Period.around(transactions.map(it => it.date)) else return endings
  for account, own in transactions.group_by(it => it.account) {
    invariant every transaction in transactions {
      if endings.get(transaction.account) is some(last) { transaction.date <= last }
    }

    prove every transaction in transactions {
      transaction.account != account or own.has(transaction)
    }

    period = Period.around(own.map(it => it.date)) else panic("no group is empty")
    if time.days_between(period.last, statement.last) > most_days_short {
      endings[account] = period.last
    }
  }

  endings
}

spec fn last_day_of(account: Int, statement: Period, endings: Endings) -> time.Date {
  endings.get(account) else statement.last
}

pub spec fn ends_with_last_payer(
  period: Period,
  paid: [Transaction],
  statement: Period,
  endings: Endings,
) -> Bool {
  if paid.all(it => it.cents <= 0) { return period == statement }
  any latest in paid {
    latest.cents > 0
      and period.last == last_day_of(latest.account, statement, endings)
      and every other in paid {
        other.cents <= 0
          or other.date < latest.date
          or (other.date == latest.date
            and last_day_of(other.account, statement, endings) <= period.last)
      }
  }
}

// The days that a bill or a habit is judged by, which end with the account that last paid for it.
// Of two that paid on one day, that's the one that ends later.
pub fn period_for(paid: [Transaction], statement: Period, endings: Endings) -> Period {
  claim result.first == statement.first
  claim ends_with_last_payer(result, paid, statement, endings)

  var latest: (time.Date, time.Date)? = none
  for at, transaction in paid {
    invariant (latest is none) == paid[..at].all(it => it.cents <= 0)
    invariant if latest is some(found) {
      paid[..at].any(
        it => it.cents > 0 and found == (it.date, last_day_of(it.account, statement, endings))
      )
        and paid[..at].all(
          it => it.cents <= 0 or (it.date, last_day_of(it.account, statement, endings)) <= found
        )
    }

    if not transaction.is_purchase() { continue }
    next = (transaction.date, endings.get(transaction.account) else statement.last)
    latest = max(next, latest else next)
  }

  Period { first: statement.first, last: latest?.1 else statement.last }
}
