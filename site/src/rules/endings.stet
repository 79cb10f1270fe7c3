// An account whose export ends early says nothing about the months after it, so what it paid for
// hasn't been seen to stop.
import time
import ./period { Period }
import ./transaction { Transaction }

const most_days_short = 40

// The last day of each account that ends early.
pub type Endings = Map<Int, time.Date>

pub fn early_endings(transactions: [Transaction]) -> Endings {
  var endings: Endings = Map()
  statement = Period.around(transactions.map(it => it.date)) else return endings
  for account, own in transactions.group_by(it => it.account) {
    period = Period.around(own.map(it => it.date)) else panic("no group is empty")
    if time.days_between(period.last, statement.last) > most_days_short {
      endings[account] = period.last
    }
  }

  endings
}

// The days that a bill or a habit is judged by, which end with the account that last paid for it.
// Of two that paid on one day, that's the one that ends later.
pub fn period_for(paid: [Transaction], statement: Period, endings: Endings) -> Period {
  var latest: (time.Date, time.Date)? = none
  for transaction in paid {
    if not transaction.is_purchase() { continue }
    next = (transaction.date, endings.get(transaction.account) else statement.last)
    latest = max(next, latest else next)
  }

  Period { first: statement.first, last: latest?.1 else statement.last }
}
