import json { Json }
import time

// What the household has set one purchase to.
pub table Choice | label: Str {
  one_time       | "one-time"
  yearly         | "a yearly bill"
}

pub Choice is Json

// A payment to a card that's here, from a day that the card's exports lack. `card` is that account.
pub data CardPayment { card: Int, is_after_export: Bool }

// Money that was spent is positive, and money that came back is negative. `account` is a
// position among the statement's accounts.
pub data Transaction {
  date: time.Date,
  merchant: Text,
  category: Text,
  cents: Int,
  account: Int = 0,
  choice: Choice? = none,
  card_payment: CardPayment? = none,
}

pub fn Transaction.is_purchase(self) -> Bool { @cents > 0 }

pub fn Transaction.is_refund(self) -> Bool { @cents < 0 }

// What the searches for bills and habits need to know of a purchase. `position` is its place among
// the transactions.
pub data Purchase { position: Size, date: time.Date, cents: Int }

pub fn Purchase.days_until(self, later: Purchase) -> Int { time.days_between(@date, later.date) }

pub fn without(purchases: [Purchase], payments: [Purchase]) -> List<Purchase> {
  paid = Set.of(payments.map(it => it.position))
  purchases.filter(it => not paid.has(it.position))
}
