// Explains why a month cost more or less than an ordinary one.
import time
import ./averages { divide }
import ./ledger { Source }
import ./period { whole_month }
import ./stream { Stream }

pub type Cause = timing | prices | extra

pub table Why                          | cause: Cause {
  payments_due(count: Int)             | :timing
  refund_in_other_month                | :timing
  part_of_month                        | :timing
  account_missing                      | :timing
  card_paid_after_export               | :timing
  price_differs(paid: Int, usual: Int) | :prices
  habit_differs(paid: Int, usual: Int) | :extra
  one_time                             | :extra
  category_differs                     | :extra
  bill_refunded                        | :extra
  not_started                          | :extra
  paused                               | :extra
  since_stopped                        | :extra
  card_paid_before_export              | :extra
}

pub data Reason { source: Source, why: Why, cents: Int }

pub fn spent_in(stream: Stream, month: time.YearMonth) -> Int {
  stream.entries.sum(it => if it.month() == month { it.cents() } else { 0 })
}

pub fn reasons_for(stream: Stream, month: time.YearMonth) -> List<Reason> {
  // The reasons account for every cent of the difference.
  claim stream.ordinary() + result.sum(it => it.cents) == spent_in(stream, month)
  claim every reason in result { reason.source == stream.source }

  // Shopping is never excused as a price rise.
  claim every reason in result {
    reason.why.cause != :prices or stream.source.pattern is :bill(_, _)
  }

  // A purchase that's refunded in a later month only moves money from one month to the other.
  kept = stream.entries.sum(it => if it.bought_on.year_month() == month { it.cents() } else { 0 })
  var reasons = reasons_for_kept(stream, kept, month)
  reasons.push(because(stream, :refund_in_other_month, spent_in(stream, month) - kept))
  reasons
}

// `kept` is what the month's purchases cost after their refunds, whenever those came.
fn reasons_for_kept(stream: Stream, kept: Int, month: time.YearMonth) -> List<Reason> {
  claim stream.ordinary() + result.sum(it => it.cents) == kept
  claim every reason in result { reason.source == stream.source }
  claim every reason in result {
    reason.why.cause != :prices or stream.source.pattern is :bill(_, _)
  }

  excess = kept - stream.ordinary()
  match stream.source.pattern {
    :one_time => [because(stream, :one_time, excess)]

    // This goes under the same cause as the card's own bills and habits, which that month lacks.
    :card_payment(paid) if paid.is_after_export => [
      because(stream, :card_paid_after_export, excess),
    ]
    :card_payment(_) => [because(stream, :card_paid_before_export, excess)]
    _ if month > stream.period.last.year_month() => [because(stream, :account_missing, excess)]
    :category_habit => habit_reasons(stream, kept, stream.period.coverage(month))
    _ if stream.has_stopped => [because(stream, :since_stopped, excess)]
    _ if not had_started(stream, month) => [because(stream, :not_started, excess)]
    _ if stream.was_paused(month) => [because(stream, :paused, excess)]
    :bill(_, _) => bill_reasons(stream, kept, month)
    :habit => habit_reasons(stream, kept, stream.period.coverage(month))
  }
}

fn bill_reasons(stream: Stream, kept: Int, month: time.YearMonth) -> List<Reason> {
  payments = stream.entries.filter(it => it.transaction.is_purchase() and it.month() == month)
  paid = payments.sum(it => it.cents())
  usual = payments.size * stream.pricing.usual
  [
    because(stream, :payments_due(payments.size), usual - stream.ordinary()),
    because(stream, :price_differs(paid, usual), paid - usual),
    because(stream, :bill_refunded, kept - paid),
  ]
}

fn habit_reasons(stream: Stream, kept: Int, coverage: Int) -> List<Reason> {
  usual = divide(stream.ordinary() * coverage, whole_month)
  [
    because(stream, :part_of_month, usual - stream.ordinary()),
    because(stream, :habit_differs(kept, usual), kept - usual),
  ]
}

// A bill that's first paid within one period of the start was already running then.
fn had_started(stream: Stream, month: time.YearMonth) -> Bool {
  first = stream.entries[0].date()
  if month >= first.year_month() { return true }
  stream.source.pattern is :bill(cadence, _)
    and time.days_between(stream.period.first, first) <= cadence.period_days() + cadence.slack_days
}

fn because(stream: Stream, why: Why, cents: Int) -> Reason {
  Reason { source: stream.source, why, cents }
}
