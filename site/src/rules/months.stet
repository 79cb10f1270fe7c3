import time
import ./books { Books }
import ./kinds { Kind }
import ./ledger { Source }
import ./reasons { Cause, Reason, Why, reasons_for, spent_in }
import ./split { Split }
import ./stream { Stream }

// One month, set against an ordinary one.
pub data Month {
  key month: time.YearMonth,
  paid: Split = Split {},
  // What the month would have cost if timing had played no part.
  evened_out: Split = Split {},
  reasons: List<Reason> = [],
}

pub fn Month.of(books: Books, month: time.YearMonth) -> Month {
  claim result.paid.total() == books.streams.sum(it => spent_in(it, month))

  // Each kind has just its own transactions of that month.
  claim result.month == month
  claim every kind: Kind {
    result.paid.part(kind) == books.streams.sum(it => paid_as(kind, it, month))
  }

  // Spreading the bills out takes away the timing, and nothing else.
  claim result.evened_out.total() == result.paid.total() - result.due_to(:timing)

  // Shopping is never excused as a price rise.
  claim every reason in result.reasons {
    reason.why.cause != :prices or reason.source.pattern is :bill(_, _)
  }

  // An ordinary month, timing, prices and extra spending add up to what was paid.
  claim result.paid.total()
    == books.streams.sum(it => it.ordinary())
      + result.due_to(:timing)
      + result.due_to(:prices)
      + result.due_to(:extra)

  var found = Month { month }
  for at, stream in books.streams {
    invariant found.paid.exact_total() == books.streams[..at].sum(it => spent_in(it, month))
    invariant found.paid.exact_total()
      == books.streams[..at].sum(it => it.ordinary()) + found.reasons.sum(it => it.cents)
    invariant found.evened_out.exact_total()
      == found.paid.exact_total()
        - found.reasons.sum(it => if it.why.cause == :timing { it.cents } else { 0 })
    invariant every kind: Kind {
      found.paid.part(kind) == books.streams[..at].sum(it => paid_as(kind, it, month))
    }

    reasons = reasons_for(stream, month)
    spent = spent_in(stream, month)
    found.paid.add(stream.source.kind(), spent)
    found.evened_out.add(stream.source.kind(), spent - total_for(reasons, :timing))
    found.reasons.append(reasons)
  }

  proof each_reason_has_one_cause(found.reasons)
  found
}

spec fn paid_as(kind: Kind, stream: Stream, month: time.YearMonth) -> Int {
  if stream.source.kind() != kind { return 0 }
  stream.entries.sum(it => if it.transaction.date.year_month() == month {
    it.transaction.cents
  } else {
    0
  })
}

pub fn Month.due_to(self, cause: Cause) -> Int { total_for(@reasons, cause) }

// The reasons that have this cause, with the largest first.
pub fn Month.reasons_by_size(self, cause: Cause) -> List<Reason> {
  claim result.sum(it => it.cents) == @due_to(cause)
  claim every reason in result { reason.why.cause == cause }

  var lines = Map<(Source, Why), Int>()
  for at, reason in @reasons {
    invariant lines.values().sum()
      == @reasons[..at].sum(it => if it.why.cause == cause { it.cents } else { 0 })
    invariant every line, _ in lines { line.1.cause == cause }

    if reason.why.cause == cause { lines.get_or_insert(line_for(reason), 0) += reason.cents }
  }

  lines
    .map((line, cents) => Reason { source: line.0, why: line.1, cents })
    .filter(it => it.cents != 0)
    .sorted_by(it => -it.cents.abs())
}

// A category's habit has one line, since no one merchant of it is expected in any month.
fn line_for(reason: Reason) -> (Source, Why) {
  if reason.source.pattern != :category_habit { return (reason.source, reason.why) }
  why = if reason.why.cause == :extra { Why.category_differs } else { reason.why }
  (Source { ..reason.source, merchant: "" }, why)
}

fn total_for(reasons: [Reason], cause: Cause) -> Int {
  reasons.sum(it => if it.why.cause == cause { it.cents } else { 0 })
}

proof fn each_reason_has_one_cause(reasons: [Reason]) {
  claim reasons.sum(it => it.cents)
    == total_for(reasons, :timing) + total_for(reasons, :prices) + total_for(reasons, :extra)
}
