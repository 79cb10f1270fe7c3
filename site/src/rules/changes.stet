// Finds where a bill changes its rhythm. Each spell is then a bill of its own, with its own price.
// Purchases are in order of date.
import ./kinds { Cadence }
import ./rhythm {
  Bill, are_similar, bill_among, has_set_price, is_on_beat, neighbors, prices_agree_if_few,
}
import ./seasons { is_far_from }
import ./transaction { Purchase, without }
import ./twice_monthly { turn_of_calendar }

const least_in_a_new_rhythm = 3

// Twice a month can pass for every two weeks, for fewer payments than this.
const least_to_rule_out_the_calendar = 12

// That's the payments of February and March.
const most_that_fit_both = 4

// The purchases from the one at `cut` on make up the bill `after`.
data Change { cut: Int, before: Bill, after: Bill }

// Payments that follow each other on one beat, with no other purchase between.
data Run { cadence: Cadence, payments: List<Purchase> }

// Returns the bill that these purchases make up, with a spell for each rhythm that it has had.
pub fn spells_among(purchases: [Purchase]) -> List<Bill> {
  claim every bill in result { prices_agree_if_few(bill.payments) }

  if last_change(purchases) is some(change) {
    (earlier, after) = (spells_among(purchases[..change.cut]), change.after)
    strays = without(purchases, earlier.flat_map(it => it.payments) + after.payments)

    // They're two bills side by side if the old one goes on past the change, or the new one began
    // before it. That one is then left to be found whole.
    if earlier.last() is some(before)
        and is_a_change(before, after)
        and not only_missed_some(earlier, after)
        and not strays.any(it => could_end(before, it)) {
      return if strays.any(it => could_begin(after, it)) { earlier } else { earlier + [after] }
    }
  }

  if bill_among(purchases) is some(bill) { [bill] } else { [] }
}

// Two missed payments can leave three on a slower beat, before the bill goes on as it was.
fn only_missed_some(earlier: [Bill], after: Bill) -> Bool {
  [.., before, between] = earlier else return false
  (left, back) = (between.payments[0], after.payments[0])
  before.cadence == after.cadence
    and are_similar(left.cents, back.cents)
    and left.days_until(back)
      < least_in_a_new_rhythm * between.cadence.period_days() - between.cadence.slack_days
}

fn could_begin(bill: Bill, stray: Purchase) -> Bool {
  first = bill.payments[0]
  is_on_beat(stray, first, bill.cadence) and not is_far_from(stray.cents, first.cents)
}

fn could_end(bill: Bill, stray: Purchase) -> Bool {
  last = bill.payments[bill.payments.size - 1]
  is_on_beat(last, stray, bill.cadence) and not is_far_from(stray.cents, last.cents)
}

fn last_change(purchases: [Purchase]) -> Change? {
  // A fee would break a run, and so would leaving out a meter's dearest month.
  usual = without_odd_prices(purchases)
  if usual.size < purchases.size and change_between(runs_in(usual), purchases) is some(change) {
    return change
  }

  change_between(runs_in(purchases), purchases) else change_of_calendar(purchases)
}

// Twice a month and every two weeks make one run, so a change between them has to be found within
// it.
fn change_of_calendar(purchases: [Purchase]) -> Change? {
  if not has_set_price(purchases.map(it => it.cents)) { return none }
  turn = try turn_of_calendar(purchases)

  // Payments around the turn may fit both, so a new price there is the better sign.
  new_prices = List
    .filled_by(purchases.size - 1, at => at + 1)
    .filter(
      at => (at - turn).abs() <= most_that_fit_both
        and purchases[at].cents != purchases[at - 1].cents
    )
  (new_prices + [turn, turn + 1, turn - 1])
    .filter_map(it => change_at(it, purchases))
    .first_where(
      change => [change.before, change.after].all(it => it.cadence is :fortnightly | :twice_monthly)
    )
}

// Keeps the purchases that cost about as much as another that's one or two places away.
fn without_odd_prices(purchases: [Purchase]) -> List<Purchase> {
  var usual = List<Purchase>()
  for at, purchase in purchases {
    around = purchases[max(at - 2, 0)..min(at + 3, purchases.size)]
    if around.count(it => are_similar(it.cents, purchase.cents)) > 1 { usual.push(purchase) }
  }

  usual
}

fn change_between(runs: [Run], purchases: [Purchase]) -> Change? {
  for (before, after) in reverse neighbors(runs) {
    from = try purchases.find(before.payments[0])
    end = try purchases.find(before.payments[before.payments.size - 1])
    start = try purchases.find(after.payments[0])
    cuts = Set.of([end - 1, end, end + 1, start, start + 1]).keys()
    changes = cuts.filter_map(it => change_at(it, purchases, from: from))

    // A payment that's on both beats goes with the price that it's nearer, or else starts the new.
    return changes.min_by(it => (it.misfit(), it.before.cadence != before.cadence, it.cut))
      else continue
  }

  none
}

fn change_at(cut: Int, purchases: [Purchase], from: Int = 0) -> Change? {
  before = try bill_among(try purchases.slice(from, cut))
  after = try bill_among(purchases[cut..])
  if is_a_change(before, after) { Change { cut, before, after } } else { none }
}

// The more payments a change has on the beat the better, and then the less their prices move.
fn Change.misfit(self) -> (Int, Int) {
  var beats = 0, moves = 0
  for bill in [@before, @after] {
    for (earlier, later) in neighbors(bill.payments) {
      if is_on_beat(earlier, later, bill.cadence) { beats += 1 }
      moves += (later.cents - earlier.cents).abs()
    }
  }

  (-beats, moves)
}

fn is_a_change(before: Bill, after: Bill) -> Bool {
  after.payments.size >= least_in_a_new_rhythm and match (before.cadence, after.cadence) {
    (:fortnightly, :twice_monthly) => before.payments.size >= least_to_rule_out_the_calendar
    (:twice_monthly, :fortnightly) => after.payments.size >= least_to_rule_out_the_calendar
    else => before.cadence != after.cadence
  }
}

// The runs in order, each joined to the one before if that has the same beat. A run that comes
// every two weeks is found as twice a month.
fn runs_in(purchases: [Purchase]) -> List<Run> {
  var runs = List<Run>()
  days = purchases.map(it => Int(it.date.day_number()))
  found = Cadence.all.filter(it => it != :fortnightly).flat_map(it => runs_at(it, purchases, days))
  for run in found.sorted_by(it => it.payments[0].date) {
    if edit runs.last() is some(last) and last.cadence == run.cadence {
      last.payments.extend(run.payments)
    } else {
      runs.push(run)
    }
  }

  runs
}

// `days` has each purchase's date as a number.
fn runs_at(cadence: Cadence, purchases: [Purchase], days: [Int]) -> List<Run> {
  // A twice-monthly payment is due a month from the last but one.
  (back, beat) = if cadence == :twice_monthly { (2, Cadence.monthly) } else { (1, cadence) }
  least = if cadence.times_a_year > 12 { 4 } else { least_in_a_new_rhythm }
  var runs = List<Run>(), from = 0
  for to in back..=purchases.size {
    goes_on = days.get(to) is some(next)
      and beat.fits(next - days[to - back])
      and next - days[to - 1] > cadence.slack_days
    if goes_on { continue }
    payments = purchases[from..to]
    if payments.size >= least
        and (cadence.can_vary or has_set_price(payments.map(it => it.cents))) {
      runs.push(Run { cadence, payments })
    }

    from = to + 1 - back
  }

  runs
}
