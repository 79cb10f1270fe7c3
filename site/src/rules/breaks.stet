// Finds the break that a bill takes each year. `paid` has the dates of its payments, in order.
import time
import ./kinds { Cadence }
import ./rhythm { neighbors }

// If the bill began its yearly break about a year before its last payment, it's due a year after
// the day that it came back.
pub fn due_after_break(paid: [time.Date], cadence: Cadence) -> time.Date? {
  claim if result is some(due) {
    any back in paid { back.plus_months(12) == due }
  }

  if count_in_a_year(paid, cadence) >= cadence.times_a_year { return none }
  ages = ages_of(paid)
  back = try ages.find_where(days => days < 365 - Cadence.yearly.slack_days)

  // A bill that has only just come back isn't leaving again.
  is_break = 0 < back < paid.size - 1 and skips_a_payment(ages[back - 1] - ages[back], cadence)
  if is_break { paid[back].plus_months(12) } else { none }
}

// A bill that has run for over half a year may be taking its first break, and would then be back a
// year after it began.
pub fn due_after_first_term(paid: [time.Date]) -> time.Date? {
  if 365 / 2 < ages_of(paid)[0] < 365 { paid[0].plus_months(12) } else { none }
}

// Lessons that break for the summer are paid fewer times than their cadence says. It takes a full
// year to see that, and one payment may be missing only because the dates have shifted.
pub fn count_in_a_year(paid: [time.Date], cadence: Cadence) -> Int {
  ages = ages_of(paid)
  count = ages.count(days => days < 365 - cadence.slack_days)
  was_paid_a_year_ago = ages.any(days => 365 - cadence.slack_days <= days <= 365 + 31)
  missing = cadence.times_a_year - count
  takes_breaks =
    was_paid_a_year_ago and (missing > 1 or (missing == 1 and skips_each_year(ages, cadence)))
  if takes_breaks { count } else { cadence.times_a_year }
}

// Whether a payment was skipped in the last year, and at the same time the year before. A
// twice-monthly bill's gaps are too uneven to tell.
fn skips_each_year(ages: [Int], cadence: Cadence) -> Bool {
  skips = neighbors(ages)
    .filter(((before, after)) => skips_a_payment(before - after, cadence))
    .map(it => it.1)
  cadence != :twice_monthly
    and skips.any(
      latest => latest < 365
        and skips.any(it => (it - latest - 365).abs() <= Cadence.yearly.slack_days)
    )
}

fn skips_a_payment(gap_days: Int, cadence: Cadence) -> Bool {
  gap_days >= 2 * cadence.period_days() - cadence.slack_days
}

// How many days before the last payment each one was.
fn ages_of(paid: [time.Date]) -> List<Int> {
  paid.map(it => time.days_between(it, paid[paid.size - 1]))
}
