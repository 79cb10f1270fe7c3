import ./transaction { CardPayment }

pub table Kind | label: Str {
  weekly       | "Weekly bills"
  monthly      | "Monthly bills"
  yearly       | "Yearly bills"
  habit        | "Habits"
  one_time     | "One-time"
}

// How often a bill comes. A payment is on the beat if it's within `slack_days` of a period after
// the one before. A bill that `can_vary` may cost something different each time, as electricity
// does, whereas a weekly purchase that varies is somebody's shopping. They're tried in this order,
// so that a few double charges don't make a monthly bill a twice-monthly one.
pub table Cadence | label: Str | kind: Kind | times_a_year: Int | slack_days: Int
    | least_payments: Int | can_vary: Bool {
  weekly        | "Every week"     | :weekly  | 52 | 2  | 4 | false
  fortnightly   | "Every 2 weeks"  | :weekly  | 26 | 2  | 4 | false
  monthly       | "Every month"    | :monthly | 12 | 7  | 3 | true
  twice_monthly | "Twice a month"  | :monthly | 24 | 4  | 6 | false
  quarterly     | "Every 3 months" | :yearly  | 4  | 10 | 3 | true
  half_yearly   | "Every 6 months" | :yearly  | 2  | 14 | 3 | true
  yearly        | "Every year"     | :yearly  | 1  | 16 | 2 | true
}

// The fewest payments that README.md lets a bill have. They're written out again for the claims, so
// that a slip in the table can't loosen those too.
pub spec fn payments_to_establish(cadence: Cadence) -> Int {
  match cadence {
    :twice_monthly => 6
    :weekly | :fortnightly => 4
    :monthly | :quarterly | :half_yearly => 3
    :yearly => 2
  }
}

// A bill has stopped once it's this overdue.
pub const days_of_grace = 40

pub fn Cadence.period_days(self) -> Int { 365 / @times_a_year }

pub fn Cadence.fits(self, gap_days: Int) -> Bool {
  (gap_days - @period_days()).abs() <= @slack_days
}

// How a purchase recurs. A merchant may send several bills, which `number` tells apart. A
// `category_habit` goes from one merchant to another, as eating out does. A `card_payment` pays for
// bills and habits that are counted from the card's own rows.
pub type Pattern =
  | bill(cadence: Cadence, number: Int)
  | habit
  | category_habit
  | one_time
  | card_payment(CardPayment)

pub fn Pattern.kind(self) -> Kind {
  match self {
    :bill(cadence, _) => cadence.kind
    :habit | :category_habit => :habit
    :one_time | :card_payment(_) => :one_time
  }
}
