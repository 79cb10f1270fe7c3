// A habit is somewhere that the household keeps going back to, on no schedule or at no set price.
import ./transaction { Purchase }

const least_weeks = 4
const least_scattered_purchases = 12
const splurge_factor = 3
const least_splurge_excess = 50_00
const most_early_visits = 3
const longest_absence = 90

// Returns those of one merchant's purchases that are part of a habit. They're in order of date.
pub fn habitual(purchases: [Purchase]) -> List<Purchase> {
  if purchases.is_empty() { return [] }
  upper_quartile = purchases.map(it => it.cents).sorted()[(purchases.size - 1) * 3 / 4]
  limit = max(upper_quartile * splurge_factor, upper_quartile + least_splurge_excess)
  visits = purchases.filter(it => it.cents <= limit)
  if keeps_coming_back(visits) { visits } else { [] }
}

// How many of a merchant's first purchases came long before the rest became a habit.
pub fn count_early_visits(purchases: [Purchase]) -> Size {
  claim result <= 3
  claim result == 0
    or (result < purchases.size and purchases[result - 1].days_until(purchases[result]) > 90)

  for count in reverse 1..min(most_early_visits + 1, purchases.size) {
    if purchases[count - 1].days_until(purchases[count]) > longest_absence
        and not habitual(purchases[count..]).is_empty() {
      return count
    }
  }

  0
}

// A different restaurant each week is a habit too. `purchases` are what's left of one category, and
// have to turn up in half of all the weeks.
pub fn habitual_across_merchants(purchases: [Purchase], weeks_of_history: Int) -> List<Purchase> {
  is_steady =
    purchases.size >= least_scattered_purchases and weeks_with(purchases) * 2 >= weeks_of_history
  if is_steady { habitual(purchases) } else { [] }
}

fn weeks_with(purchases: [Purchase]) -> Int { Set.of(purchases.map(it => it.date.monday())).size }

// Counting weeks rather than visits leaves out the café of a week's vacation.
fn keeps_coming_back(visits: [Purchase]) -> Bool {
  if weeks_with(visits) < least_weeks { return false }
  months = visits.map(it => it.date.year_month())
  span = months[0].months_until(months[months.size - 1]) + 1
  Set.of(months).size * 2 >= span
}
