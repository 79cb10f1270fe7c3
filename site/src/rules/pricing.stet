import ./averages { divide, median }
import ./breaks { count_in_a_year }
import ./kinds { Cadence }
import ./ledger { Entry }
import ./rhythm { has_set_price, neighbors }
import ./seasons { follows_a_meter, is_far_from }

// What a bill costs, going by its last year of payments.
pub data Pricing {
  usual: Int = 0,
  latest: Int = 0,
  payments_a_year: Int = 0,
  is_metered: Bool = false,
}

// A metered bill's last payment says more about the season than the price, so its average stands
// for both prices.
pub fn Pricing.of(payments: [Entry], cadence: Cadence) -> Pricing {
  claim if cadence == :yearly and payments.size == 1 {
    result.usual == payments[0].transaction.cents and result.payments_a_year == 1
  }

  payments_a_year = count_in_a_year(payments.map(Entry.date), cadence)
  recent = payments.last_items(max(payments_a_year, 2)).map(Entry.cents)
  varies = swings_in_a_year(payments, cadence) or (recent.size > 2 and is_metered(recent, cadence))
  if not varies {
    return Pricing { usual: median(recent), latest: recent[recent.size - 1], payments_a_year }
  }

  average = divide(recent.sum(), recent.size)
  Pricing { usual: average, latest: average, payments_a_year, is_metered: true }
}

// A bill that's rarer than monthly has too few payments a year to show a meter any other way. Its
// price has gone both up and down since this time last year, which a rise alone doesn't do.
fn swings_in_a_year(payments: [Entry], cadence: Cadence) -> Bool {
  steps = neighbors(payments.last_items(cadence.times_a_year + 1).map(Entry.cents))
  cadence.times_a_year < 12 and steps.any(((a, b)) => a < b) and steps.any(((a, b)) => a > b)
}

// Only the seasons put a price in a bill that's far from its middle one.
fn is_metered(amounts: [Int], cadence: Cadence) -> Bool {
  if not cadence.can_vary { return not has_set_price(amounts) }
  middle = median(amounts)
  follows_a_meter(amounts) or amounts.any(it => is_far_from(it, middle))
}

// A month's share of a year of payments at this price.
pub fn Pricing.spread(self, price: Int) -> Int {
  // Twelve shares come to the year's payments, to within half a cent each.
  claim -6 <= 12 * result - price * @payments_a_year <= 6

  divide(price * @payments_a_year, 12)
}
