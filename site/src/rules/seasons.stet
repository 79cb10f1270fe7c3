// Tells a metered bill's seasons from a separate purchase, such as a repair. Either may be far from
// the merchant's `middle` price, so that alone decides nothing.
import ./averages { median }
import ./kinds { Cadence }
import ./rhythm { are_similar, has_set_price, is_on_beat, neighbors }
import ./transaction { Purchase }

// A price is far from another if it's over this many times as much, or as little.
const far_factor = 4

// The seasons seldom move a bill by more than this many times, from one payment to the next.
const steepest_step = 3

const months_in_a_season = 3

pub fn is_far_from(cents: Int, middle: Int) -> Bool {
  cents < middle / far_factor or cents > middle * far_factor
}

fn is_steep(a: Int, b: Int) -> Bool { max(a, b) > min(a, b) * steepest_step }

// How far the price leaps from the payment beside it, or 0 if the seasons could account for that.
pub fn leap(cents: Int, beside: Int, middle: Int) -> Int {
  if is_steep(cents, beside) and is_far_from(cents, middle) { (cents - beside).abs() } else { 0 }
}

// A far price could be a season's if it's a period away from another purchase. If it was paid early
// or late, another purchase has to have cost about as much.
pub fn could_be_seasonal(purchase: Purchase, purchases: [Purchase], cadence: Cadence) -> Bool {
  if purchases.any(it => it != purchase and are_similar(it.cents, purchase.cents)) { return true }
  follows = purchases.any(it => is_on_beat(it, purchase, cadence))
  leads = purchases.any(it => is_on_beat(purchase, it, cadence))

  // Twelve others have been through every season, so a price that's nothing like theirs doesn't
  // lengthen the bill. It only fills a beat inside it.
  is_alone = purchases.all(it => it == purchase or is_steep(it.cents, purchase.cents))
  if is_alone and purchases.size > 12 { follows and leads } else { follows or leads }
}

// A meter may rest at a flat charge all summer, so that only its winter's prices give it away.
pub fn follows_a_meter(amounts: [Int]) -> Bool {
  middle = median(amounts)
  winter = amounts.filter(it => it > middle and not are_similar(it, middle))
  not has_set_price(amounts) or Set.of(winter).size >= months_in_a_season
}

// A set price has seasons too if it goes both up and down, and is away for months. One that only
// steps to a new price, as after a trial, has none.
pub fn has_seasons(amounts: [Int], cadence: Cadence) -> Bool {
  middle = median(amounts)
  months_away = amounts.count(it => not are_similar(it, middle)) * 12 / cadence.times_a_year
  steps = neighbors(amounts).filter(((a, b)) => not are_similar(a, b))
  comes_and_goes = steps.any(((a, b)) => a < b) and steps.any(((a, b)) => a > b)
  follows_a_meter(amounts) or (comes_and_goes and months_away >= months_in_a_season)
}
