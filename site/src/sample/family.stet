// Makes up two years of a family's spending. The transactions don't say which plan they came from,
// so the page has to find the bills just as it does in a real statement.
import random
import time
import ../rules/transaction { Transaction }
import ./plans { PlannedBill, PlannedHabit, PlannedPurchase }

const start = time.Date { year: 2025, month: 1, day: 1 }
const days = 730
const day_gym_is_canceled = 420

// Each month's use, as a percentage of the year's average.
const electricity_use = [104, 98, 86, 78, 84, 112, 142, 146, 110, 80, 76, 84]
const gas_use = [190, 175, 135, 90, 58, 44, 40, 40, 48, 80, 130, 170]
const holiday_mood = [88, 92, 96, 98, 100, 102, 106, 100, 96, 98, 108, 128]

pub fn make_up(seed: Int) -> List<Transaction> {
  var family = Family { dice: random.new(seed) }
  for plan in PlannedBill.all { family.pay_bill(plan) }
  for plan in PlannedHabit.all { family.keep_habit(plan) }
  for plan in PlannedPurchase.all { family.buy_once(plan, shift: seed * 97) }

  family.transactions.sorted_by(it => it.date)
}

type Family { dice: random.Rng, transactions: List<Transaction> = [] }

fn Family.pay_bill(edit self, plan: PlannedBill) {
  price = plan.price + whole_dollars(plan.price * @between(-15, 15) / 100)
  risen = price + whole_dollars(price * plan.rise / 100)
  day_of_rise = if plan.cadence == :yearly { 365 } else { @between(555, 660) }
  last_day = if plan == :gym { day_gym_is_canceled } else { days }
  for number in 0..=2 * plan.cadence.times_a_year {
    day = due_day(plan, number) + @between(0, plan.delay)
    if day >= last_day { break }
    cents = (if day >= day_of_rise { risen } else { price }) * @percent_used(plan, day) / 100
    @pay(day, plan.merchant, plan.category, cents)
  }
}

fn due_day(plan: PlannedBill, number: Int) -> Int {
  if plan.cadence.kind == :weekly { return plan.first_day + number * plan.cadence.period_days() }
  due = date_of(plan.first_day).plus_months(number * 12 / plan.cadence.times_a_year)
  time.days_between(start, due else panic("it's within three years"))
}

fn Family.percent_used(edit self, plan: PlannedBill, day: Int) -> Int {
  month = date_of(day).month - 1
  match plan {
    :electricity => electricity_use[month] + @between(-6, 6)
    :gas => gas_use[month] + @between(-6, 6)
    else => 100
  }
}

fn Family.keep_habit(edit self, plan: PlannedHabit) {
  price = plan.price * @between(80, 125) / 100
  var day = @between(0, plan.gap)
  while day < days {
    percent = @between(60, 140) * holiday_mood[date_of(day).month - 1]
    @pay(day, plan.merchant, plan.category, price * percent / 10_000)
    day += @between(plan.gap / 3, plan.gap * 5 / 3)
  }
}

// `shift` moves the purchase, so that each family has its own expensive months.
fn Family.buy_once(edit self, plan: PlannedPurchase, shift: Int = 0) {
  day = (plan.day + shift).floor_mod(days)
  cents = plan.price * @between(850, 1150) / 1000
  @pay(day, plan.merchant, plan.category, cents)
  if plan.refund_percent > 0 {
    @pay(day + @between(10, 16), plan.merchant, "Refunds", -cents * plan.refund_percent / 100)
  }
}

fn Family.pay(edit self, day: Int, merchant: Str, category: Str, cents: Int) {
  if day < days {
    @transactions.push(Transaction { date: date_of(day), merchant, category, cents })
  }
}

fn Family.between(edit self, low: Int, high: Int) -> Int { low + @dice.below(high - low + 1) }

fn whole_dollars(cents: Int) -> Int { cents / 100 * 100 }

fn date_of(day: Int) -> time.Date { start.plus_days(day) else panic("it's within three years") }
