import ./words { percent_of }

const most_steps = 5

// An axis of money that has zero on it, with a tick at each round step.
pub data Scale { low: Int, high: Int, step: Int }

pub fn Scale.fitting(amounts: [Int]) -> Scale {
  low = min(amounts.min() else 0, 0)
  high = max(amounts.max() else 0, 1_00)
  Scale { low, high, step: round_step((high - low).ceil_div(most_steps)) }
}

pub fn Scale.ticks(self) -> List<Int> {
  first = @low.ceil_div(@step)
  List.filled_by(@high / @step - first + 1, at => (first + at) * @step)
}

// How far along the axis an amount is, as a percentage.
pub fn Scale.position(self, cents: Int) -> F64 { @length(cents - @low) }

pub fn Scale.length(self, cents: Int) -> F64 { percent_of(cents, @high - @low) }

fn round_step(least: Int) -> Int {
  var power = 1_00
  loop {
    if [1, 2, 5].first_where(it => it * power >= least) is some(factor) { return factor * power }
    power *= 10
  }
}

expect Scale.fitting([6_900_00, 10]).ticks() == [0, 2_000_00, 4_000_00, 6_000_00]
expect Scale.fitting([-120_00, 300_00]).ticks() == [-100_00, 0, 100_00, 200_00, 300_00]
expect Scale.fitting([-100_00, 300_00]).position(0) == 25.0
expect Scale.fitting([]).ticks() == [0, 1_00]
