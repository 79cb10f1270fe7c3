// Divides to the nearest cent, and rounds a half up.
pub fn divide(cents: Int, parts: Int) -> Int {
  require parts > 0
  claim -parts <= 2 * (result * parts - cents) <= parts

  (2 * cents + parts).floor_div(2 * parts)
}

// Of two middle amounts this takes the lower, so that it's a price that was really paid.
pub fn median(amounts: [Int]) -> Int {
  require not amounts.is_empty()

  amounts.sorted()[(amounts.size - 1) / 2]
}

expect [divide(100, 3), divide(200, 3), divide(3, 2), divide(-200, 3)] == [33, 67, 2, -67]
expect median([9, 1, 5]) == 5 and median([9, 1, 5, 7]) == 5
