// Finds the rows that exports which overlap have brought in more than once.

// Rows with the same `identity` can't be told apart.
pub data Sighting<K> { export: Int, identity: K }

// Says of each row whether it's a repeat. The earlier rows are the ones that count.
pub fn repeats_among<K: Key + Copy + Owned>(rows: [Sighting<K>]) -> List<Bool> {
  var seen = Map<Sighting<K>, Int>(), counted = Map<K, Int>(), is_repeat = List<Bool>()
  for row in rows {
    times = (seen.get(row) else 0) + 1
    seen[row] = times
    is_new = times > (counted.get(row.identity) else 0)
    if is_new { counted[row.identity] = times }
    is_repeat.push(not is_new)
  }

  is_repeat
}
