// Finds the rows that exports which overlap have brought in more than once.

// Rows with the same `identity` can't be told apart.
pub data Sighting<K> { export: Int, identity: K }

// Says of each row whether it's a repeat. The earlier rows are the ones that count.
pub fn repeats_among<K: Key + Copy + Owned>(rows: [Sighting<K>]) -> List<Bool> {
  claim result.size == rows.size

  // A row counts at least as often as any one export has it, and no more than some export does.
  claim every row in rows {
    times_counted(row.identity, rows, result) >= rows.count_of(row)
  }

  claim every row in rows {
    any most in rows {
      most.identity == row.identity
        and times_counted(row.identity, rows, result) == rows.count_of(most)
    }
  }

  var seen = Map<Sighting<K>, Int>(), counted = Map<K, Int>(), is_repeat = List<Bool>()
  for at, row in rows {
    invariant is_repeat.size == at
    invariant every other: Sighting<K> { (seen.get(other) else 0) == rows[..at].count_of(other) }
    invariant every identity: K {
      (counted.get(identity) else 0) == times_counted(identity, rows, is_repeat)
    }

    invariant every other, times in seen { times <= (counted.get(other.identity) else 0) }
    invariant every identity, times in counted {
      any most, most_times in seen { most.identity == identity and most_times == times }
    }

    times = (seen.get(row) else 0) + 1
    seen[row] = times
    is_new = times > (counted.get(row.identity) else 0)
    if is_new { counted[row.identity] = times }
    is_repeat.push(not is_new)
  }

  is_repeat
}

// `is_repeat` has one for each of the first rows.
spec fn times_counted<K: Key + Copy + Owned>(
  identity: K,
  rows: [Sighting<K>],
  is_repeat: [Bool],
) -> Int {
  range_list(0, is_repeat.size).count(at => rows[at].identity == identity and not is_repeat[at])
}
