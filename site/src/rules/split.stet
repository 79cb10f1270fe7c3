import ./kinds { Kind }
import ./ledger { Entry }

// An amount of money, divided among the kinds of spending.
pub data Split {
  weekly: Int = 0,
  monthly: Int = 0,
  yearly: Int = 0,
  habit: Int = 0,
  one_time: Int = 0,
}

pub fn Split.part(self, kind: Kind) -> Int {
  match kind {
    :weekly => @weekly
    :monthly => @monthly
    :yearly => @yearly
    :habit => @habit
    :one_time => @one_time
  }
}

pub fn Split.total(self) -> Int {
  claim result == @exact_total()

  @weekly + @monthly + @yearly + @habit + @one_time
}

// This can't overflow, so a claim can add it up over a list.
pub spec fn Split.exact_total(self) -> Int { @weekly + @monthly + @yearly + @habit + @one_time }

pub fn Split.add(edit self, kind: Kind, cents: Int) {
  claim every other: Kind {
    @part(other) == (old self).part(other) + (if other == kind { cents } else { 0 })
  }

  match kind {
    :weekly => @weekly += cents
    :monthly => @monthly += cents
    :yearly => @yearly += cents
    :habit => @habit += cents
    :one_time => @one_time += cents
  }
}

pub fn split_by_kind(entries: [Entry]) -> Split {
  // The kinds add up to the cent, and each has just its own transactions.
  claim result.total() == entries.sum(it => it.transaction.cents)
  claim every kind: Kind {
    result.part(kind)
      == entries.sum(it => if it.source.kind() == kind { it.transaction.cents } else { 0 })
  }

  var split = Split {}
  for entry in entries { split.add(entry.source.kind(), entry.cents()) }

  split
}
