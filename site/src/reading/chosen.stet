// Finds the purchases that the household has set, among a statement's transactions.
import format
import ../rules/transaction { Choice, Transaction }
import ./exports { ChosenRows }
import ./merchants { merchant_key, merchant_name }
import ./movements { Movement }
import ./statement { Statement }

// Returns the statement's transactions, each with what it's been set to.
pub fn with_choices(statement: Statement) -> List<Transaction> {
  // Nothing but a choice changes, and with none made, nothing does.
  claim result.size == statement.transactions().size
  claim every at, transaction in result {
    transaction == Transaction { ..statement.transactions()[at], choice: transaction.choice }
  }

  claim if statement.accounts.all(it => it.chosen.is_empty()) { result == statement.transactions() }

  saved = choices_by_row(statement)
  var transactions = statement.transactions()
  if saved.is_empty() { return transactions }
  for row, positions in positions_of(statement, it => saved.has(it)) {
    for at, choice in choice_for_each_row(saved[row], positions.size) {
      transactions[positions[at]].choice = choice
    }
  }

  transactions
}

// Two of an account's exports can have choices for one row, if they were once two accounts.
fn choices_by_row(statement: Statement) -> Map<Movement, List<Choice?>> {
  claim if statement.accounts.all(it => it.chosen.is_empty()) { result.is_empty() }

  var saved = Map<Movement, List<Choice?>>()
  for at, account in statement.accounts {
    for rows in account.chosen {
      _ = saved.get_or_insert(Movement { account: at, key: rows.key.value }, rows.choices)
    }
  }

  saved
}

// Identical rows go by category, since an added export may list them in another order.
fn positions_of(statement: Statement, is_wanted: fn(Movement) -> Bool) -> Map<Movement, List<Int>> {
  List
    .filled_by(statement.counted.size, at => at)
    .filter(at => is_wanted(statement.counted[at].movement()))
    .sorted_by(at => statement.counted[at].transaction.category)
    .group_by(at => statement.counted[at].movement())
}

// One choice for each of `count` identical rows. If there are fewer rows than there were, those
// that weren't set are taken to have gone.
fn choice_for_each_row(choices: [Choice?], count: Size) -> List<Choice?> {
  // No more of the rows get a choice than were given it.
  claim result.size == count
  claim every choice: Choice { result.count_of(choice) <= choices.count_of(choice) }

  var kept = choices.list()
  while kept.size > count { _ = kept.remove(kept.find(none) else kept.size - 1) }

  kept + List<Choice?>.filled(count - kept.size, none)
}

// What some identical rows are set to from now on. `account` is a name, and `keeper` is the
// position of the export that's to keep their choices.
pub data Revision { account: Text, keeper: Int?, rows: ChosenRows }

// Sets the transaction at this position, and leaves those that are identical to it as they are.
pub fn setting(statement: Statement, position: Int, choice: Choice?) -> Revision {
  row = statement.counted[position].movement()
  at = positions_with(row, statement).find(position) else panic("it's one of its own rows")
  var revision = clearing(statement, row)
  revision.rows.choices[at] = choice
  revision.keeper = statement.counted[position].export
  revision
}

// Keeps just those of a row's choices that have a transaction.
pub fn clearing(statement: Statement, row: Movement) -> Revision {
  positions = positions_with(row, statement)
  choices = choice_for_each_row(choices_by_row(statement).get(row) else [], positions.size)
  Revision {
    account: statement.accounts[row.account].name,
    keeper: positions.first().map(at => statement.counted[at].export),
    rows: ChosenRows { key: format.Flat(row.key), choices },
  }
}

fn positions_with(row: Movement, statement: Statement) -> List<Int> {
  positions_of(statement, it => it == row).get(row) else []
}

// `chosen` is what one of the account's exports keeps.
pub fn Revision.apply(self, edit chosen: List<ChosenRows>, is_keeper: Bool) {
  chosen.retain(it => it.key != @rows.key)
  if is_keeper and @rows.choices.any(it => it is not none) { chosen.push(@rows) }
}

pub table Obstacle | message: Str {
  not_spending     | "its merchant is counted as not spending"
  transfer         | "it's part of a transfer"
  skipped          | "it's among the other rows that are left out"
  repeat           | "another export has the same row, with another choice"
  gone             | "its row is no longer here, or is read another way"
}

// The choices for some identical rows that no transaction has.
pub data Unfollowed { row: Movement, choices: List<Choice>, obstacle: Obstacle }

pub fn unfollowed(statement: Statement) -> List<Unfollowed> {
  var found = List<Unfollowed>()
  saved = choices_by_row(statement)
  if saved.is_empty() { return found }
  positions = positions_of(statement, it => saved.has(it))
  for at, account in statement.accounts {
    for rows in account.chosen {
      row = Movement { account: at, key: rows.key.value }
      var choices = rows.choices.filter_map(it => it)
      for followed in choice_for_each_row(saved[row], positions.get(row)?.size else 0)
          .filter_map(it => it) {
        _ = choices.remove(choices.find(followed) else continue)
      }

      if choices.is_empty() { continue }
      obstacle = if rows.choices == saved[row] { obstacle_for(row, statement) } else { :repeat }
      found.push(Unfollowed { row, choices, obstacle })
    }
  }

  found
}

fn obstacle_for(row: Movement, statement: Statement) -> Obstacle {
  is_not_spending = statement.not_spending.any(
    it => (it.account, it.date, it.cents) == (row.account, row.key.date, row.key.cents)
      and merchant_key(it.merchant) == merchant_key(merchant_name(row.key.description))
  )
  if is_not_spending { return :not_spending }
  if statement.transfers.any(it => it.from == row) { return :transfer }
  if statement.skipped.any(it => it.movement == row) { :skipped } else { :gone }
}
