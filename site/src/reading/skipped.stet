// A row that's left out for a reason of its own, and not as a repeat, as half of a transfer or for
// its merchant.
import ./lines { Line }
import ./movements { Movement }

pub table Problem    | message: Str {
  date               | "its date can't be read"
  far_date           | "its date is more than ten years from most of the others"
  late_date          | "it's dated long after the rest"
  amount             | "its amount can't be read"
  split_amount       | "its amount has a comma, so it needs quotes around it"
  merchant           | "it has no merchant"
  income_or_transfer | "it looks like income or a transfer"
}

// `file` is the name of the file that the row is in, unless it was pasted.
pub data Skipped {
  export: Int = 0,
  account: Int = 0,
  file: Text? = none,
  line: Int,
  description: Text,
  movement: Movement? = none,
  problem: Problem,
}

pub fn Skipped.of(line: Line, problem: Problem) -> Skipped {
  Skipped {
    export: line.export,
    account: line.account,
    line: line.row.line,
    description: line.row.description,
    movement: line.movement(),
    problem,
  }
}

pub fn Skipped.place(self) -> Text {
  if @file is some(name) { "{name}, line {@line}" } else { "Line {@line}" }
}
