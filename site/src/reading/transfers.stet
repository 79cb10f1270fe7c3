// Takes the transfers between the household's accounts out of its rows.
import ../rules/overlaps { Sighting, repeats_among }
import ../rules/transfers { Leg, pair_up }
import ./exports { Export }
import ./income { mentions_refund }
import ./lines { Line, by_account }
import ./movements { Movement }

const transfer_words: List<Text> = ["payment", "pmt", "autopay", "transfer", "xfer"]

pub data Transfer { from: Movement, to: Movement }

// A transfer neither makes money nor loses any.
pub spec fn Transfer.is_sound(self) -> Bool {
  @from.key.cents > 0 and @from.key.cents + @to.key.cents == 0 and @from.account != @to.account
}

// Returns the transfers, and the other lines.
pub fn take_transfers(take lines: List<Line>, exports: [Export]) -> (List<Transfer>, List<Line>) {
  claim every transfer in result.0 { transfer.is_sound() }

  // Each transfer takes two rows of its own.
  claim 2 * result.0.size + result.1.size == old lines.size

  candidates = without_undone(candidates_among(lines, exports), exports)
  var transfers = List<Transfer>(), is_paired = List.filled(lines.size, false)
  pairs = pair_up(candidates.map(it => it.leg))
  for done, pair in pairs {
    invariant is_paired.count(it => it) == 2 * transfers.size
    invariant every later in pairs[done..] {
      not is_paired[candidates[later.from].position]
        and not is_paired[candidates[later.to].position]
    }

    (from, to) = (candidates[pair.from], candidates[pair.to])
    is_paired[from.position] = true
    is_paired[to.position] = true
    transfers.push(Transfer { from: from.movement, to: to.movement })
  }

  var others = List<Line>()
  for at, line in take lines {
    invariant others.size + is_paired[..at].count(it => it) == at

    if not is_paired[at] { others.push(line) }
  }

  (transfers, others)
}

data Candidate { position: Size, movement: Movement, leg: Leg }
  where leg.account == movement.account and leg.cents == movement.key.cents

// The rows that could be in a transfer, in an order that depends only on what's in them. A name
// comes last in that, since those that exports start with are numbered by their places.
fn candidates_among(lines: [Line], exports: [Export]) -> List<Candidate> {
  claim result.all_distinct(it => it.position) and result.all(it => it.position < lines.size)

  received = Set.of(lines.filter_map(it => it.cents).filter(it => it < 0))
  var candidates = List<Candidate>()
  for position, line in lines {
    invariant candidates.all_distinct(it => it.position)
    invariant candidates.all(it => it.position < position)

    cents = line.cents else continue
    if line.is_repeat or not received.has(-cents.abs()) { continue }
    movement = line.movement() else continue
    leg = leg_of(line, movement)
    if cents > 0 or leg.could_receive() { candidates.push(Candidate { position, movement, leg }) }
  }

  candidates.sorted_by(it => {
    line = lines[it.position]
    (not it.leg.is_named, wording(line), line.row.header, exports[line.export].account_key())
  })
}

// Each undo takes one row from each of two accounts, so a second transfer that's just like it
// stays.
fn without_undone(take candidates: List<Candidate>, exports: [Export]) -> List<Candidate> {
  proved require candidates.all_distinct(it => it.position)
  claim result.all_distinct(it => it.position)
  claim every candidate in result { (old candidates).has(candidate) }

  var undone = List<Sighting<Movement>>()
  for account, own in by_account(exports) {
    for export in own {
      for key in exports[export].settings.undone {
        undone.push(Sighting { export, identity: Movement { account, key } })
      }
    }
  }

  for at, is_repeat in repeats_among(undone) {
    if is_repeat { continue }
    _ = candidates.remove(
      candidates.find_where(it => it.movement == undone[at].identity) else continue
    )
  }

  candidates
}

fn leg_of(line: Line, movement: Movement) -> Leg {
  words = wording(line).lower_ascii()
  Leg {
    account: movement.account,
    date: movement.key.date,
    cents: movement.key.cents,
    is_named: transfer_words.any(it => words.contains(it)),
    is_called_refund: mentions_refund(words),
  }
}

fn wording(line: Line) -> Text {
  "{line.row.description}\n{line.row.category}\n{line.row.activity}"
}
