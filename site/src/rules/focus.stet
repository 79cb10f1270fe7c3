// Narrows the books to one rhythm, category or merchant, and breaks the ordinary month down.
import ./books { Books }
import ./kinds { Kind }
import ./ledger { Source }
import ./split { Split }
import ./stream { Stream }

part proofs/focus

pub data Focus { kind: Kind? = none, category: Text? = none, merchant: Text? = none }

// One thing that can be clicked.
pub type Pick = kind(Kind) | category(Text) | merchant(Text)

pub fn Pick.label(self) -> Text {
  match self {
    :kind(kind) => kind.label
    :category(name) | :merchant(name) => name
  }
}

pub fn Focus.picks(self) -> List<Pick> {
  var picks = List<Pick>()
  if @kind is some(kind) { picks.push(:kind(kind)) }
  if @category is some(name) { picks.push(:category(name)) }
  if @merchant is some(name) { picks.push(:merchant(name)) }
  picks
}

// A pick replaces another of its sort, and a second click takes it away.
pub fn Focus.toggled(self, pick: Pick) -> Focus {
  is_new = not @picks().has(pick)
  match pick {
    :kind(kind) => Focus { ..self, kind: if is_new { kind } else { none } }
    :category(name) => Focus { ..self, category: if is_new { name } else { none } }
    :merchant(name) => Focus { ..self, merchant: if is_new { name } else { none } }
  }
}

fn Focus.takes_in(self, source: Source) -> Bool {
  (@kind is none or @kind == source.kind())
    and (@category is none or @category == source.category)
    and (@merchant is none or @merchant == source.merchant)
}

// What the claims mean by a source that fits every pick. It's kept apart from `takes_in`, which it
// checks.
pub spec fn Focus.fits(self, source: Source) -> Bool {
  if @kind is some(kind) and kind != source.kind() { return false }
  if @category is some(name) and name != source.category { return false }
  if @merchant is some(name) and name != source.merchant { return false }
  true
}

// The ordinary month of all that fits the picks.
pub spec fn Focus.total(self, books: Books) -> Int {
  books.streams.sum(it => if @fits(it.source) { it.ordinary() } else { 0 })
}

pub fn Focus.narrow(self, books: Books) -> Books {
  claim result.period == books.period
  claim result.streams == books.streams.filter(it => @fits(it.source))

  // This is the total at the foot of the receipt.
  claim result.ordinary().total() == @total(books)

  Books { period: books.period, streams: books.streams.filter(it => @takes_in(it.source)) }
}

// One line of the ordinary month, with the average that one-time purchases add on top.
pub data Share { pick: Pick, ordinary: Split, one_time: Int }

pub spec fn Share.amount(self) -> Int { @ordinary.exact_total() }

pub spec fn total_of(lines: [Share]) -> Int { lines.sum(it => it.amount()) }

// The other categories stay in the list when one is picked, so that they can be picked in turn. So
// each line is the total that picking it gives, and they add up to the total with none picked. The
// same goes for merchants and kinds.
pub fn Focus.by_category(self, books: Books) -> List<Share> {
  claim total_of(result) == Focus { ..self, category: none }.total(books)
  claim every share in result {
    share.pick is :category(name)
      and share.amount() == Focus { ..self, category: name }.total(books)
  }

  shares(Focus { ..self, category: none }.narrow(books), it => :category(it.category))
}

pub fn Focus.by_merchant(self, books: Books) -> List<Share> {
  claim total_of(result) == Focus { ..self, merchant: none }.total(books)
  claim every share in result {
    share.pick is :merchant(name)
      and share.amount() == Focus { ..self, merchant: name }.total(books)
  }

  shares(Focus { ..self, merchant: none }.narrow(books), it => :merchant(it.merchant))
}

pub fn Focus.by_kind(self, books: Books) -> List<Share> {
  claim total_of(result) == Focus { ..self, kind: none }.total(books)
  claim every share in result {
    share.pick is :kind(kind) and share.amount() == Focus { ..self, kind }.total(books)
  }

  lines = Kind.all.map(kind => share_of(:kind(kind), Focus { ..self, kind }.narrow(books)))
  prove every at, line in lines {
    line.amount() == Focus { ..self, kind: Kind.all[at] }.total(books)
  }

  prove total_of(lines)
    == lines[0].amount()
      + lines[1].amount()
      + lines[2].amount()
      + lines[3].amount()
      + lines[4].amount()
  proof each_stream_has_one_kind(self, books)
  lines
}

fn shares(books: Books, pick_for: fn(Source) -> Pick) -> List<Share> {
  claim total_of(result) == books.streams.sum(it => it.ordinary())
  claim every share in result {
    share.amount()
      == books.streams.sum(it => if pick_for(it.source) == share.pick { it.ordinary() } else { 0 })
  }

  claim every share in result {
    any stream in books.streams { pick_for(stream.source) == share.pick }
  }

  groups = books.streams.group_by(it => pick_for(it.source))
  lines = groups.map((pick, streams) => share_of(pick, Books { period: books.period, streams }))

  prove every line in lines {
    any stream in books.streams { pick_for(stream.source) == line.pick }
  }

  proof lines_add_up(lines, books.streams, pick_for)
  lines.sorted_by(it => (-it.ordinary.total(), -it.one_time, it.pick.label()))
}

fn share_of(pick: Pick, books: Books) -> Share {
  claim result.pick == pick and result.amount() == books.streams.sum(it => it.ordinary())

  Share { pick, ordinary: books.ordinary(), one_time: books.one_time_average() }
}
