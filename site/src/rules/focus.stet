// Narrows the books to one rhythm, category or merchant, and breaks the ordinary month down.
import ./books { Books }
import ./kinds { Kind }
import ./ledger { Source }
import ./split { Split }

pub data Focus { kind: Kind? = none, category: Text? = none, merchant: Text? = none }

// One thing that can be clicked.
pub type Pick = kind(Kind) | category(Text) | merchant(Text)

pub fn Pick.label(self) -> Text {
  match self {
    :kind(kind) => kind.label
    :category(name) | :merchant(name) => name
  }
}

pub fn Focus.picks(self) -> List<Pick> {
  var picks = List<Pick>()
  if @kind is some(kind) { picks.push(:kind(kind)) }
  if @category is some(name) { picks.push(:category(name)) }
  if @merchant is some(name) { picks.push(:merchant(name)) }
  picks
}

// A pick replaces another of its sort, and a second click takes it away.
pub fn Focus.toggled(self, pick: Pick) -> Focus {
  is_new = not @picks().has(pick)
  match pick {
    :kind(kind) => Focus { ..self, kind: if is_new { kind } else { none } }
    :category(name) => Focus { ..self, category: if is_new { name } else { none } }
    :merchant(name) => Focus { ..self, merchant: if is_new { name } else { none } }
  }
}

fn Focus.takes_in(self, source: Source) -> Bool {
  (@kind is none or @kind == source.kind())
    and (@category is none or @category == source.category)
    and (@merchant is none or @merchant == source.merchant)
}

pub fn Focus.narrow(self, books: Books) -> Books {
  Books { period: books.period, streams: books.streams.filter(it => @takes_in(it.source)) }
}

// One line of the ordinary month, with the average that one-time purchases add on top.
pub data Share { pick: Pick, ordinary: Split, one_time: Int }

// The other categories stay in the list when one is picked, so that they can be picked in turn.
pub fn Focus.by_category(self, books: Books) -> List<Share> {
  shares(Focus { ..self, category: none }.narrow(books), it => :category(it.category))
}

pub fn Focus.by_merchant(self, books: Books) -> List<Share> {
  shares(Focus { ..self, merchant: none }.narrow(books), it => :merchant(it.merchant))
}

pub fn Focus.by_kind(self, books: Books) -> List<Share> {
  Kind.all.map(kind => share_of(:kind(kind), Focus { ..self, kind }.narrow(books)))
}

fn shares(books: Books, pick_for: fn(Source) -> Pick) -> List<Share> {
  books.streams
    .group_by(it => pick_for(it.source))
    .map((pick, streams) => share_of(pick, Books { period: books.period, streams }))
    .sorted_by(it => (-it.ordinary.total(), -it.one_time, it.pick.label()))
}

fn share_of(pick: Pick, books: Books) -> Share {
  Share { pick, ordinary: books.ordinary(), one_time: books.one_time_average() }
}
