// The ordinary month, itemized like a till receipt. Each line narrows the page to itself.
import widgets/tabs
import ../household
import ../rules/focus { Share }
import ../rules/kinds { Kind }
import ../rules/split { Split }
import ../selection
import ./words { money, percent_of, signed_money }

const lines_before_folding = 12

table Itemizing | label: Str {
  categories    | "Categories"
  merchants     | "Merchants"
}

table meaning(kind: Kind) -> Str {
  :weekly   => "with fifth weeks evened out"
  :monthly  => "at their usual prices"
  :yearly   => "spread over twelve months"
  :habit    => "what you keep going back for"
  :one_time => "an average, not in the total"
}

pub view Receipt() {
  live kinds = selection.focus.by_kind(household.books)

  <section class="receipt" aria-labelledby="receipt-title">
    <h2 id="receipt-title">"One ordinary month"</h2>
    <p class="hint muted">"Pick any line to see only that."</p>
    <div class="rhythms" role="group" aria-label="Rhythms">
      for at, kind in Kind.all key at {
        <Line share={@kinds[at]}>
          <i class="swatch kind-{kind.name}"></i>
          <small>{meaning(kind)}</small>
        </Line>
      }
    </div>
    <Items/>
    <p class="total">
      <span>
        if selection.picks.is_empty() { "Total" } else { "Total of what's picked" }
      </span>
      <b>{money(selection.ordinary.total())}</b>
    </p>
  </section>
}

view Items() {
  var itemizing = Itemizing.categories
  var shows_all = false
  live shares = match @itemizing {
    :categories => selection.focus.by_category(household.books)
    :merchants => selection.focus.by_merchant(household.books)
  }

  live longest = @shares.map(it => it.ordinary.total() + max(it.one_time, 0)).max() else 0

  <tabs.Tabs
    id="items"
    aria-label="Itemize by"
    items={Itemizing.all}
    selected={@itemizing}
    on.select={@itemizing = value}
  >
    view label(item) { {item.label} }
  </tabs.Tabs>
  <tabs.Panel id="items" class="items">
    for at, share in @shares key share.pick.label() {
      if not @shows_all and at >= lines_before_folding { continue }
      <Line share={share}>
        <Bar split={Split { ..share.ordinary, one_time: share.one_time }} longest={@longest}/>
      </Line>
    }
    if @shares.is_empty() { <p class="muted">"There's nothing to itemize."</p> }
    if @shares.size > lines_before_folding {
      <button class="link" on.click={@shows_all = not @shows_all}>
        if @shows_all { "Show fewer" } else { "Show all {@shares.size}" }
      </button>
    }
  </tabs.Panel>
}

view Line(share: Share, children: view()) {
  live is_on_top = share.ordinary.total() == 0
  live amount = if @is_on_top {
    signed_money(share.one_time)
  } else {
    money(share.ordinary.total())
  }

  <button
    class="plain line"
    aria-label={share.pick.label()}
    aria-description={@amount}
    aria-pressed={selection.picks.has(share.pick)}
    on.click={selection.toggle(share.pick)}
  >
    <span class="name">{share.pick.label()}</span>
    <span class="amount" class.on-top={@is_on_top}>{@amount}</span>
    <span class="under">children()</span>
  </button>
}

view Bar(split: Split, longest: Int) {
  for kind in Kind.all {
    if split.part(kind) <= 0 { continue }
    <i class="length kind-{kind.name}" style.width="{percent_of(split.part(kind), longest)}%"></i>
  }
}
