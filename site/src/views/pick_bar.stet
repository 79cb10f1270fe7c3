// Stays at the top of the window, as a key to the colors and a reminder of what's been picked.
import icons { Icon }
import text_search
import widgets/combobox
import ../household
import ../rules/focus { Focus, Pick }
import ../rules/kinds { Kind }
import ../selection
import ./correction { MerchantCorrection }

const most_suggestions = 10

pub view PickBar() {
  <div class="pick-bar" role="group" aria-label="What's shown" tabindex="-1">
    <div class="pills">
      for pick in selection.picks key pick {
        if pick is :kind(_) { continue }
        <button
          class="plain pill picked"
          aria-label="Remove {pick.label()}"
          on.click={selection.toggle(pick)}
        >
          {pick.label()}<Icon name={icons.x}/>
        </button>
      }
      for kind in Kind.all {
        <button
          class="plain pill"
          aria-label="Only {kind.label}"
          aria-pressed={selection.focus.kind == kind}
          on.click={selection.toggle(:kind(kind))}
        >
          <i class="swatch kind-{kind.name}"></i>{kind.label}
        </button>
      }
    </div>
    if not selection.picks.is_empty() {
      <button class="link" on.click={selection.look_at(Focus {})}>"Show everything"</button>
    }
    <Search/>
    if selection.focus.merchant is some(merchant) { <MerchantCorrection merchant={merchant}/> }
  </div>
  if selection.entries.is_empty() {
    <p class="alert no-match" role="status">
      "No transaction fits what's picked. Remove a pick, or show everything."
    </p>
  }
}

view Search() {
  var typed = ""
  live everything = (
    Focus {}.by_category(household.books) + Focus {}.by_merchant(household.books)
  ).map(it => it.pick)
  live matches = @everything.filter(it => text_search.contains(it.label(), @typed))

  fn jump_to(pick: Pick) {
    selection.look_at(Focus {}.toggled(pick))
    @typed = ""
  }

  <div class="search">
    <combobox.Combobox
      aria-label="Find a merchant or category"
      placeholder="Find a merchant or category"
      no_options="Nothing has that name."
      mode={:auto_highlight}
      text={@typed}
      options={@matches.first_items(most_suggestions)}
      on.input={@typed = value}
      on.pick={jump_to(value)}
    >
      view row(pick) {
        "{pick.label()} "
        if pick is :category(_) { <small class="muted">"category"</small> }
      }
    </combobox.Combobox>
  </div>
}
