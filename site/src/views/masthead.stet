import icons { Icon }
import widgets/dialog
import ../household
import ./paste_dialog { PasteDialog }
import ./words { day_name }

pub view Masthead() {
  var is_pasting = false

  <header>
    <hgroup>
      <h1><Icon name={icons.calendar_sync}/>"The Ordinary Month"</h1>
      <Provenance/>
    </hgroup>
    <div class="row">
      if household.is_made_up {
        <button class="ghost" on.click={household.make_up_another()}>
          <Icon name={icons.dices}/>"Another family"
        </button>
      }
      if household.has_own_saved {
        <button class="ghost" on.click={await forget()}>
          <Icon name={icons.trash}/>"Forget mine"
        </button>
      }
      <button class="primary" on.click={@is_pasting = true}>
        <Icon name={icons.clipboard_paste}/>
        if household.is_made_up { "Paste your own" } else { "Edit transactions" }
      </button>
    </div>
  </header>
  if @is_pasting { <PasteDialog on.close={@is_pasting = false}/> }
}

view Provenance() {
  <p class="provenance">
    if household.is_made_up { "A made-up family's " } else { "Your " }
    {household.transaction_count.with_noun("transaction", "transactions")}
    if household.transaction_count > 0 {
      period = household.books.period
      ", {day_name(period.first)} to {day_name(period.last)}"
    }
    if household.left_out_count > 0 {
      " ({household.left_out_count.with_noun("row", "rows")} left out)"
    }
  </p>
}

fn forget() {
  is_sure = await dialog.confirm(
    "Forget your transactions?",
    detail: "They'll be erased from this browser, and a made-up family will take their place.",
    accept: "Forget them",
    is_destructive: true,
  )
  if is_sure { household.use_pasted(none) }
}
