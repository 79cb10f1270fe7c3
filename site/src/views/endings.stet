// Says which accounts end well before the others, and asks whether that's all there is. Says too
// what becomes of the payments to a card whose export is short.
import time
import ../household
import ../rules/stream { Stream }
import ./words { day_name, money }

pub view EarlyEndings() {
  for account, last in household.endings {
    name = household.account_name(account)
    is_missing = household.missing.has(account)
    <div class="ending" class.alert={is_missing} role="group" aria-label={name}>
      if is_missing {
        <p>
          <b>"{name} ends on {day_name(last)}."</b>
          " Its bills and habits count as they stood then. Add a later export, or tick this if "
          "it's closed or idle."
        </p>
      } else {
        <p class="muted">"{name} is closed or idle."</p>
      }
      <label>
        <input
          type="checkbox"
          checked={not is_missing}
          on.change={household.set_nothing_since(account, checked)}
        />
        "Nothing since"
      </label>
    </div>
  }
}

pub view CardPayments() {
  for card, amounts in amounts_by_card(household.books.streams) {
    payments = "{amounts.size.with_noun("payment", "payments")} to it, for {money(amounts.sum())}"
    <p class="alert card-payments">
      <span>
        <b>"{household.account_name(card)}'s rows don't cover {payments}."</b>
        " Such a payment counts in the month it was paid in. It adds nothing to the ordinary month, "
        "which already has that account's own bills and habits."
      </span>
    </p>
  }
}

fn amounts_by_card(streams: [Stream]) -> Map<Int, List<Int>> {
  var amounts = Map<Int, List<Int>>()
  for stream in streams {
    :card_payment(paid) = stream.source.pattern else continue
    amounts.get_or_insert(paid.card, []).append(stream.purchases().map(it => it.cents()))
  }

  amounts
}

pub view MissingAccounts(month: time.YearMonth) {
  for account, last in household.missing {
    if last >= month.last_day() { continue }
    extent = if last < month.first_day() { "this month" } else { "part of this month" }
    " {household.account_name(account)} is missing from {extent}, since it ends on {day_name(last)}."
  }
}
