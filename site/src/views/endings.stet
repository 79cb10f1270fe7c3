// Says which accounts end well before the others, and asks whether that's all there is.
import time
import ../household
import ./words { day_name }

pub view EarlyEndings() {
  for account, last in household.endings {
    name = household.account_name(account)
    is_missing = household.missing.has(account)
    <div class="ending" class.alert={is_missing} role="group" aria-label={name}>
      if is_missing {
        <p>
          <b>"{name} ends on {day_name(last)}."</b>
          " Its bills and habits count as they stood then. Add a later export, or tick this if "
          "it's closed or idle."
        </p>
      } else {
        <p class="muted">"{name} is closed or idle."</p>
      }
      <label>
        <input
          type="checkbox"
          checked={not is_missing}
          on.change={household.set_nothing_since(account, checked)}
        />
        "Nothing since"
      </label>
    </div>
  }
}

pub view MissingAccounts(month: time.YearMonth) {
  for account, last in household.missing {
    if last >= month.last_day() { continue }
    extent = if last < month.first_day() { "this month" } else { "part of this month" }
    " {household.account_name(account)} is missing from {extent}, since it ends on {day_name(last)}."
  }
}
