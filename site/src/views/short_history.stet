// Says which bills a statement is too short to show.
import ../household
import ./records { go_to_transactions }

const months_to_see_monthly_bills = 3
const months_to_see_yearly_bills = 24

pub view ShortHistory() {
  months = household.books.period.months().size

  if months >= months_to_see_yearly_bills { return }
  <p class="alert short-history">
    if months < months_to_see_monthly_bills {
      "A monthly bill takes three payments to find, so yours count as one-time until you add more months."
    } else {
      <span>
        "With less than two years here, a yearly bill that's been paid only once counts as one-time, "
        "until you set that purchase to “a yearly bill” in the table of transactions. "
        <button class="link" on.click={go_to_transactions()}>"Go to the table"</button>
      </span>
    }
  </p>
}
