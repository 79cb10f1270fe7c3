// What the page can and can't tell, in the reader's words.
import ../household
import ./records { go_to_transactions }

const months_to_see_monthly_bills = 3
const months_to_see_yearly_bills = 24

pub view ShortHistory() {
  months = household.books.period.months().size

  if months >= months_to_see_yearly_bills { return }
  <p class="alert short-history">
    if months < months_to_see_monthly_bills {
      "A monthly bill takes three payments to find, so yours count as one-time until you add more months."
    } else {
      <span>
        "With less than two years here, a yearly bill that's been paid only once counts as one-time, "
        "until you set that purchase to “a yearly bill” in the table of transactions. "
        <button class="link" on.click={go_to_transactions()}>"Go to the table"</button>
      </span>
    }
  </p>
}

pub view Method() {
  <footer>
    <p>
      <b>"Bills"</b>
      "keep a rhythm, give or take a few days. Each counts at its usual price over its last year, "
      "spread evenly across the months."
    </p>
    <p>
      <b>"Timing"</b>
      "is money that only moved between months: a yearly bill, a fifth Friday, a payment that "
      "slipped, or a refund that came later."
    </p>
    <p>
      <b>"Prices"</b>
      "are bills that cost more or less than usual. A statement can't tell a cold month's gas from "
      "a rise, so both count."
    </p>
    <p>
      <b>"Extra spending"</b>
      "is the rest: one-time purchases, habits above their average, and anything that has started, "
      "paused or stopped."
    </p>
  </footer>
}
