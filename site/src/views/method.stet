// What the page can and can't tell, in the reader's words.

pub view Method() {
  <footer>
    <p>
      <b>"Bills"</b>
      "keep a rhythm, give or take a few days. Each counts at its usual price over its last year, "
      "spread evenly across the months."
    </p>
    <p>
      <b>"Timing"</b>
      "is money that only moved between months: a yearly bill, a fifth Friday, a payment that "
      "slipped, or a refund that came later."
    </p>
    <p>
      <b>"Prices"</b>
      "are bills that cost more or less than usual. A statement can't tell a cold month's gas from "
      "a rise, so both count."
    </p>
    <p>
      <b>"Extra spending"</b>
      "is the rest: one-time purchases, habits above their average, and anything that has started, "
      "paused or stopped."
    </p>
  </footer>
}
