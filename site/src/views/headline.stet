import ../selection
import ./words { money, signed_money }

pub view Headline() {
  live subject = if selection.picks.is_empty() {
    ""
  } else {
    " of {selection.picks.map(it => it.label()).join(" · ")}"
  }

  live at_latest_prices = selection.books.at_latest_prices()
  live rise = @at_latest_prices - selection.ordinary.total()

  <section class="headline" aria-label="Summary">
    <p class="answer" role="status">
      <span>"An ordinary month{@subject} costs "</span>
      <strong>{money(selection.ordinary.total())}</strong>
    </p>
    <dl>
      <Figure title="At the latest prices" amount={money(@at_latest_prices)}>
        if @rise > 0 {
          "Recent rises add {money(@rise)} a month"
        } else if @rise < 0 {
          "Recent cuts save {money(-@rise)} a month"
        } else {
          "The same as at the usual prices"
        }
      </Figure>
      <Figure title="Of that, set aside" amount={money(selection.books.to_set_aside())}>
        "each month, for the yearly bills"
      </Figure>
      <Figure title="One-time, on top" amount={signed_money(selection.books.one_time_average())}>
        "a month, on average lately"
      </Figure>
    </dl>
  </section>
}

view Figure(title: Str, amount: Str, children: view()) {
  <div><dt>{title}</dt><dd class="figure">{amount}</dd><dd>children()</dd></div>
}
