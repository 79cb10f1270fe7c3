// Says what becomes of the payments to a card whose export is short.
import ../household
import ../rules/stream { Stream }
import ./words { money }

pub view CardPayments() {
  for card, amounts in amounts_by_card(household.books.streams) {
    payments = "{amounts.size.with_noun("payment", "payments")} to it, for {money(amounts.sum())}"
    <p class="alert card-payments">
      <span>
        <b>"{household.account_name(card)}'s rows don't cover {payments}."</b>
        " Such a payment counts in the month it was paid in. It adds nothing to the ordinary month, "
        "which already has that account's own bills and habits."
      </span>
    </p>
  }
}

fn amounts_by_card(streams: [Stream]) -> Map<Int, List<Int>> {
  var amounts = Map<Int, List<Int>>()
  for stream in streams {
    :card_payment(paid) = stream.source.pattern else continue
    amounts.get_or_insert(paid.card, []).append(stream.purchases().map(it => it.cents()))
  }

  amounts
}
