// Puts a month's explanation into words.
import ../rules/months { Month }
import ../rules/reasons { Cause, Reason }
import ./words { money }

pub table title_of(cause: Cause, is_saving: Bool) -> Str {
  :timing | _     => "Timing"
  :prices | false => "Higher prices"
  :prices | true  => "Lower prices"
  :extra  | false => "Real extra spending"
  :extra  | true  => "Less spending"
}

pub fn verdict(month: Month, ordinary: Int) -> Text {
  excess = month.paid.total() - ordinary
  if excess == 0 { return "That's exactly an ordinary month." }

  is_saving = excess < 0
  main_cause = Cause.all.max_by(it => if is_saving { -month.due_to(it) } else { month.due_to(it) })
    else panic("there are three causes")
  comparison = if is_saving { "less" } else { "more" }
  reason = title_of(main_cause, is_saving).lower_ascii()
  "That's {money(excess.abs())} {comparison} than an ordinary month. The main reason is {reason}."
}

pub fn note_on(reason: Reason) -> Text {
  match reason.why {
    :payments_due(0) => "no payment fell in this month"
    :payments_due(1) if reason.cents > 0 => "covers other months too"
    :payments_due(count) => "{count.with_noun("payment", "payments")} fell in this month"
    :refund_in_other_month => if reason.cents > 0 {
      "refunded in a later month"
    } else {
      "refund for an earlier month"
    }
    :part_of_month => "only part of the month is here"
    :account_missing => "its account is missing"
    :card_paid_after_export | :card_paid_before_export => "stands in for its card's missing rows"
    :price_differs(paid, usual) | :habit_differs(paid, usual) =>
      "{money(paid)}, usually {money(usual)}"
    :one_time => if reason.cents > 0 { "one-time" } else { "refund with no matching purchase" }
    :category_differs => "against the usual, at various places"
    :bill_refunded => "refunded"
    :not_started => "hadn't started yet"
    :paused => "was paused"
    :since_stopped => "has since stopped"
  }
}
