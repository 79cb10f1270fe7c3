// How amounts and dates are written on the page.
import time
import ../household
import ../reading/dates { month_names }

pub fn money(cents: Int) -> Text { money_in(household.currency, cents) }

pub fn money_in(currency: Str, cents: Int) -> Text {
  sign = if cents < 0 { "−" } else { "" }
  "{sign}{currency}{(cents.abs() / 100).with_commas()}.{(cents.abs() % 100).zero_pad(2)}"
}

// Rounded to the dollar, for where there's little room.
pub fn rough_money(cents: Int) -> Text {
  sign = if cents <= -50 { "−" } else { "" }
  "{sign}{household.currency}{((cents.abs() + 50) / 100).with_commas()}"
}

pub fn signed_money(cents: Int) -> Text {
  if cents > 0 { "+{money(cents)}" } else { money(cents) }
}

pub fn month_name(month: time.YearMonth) -> Text { "{month_names[month.month - 1]} {month.year}" }

pub fn short_month(month: time.YearMonth) -> Text { month_names[month.month - 1].first_bytes(3) }

pub fn day_name(date: time.Date) -> Text {
  "{short_month(date.year_month())} {date.day}, {date.year}"
}

// A length for a bar, as a percentage of the longest that it could be.
pub fn percent_of(part: Int, whole: Int) -> F64 {
  if whole <= 0 { 0.0 } else { (F64(part) * 10_000.0 / F64(whole)).round() / 100.0 }
}
