// Reads dates as banks write them, such as 2026-03-05, 3/5/26, 5 Mar 2026 and March 5, 2026.
import json { Json }
import time

pub type DateOrder = month_first | day_first
pub DateOrder is Json

pub const month_names: List<Text> = [
  "January", "February", "March", "April", "May", "June", "July", "August", "September", "October",
  "November", "December",
]

// A time of day after the date is ignored.
pub fn read_date(cell: Str, order: DateOrder) -> time.Date? {
  var spaced = cell.lower_ascii()
  for mark in ["-", "/", ".", ","] { spaced = spaced.replace(mark, " ") }

  [first, second, rest, ..] = spaced.words().list() else return none
  third = rest.cut('t').0
  if first.size == 4 and first[0].is_digit() { return date_of(first, second, third) }
  is_day_first = first[0].is_digit() and (order == :day_first or not second[0].is_digit())
  if is_day_first { date_of(third, second, first) } else { date_of(third, first, second) }
}

// The order in which more of the dates can be read, if there is one.
pub fn order_shown_by(cells: [Text]) -> DateOrder? {
  lead = fit(cells, :day_first) - fit(cells, :month_first)
  if lead == 0 { none } else if lead > 0 { :day_first } else { :month_first }
}

fn fit(cells: [Text], order: DateOrder) -> Int {
  cells.count(it => read_date(it, order) is not none)
}

fn date_of(year: Str, month: Str, day: Str) -> time.Date? {
  if day.size > 2 { return none }
  time.Date.of(try year_number(year), try month_number(month), try day.parse_digits(10))
}

fn year_number(text: Str) -> Int? {
  year = try text.parse_digits(10)
  if text.size == 2 { 2000 + year } else if 1900 <= year < 2200 { year } else { none }
}

fn month_number(text: Str) -> Int? {
  if text.size < 3 { return text.parse_digits(10) }
  month_names.find_where(it => it.lower_ascii().starts_with(text)).map(at => at + 1)
}
