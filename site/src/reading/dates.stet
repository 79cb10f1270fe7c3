// Reads dates as banks write them, such as 2026-03-05, 3/5/26, 5 Mar 2026 and March 5, 2026.
import json { Json }
import time
import unicode

pub type DateOrder = month_first | day_first
pub DateOrder is Json

pub const month_names: List<Text> = [
  "January", "February", "March", "April", "May", "June", "July", "August", "September", "October",
  "November", "December",
]

// A time of day after the date is ignored.
pub fn read_date(cell: Str, order: DateOrder) -> time.Date? {
  var spaced = cell.lower_ascii()
  for mark in ["-", "/", ".", ","] { spaced = spaced.replace(mark, " ") }

  [first, second, rest, ..] = spaced.words().list() else return none
  third = rest.cut('t').0
  if first.size == 4 and first[0].is_digit() { return date_of(first, second, third) }
  is_day_first = first[0].is_digit() and (order == :day_first or not second[0].is_digit())
  if is_day_first { date_of(third, second, first) } else { date_of(third, first, second) }
}

// The order in which more of the dates can be read, if there is one.
pub fn order_shown_by(cells: [Text]) -> DateOrder? {
  lead = fit(cells, :day_first) - fit(cells, :month_first)
  if lead == 0 { none } else if lead > 0 { :day_first } else { :month_first }
}

fn fit(cells: [Text], order: DateOrder) -> Int {
  cells.count(it => read_date(it, order) is not none)
}

fn date_of(year: Str, month: Str, day: Str) -> time.Date? {
  if day.size > 2 { return none }
  time.Date.of(try year_number(year), try month_number(month), try day.parse_digits(10))
}

fn year_number(text: Str) -> Int? {
  year = try text.parse_digits(10)
  if text.size == 2 { 2000 + year } else if 1900 <= year < 2200 { year } else { none }
}

fn month_number(text: Str) -> Int? {
  if text.size < 3 { return text.parse_digits(10) }
  month_names.find_where(it => it.lower_ascii().starts_with(text)).map(at => at + 1)
}

const month_words: List<Text> =
  month_names.map(it => it.lower_ascii()).flat_map(it => [Text(it), Text(it[..3])]) + [Text("sept")]

// What a word of a description could be in a date. 05JAN26 is a `whole` date by itself.
type Part = day | month | year | of | whole | other

// Takes out each month that has a day beside it, with that day and any year.
pub fn without_dates(words: [Str]) -> List<Str> {
  parts = words.map(part_of)
  var is_date = parts.map(it => it == :whole)
  for at, part in parts {
    if part != :month { continue }
    before = match parts[..at] {
      [.., :day, :of] => 2
      [.., :day] => 1
      [.., :year] if words[at - 1].size == 4 and parts.get(at + 1) == :day => 1
      else => 0
    }

    after = match parts[at + 1..] {
      [:day, :day | :year, ..] if before == 0 => 2
      [:day, ..] => 1
      [:year, ..] if before > 0 => 1
      else => 0
    }

    if before + after > 0 { is_date[at - before..at + after + 1].fill(true) }
  }

  List.filled_by(words.size, at => at).filter(at => not is_date[at]).map(at => words[at])
}

fn part_of(word: Str) -> Part {
  if word.has('#') { return :other }
  lower = word.lower_ascii()

  // Most words are only letters, and every row's are looked at.
  if lower.bytes.all(it => it is 'a'..='z') {
    return if month_words.has(lower) { :month } else if lower == "of" { :of } else { :other }
  }

  numbers = unicode.split_where(lower, it => not it.is_digit()).filter(it => not it.is_empty())
  names = unicode
    .split_where(lower, it => not unicode.is_letter(it))
    .filter(it => not it.is_empty() and (numbers.is_empty() or it is not "st" | "nd" | "rd" | "th"))
  has_day = numbers.any(it => it.size <= 2 and 1 <= (it.parse_digits(10) else 0) <= 31)
  match names {
    [name] if month_words.has(name) and has_day => :whole
    [name] if month_words.has(name) and numbers.is_empty() => :month
    [] if has_day and (numbers.size == 1 or word.has(',')) => :day
    [] if numbers is [number] and year_number(number) is not none => :year
    else => :other
  }
}
