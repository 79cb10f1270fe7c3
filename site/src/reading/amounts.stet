// Reads amounts as banks write them, such as -$1,234.50, (12.00) and 1.234,50 €.

pub const currency_signs: List<Text> = ["$", "€", "£"]

// Anything longer is an account or reference number, and a column of them could overflow a total.
const most_whole_digits = 9

pub fn read_cents(cell: Str) -> Int? {
  var text = cell.upper_ascii().replace("−", "-")
  for mark in currency_signs { text = text.replace(mark, "") }
  for space in [" ", "\u{a0}", "\u{202f}"] { text = text.replace(space, "") }

  if without_minus(text) is some(digits) { return -(try unsigned_cents(digits)) }
  unsigned_cents(text.strip_prefix("+") else text.strip_suffix("DR") else text)
}

fn without_minus(text: Str) -> Str? {
  text.strip_prefix("-")
    else text.strip_suffix("-")
    else text.strip_suffix("CR")
    else text.strip_prefix("(")?.strip_suffix(")")
}

// A comma is a decimal mark only if one or two digits follow it.
fn unsigned_cents(text: Str) -> Int? {
  if text.cut_last(',') is (whole, some(fraction)) and fraction.size <= 2 {
    return cents_of(whole, '.', fraction)
  }

  (whole, fraction) = text.cut('.')
  cents_of(whole, ',', fraction else "")
}

fn cents_of(whole: Str, group_mark: Ascii, fraction: Str) -> Int? {
  if fraction.size > 2 or (whole.is_empty() and fraction.is_empty()) { return none }
  var digits = ""
  for at, group in whole.split(group_mark).list() {
    if at > 0 and group.size != 3 { return none }
    digits.add(group)
  }

  if digits.size > most_whole_digits { return none }
  "{digits}{fraction.pad_end(2, fill: '0')}".parse_digits(10)
}
