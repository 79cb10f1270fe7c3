// Turns a bank's description, such as "SQ *BLUE DOOR COFFEE #0412", into a name that's the same
// every time. Otherwise each payment of a bill would seem to go to a new merchant.
import unicode
import ./dates { month_names, without_dates }
import ./income { refund_words }
import ./letters { letters_of }

const bank_words: List<Text> = [
  "sq", "tst", "pp", "paypal", "pos", "ach", "debit", "checkcard", "card", "purchase", "recurring",
  "payment", "to", "from",
]

pub fn merchant_name(description: Str) -> Text {
  spaced = description.replace("*", " ")
  dated = unicode.words(spaced)
  undated = without_dates(dated)
  words = undated.filter(word => not refund_words.has(letters_of(word)))
  start = words.find_where(starts_a_name) else {
    rest = undated.filter(it => not letters_of(it).is_empty())
    return if undated.size == dated.size or rest.is_empty() {
      unicode.trim(description)
    } else {
      rest.join(" ")
    }
  }

  var name: Text = words[start]
  for word in words[start + 1..] {
    if not changes_each_time(word) { name.add(" {word}") }
  }

  if is_shouted(name) { title_case(name) } else { name }
}

// Names with the same key are one merchant.
pub fn merchant_key(name: Str) -> Text {
  letters = letters_of(name)
  if letters.is_empty() { name } else { letters }
}

// A name may begin with a digit or two, as 7-Eleven's does, but not with a date such as 1/5.
fn starts_a_name(word: Str) -> Bool {
  if word.size == 3 and word[0].is_digit() and word[1] is '/' | '-' | '.' and word[2].is_digit() {
    return false
  }

  key = letters_of(word)
  not key.is_empty() and not bank_words.has(key) and word.bytes.count(it => it.is_digit()) <= 2
}

// Reference numbers, dates, dashes between them, and the month in "Rent March".
fn changes_each_time(word: Str) -> Bool {
  key = letters_of(word)
  word.bytes.any(it => it.is_digit())
    or (key.is_empty() and word != "&")
    or month_names.any(it => it.equals_no_case_ascii(key))
}

// A short name in capitals is probably initials.
fn is_shouted(name: Str) -> Bool { name.char_count() > 4 and name == unicode.upper(name) }

fn title_case(name: Str) -> Text {
  var title = "", starts_word = true
  for char in name.chars {
    title.push_char(if starts_word { char } else { unicode.lower_char(char) })
    starts_word = char is ' ' | '-'
  }

  title
}
