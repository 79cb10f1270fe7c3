// Lets text be compared whatever its capitals and punctuation.
import unicode

pub fn letters_of(name: Str) -> Text {
  var key = ""
  for char in unicode.name_key(name).chars {
    if unicode.is_word_char(char) { key.push_char(char) }
  }

  key
}

// Anything but a letter ends a word, so some of these may be empty.
pub fn words_of(text: Str) -> List<Str> {
  unicode.split_where(text, char => not unicode.is_letter(char))
}
