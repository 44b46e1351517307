// When two names count as the same.
import text_search
import unicode

// People type on phones, and often leave out accents. So names that differ only in capitals,
// accents or spaces have the same key.
pub fn key(name: Str) -> Text {
  var letters = ""
  for letter in text_search.fold(unicode.name_key(name)).chars {
    if not letter.is_space() { letters.push_char(letter) }
  }

  letters
}

expect key(" Papelão  ONDULADO") == key("papelao ondulado")
expect key("PET 1") == key("PET\u{a0}1")
expect key("PET 1") != key("PET 2")
