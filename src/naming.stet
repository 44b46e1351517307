// What makes a name, and when two count as the same.
import calls
import text_search
import unicode
import ../share/descriptions { is_blank, is_readable }

// People type on phones, and often leave out accents. So names that differ only in capitals,
// accents or spaces have the same key. Pasted text may also have characters that can't be seen.
pub fn key(name: Str) -> Text {
  var letters = ""
  for letter in text_search.fold(unicode.name_key(name)).chars {
    if not is_blank(letter) { letters.push_char(letter) }
  }

  letters
}

// Refuses a name that can't be read, unless it's the one that's already saved.
pub fn check_readable(name: Str, saved: Str? = none) {
  if name != saved and not is_readable(name) {
    fail calls.invalid("A name needs at least one letter or digit.", field: "name")
  }
}

expect key(" Papelão  ONDULADO") == key("papelao ondulado")
expect key("PET 1") == key("PET\u{a0}1")
expect key("PET 1") != key("PET 2")
