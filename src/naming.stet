// What makes a name, and when two count as the same.
import text_search
import unicode

// People type on phones, and often leave out accents. So names that differ only in capitals,
// accents or spaces have the same key. Pasted text may also have characters that can't be seen.
pub fn key(name: Str) -> Text {
  var letters = ""
  for letter in text_search.fold(unicode.name_key(name)).chars {
    if is_seen(letter) { letters.push_char(letter) }
  }

  letters
}

fn is_seen(letter: Char) -> Bool {
  not letter.is_space()
    and not unicode.is_default_ignorable(letter)
    and unicode.category(letter) is not :control
}

// Whether a name has a letter or a digit that can be seen, in any alphabet.
pub fn is_readable(name: Str) -> Bool {
  for it in name.chars {
    // Unicode counts the two blank hieroglyphs as ordinary letters.
    is_blank = not is_seen(it) or it is '\u{13441}' | '\u{13442}'
    if not is_blank and (unicode.is_letter(it) or unicode.is_digit(it)) { return true }
  }

  false
}

expect key(" Papelão  ONDULADO") == key("papelao ondulado")
expect key("PET 1") == key("PET\u{a0}1")
expect key("PET 1") != key("PET 2")
