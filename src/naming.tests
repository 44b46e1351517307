// Every character that has one of these Unicode properties or categories.
fn unseen_characters() -> List<Char> {
  var found = List<Char>()
  for ranges in [
    unicode.property_ranges("White_Space"),
    unicode.property_ranges("Default_Ignorable_Code_Point"),
    unicode.category_ranges("Cc"),
  ] {
    for pair in (ranges else panic("Unicode has it")).chunks(2) {
      for code in pair[0]..=pair[1] { found.push(Char.of(code) else panic("it's a character")) }
    }
  }

  found
}

test "nothing that can't be seen makes a name different, wherever it's put" {
  characters = unseen_characters()
  expect characters.size > 4000
  for it in characters {
    for name in ["{it}Papelão", "Papela{it}\u{303}o", "Papelão{it}"] {
      expect key(name) == key("Papelão")
    }
  }
}

test "a digit or a sign does" {
  keys = ["PET", "PET 1", "PET 2", "PET+", "PET-", "PET 1,5", "PET 15", "PET ★"].map(it => key(it))
  expect Set.of(keys).size == keys.size
}
