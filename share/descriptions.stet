// How an item is described. The page draws a picture of it from its shape and its tint, so that a
// sorter can find it without reading.
import unicode

pub type Material = plastic | paper | metal | glass | other

pub type Shape =
  | bottle
  | jug
  | tub
  | cup
  | cap
  | bag
  | box
  | sheets
  | carton
  | can
  | jar
  | wire
  | lump

pub type Tint = clear | white | gray | black | brown | green | blue | red | yellow | mixed

// A form shows the message that follows each `where`.
pub type Name = Text
  where not unicode.trim(it).is_empty() and it.char_count() <= 60,
    "Enter a name of up to 60 characters."

// Whether a character draws nothing.
pub fn is_blank(it: Char) -> Bool {
  it.is_space()
    or unicode.is_default_ignorable(it)
    or unicode.category(it) is :control
    or is_other_blank(it)
}

// No property of Unicode's picks these out.
table is_other_blank(it: Char) -> Bool {
  '\u{2800}'                 => true  // the Braille cell with no dots
  '\u{fff9}'..='\u{fffc}'    => true  // what's left of a pasted note or picture
  '\u{13430}'..='\u{1343f}'  => true  // these lay out hieroglyphs
  '\u{13441}' or '\u{13442}' => true  // and these are blank ones
  '\u{16fe4}'                => true  // the Khitan filler
  '\u{1d159}'                => true  // a musical note with no head
  else                       => false
}

// Whether a name has a letter or a digit that can be seen, in any alphabet. This isn't part of the
// type, since names were once saved without it.
pub fn is_readable(name: Str) -> Bool {
  for it in name.chars {
    // Unicode counts the Hangul fillers and two blank hieroglyphs as letters.
    if not is_blank(it) and (unicode.is_letter(it) or unicode.is_digit(it)) { return true }
  }

  false
}

pub type Remark = Text where it.char_count() <= 500, "Keep this to 500 characters."

// `hint` says how to tell the item from others that look like it.
pub data Description {
  name: Name,
  material: Material = :plastic,
  shape: Shape = :bottle,
  tint: Tint = :clear,
  hint: Remark = "",
}
