// How an item is described. The page draws a picture of it from its shape and its tint, so that a
// sorter can find it without reading.
import unicode

pub type Material = plastic | paper | metal | glass | other

pub type Shape =
  | bottle
  | jug
  | tub
  | cup
  | cap
  | bag
  | box
  | sheets
  | carton
  | can
  | jar
  | wire
  | lump

pub type Tint = clear | white | gray | black | brown | green | blue | red | yellow | mixed

// A form shows the message that follows each `where`.
pub type Name = Text
  where not unicode.trim(it).is_empty() and it.char_count() <= 60,
    "Enter a name of up to 60 characters."

pub type Remark = Text where it.char_count() <= 500, "Keep this to 500 characters."

// `hint` says how to tell the item from others that look like it.
pub data Description {
  name: Name,
  material: Material = :plastic,
  shape: Shape = :bottle,
  tint: Tint = :clear,
  hint: Remark = "",
}
