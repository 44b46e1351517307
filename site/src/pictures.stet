// The drawing of an item, and the words for what it shows.
import messages
import ../../share/descriptions { Material, Shape, Tint }
import ../../src/items { Item }

pub view Picture(shape: Shape, tint: Tint) {
  <svg class="picture tint-{tint.name}" viewBox="0 0 48 48" aria-hidden="true">
    <path class="body" d={outline(shape)}/>
    if tint is :mixed {
      <circle cx="20" cy="25" r="2.6" class="spot-1"/>
      <circle cx="27.5" cy="27" r="2.6" class="spot-2"/>
      <circle cx="22.5" cy="32" r="2.6" class="spot-3"/>
    }
    <path d={creases(shape)}/>
  </svg>
}

table outline(shape: Shape) -> Literal {
  :bottle => "M21 4h6v6c0 3 6 5 6 11v20q0 3-3 3H18q-3 0-3-3V21c0-6 6-8 6-11z"
  :jug    => "M15 5h8v5h6q9 0 9 9v21q0 3-3 3H13q-3 0-3-3V19l5-8z"
  :tub    => "M5 13h38v6h-3l-3 17q-.5 3-3 3H14q-2.5 0-3-3L8 19H5z"
  :cup    => "M10 8h28v4h-2l-4 30H16l-4-30h-2z"
  :cap    => "M8 19c0-8 32-8 32 0v11c0 9-32 9-32 0z"
  :bag    => "M12 5h6q0 11 6 11t6-11h6l3 34q0 4-4 4H13q-4 0-4-4z"
  :box    => "M24 6l18 8v20l-18 9-18-9V14z"
  :sheets => "M11 5h18l9 9v29H11z"
  :carton => "M17 4h14v5l4 7v28H13V16l4-7z"
  :can    => "M16 7h16l2 5v26l-2 4H16l-2-4V12z"
  :jar    => "M14 6h20v6h-2q5 3 5 8v19q0 4-4 4H15q-4 0-4-4V20q0-5 5-8h-2z"
  :wire   => "M23 7a17 17 0 1 0 .01 0zm0 10a7 7 0 1 1-.01 0z"
  :lump   => "M9 19l9-10 11 2 10 7 3 12-8 10-17-1-11-9z"
}

table creases(shape: Shape) -> Literal {
  :bottle => "M21 8h6M15 21h18M15 37h18"
  :jug    => "M15 10h8M28 15q5 0 5 5v2"
  :tub    => "M8 19h32"
  :cup    => "M12 12h24M13 18h22"
  :cap    => "M8 19c0 8 32 8 32 0M13 27v5M35 27v5"
  :bag    => "M15 20l-1 16M33 20l1 16"
  :box    => "M6 14l18 9 18-9M24 23v20M15 10l18 8.5v6"
  :sheets => "M29 5v9h9M16 14h7M16 20h17M16 38h17"
  :carton => "M17 9h14M13 16h22M13 38h22"
  :can    => "M14 12h20M14 38h20M22 7l3-3"
  :jar    => "M16 12h16M11 37h26"
  :wire   => "M23 12a12 12 0 1 0 12 12M23 41h21"
  :lump   => "M18 9l3 9 18 0M9 19l5 8"
}

table Say                      | text: Literal? {
  material(material: Material) | `{material, select, plastic {Plastic} paper {Paper} metal {Metal} glass {Glass} other {Other}}`
  shape(shape: Shape)          | `{shape, select, bottle {Bottle} jug {Jug} tub {Tub} cup {Cup} cap {Cap} bag {Bag} box {Box} sheets {Sheets} carton {Carton} can {Can} jar {Jar} wire {Wire} other {Piece}}`
  tint(tint: Tint)             | `{tint, select, clear {Clear} white {White} gray {Gray} black {Black} brown {Brown} green {Green} blue {Blue} red {Red} yellow {Yellow} other {Colored}}`
}

Say is translated

pub fn material_name(material: Material) -> Text { say(:material(material)) }
pub fn shape_name(shape: Shape) -> Text { say(:shape(shape)) }
pub fn tint_name(tint: Tint) -> Text { say(:tint(tint)) }

pub view MaterialTag(material: Material) {
  <span class="material material-{material.name}">{material_name(material)}</span>
}

pub view ItemName(item: Item) {
  <a class="item-name" href="/items/{item.id}">
    <Picture shape={item.description.shape} tint={item.description.tint}/>
    <span>{item.description.name}</span>
  </a>
}
