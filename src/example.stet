// An example that a coordinator can load into an empty guide. Its buyers are made up, but its items
// are common ones, and can be kept.
import calls
import server/backend { Tx }
import ../share/descriptions { Description, Material, Shape, Tint }
import ./access
import ./buyers { Details }
import ./grades
import ./naming
import ./state { Answer, Choice, Grading, Item, State }

pub type Language = english | portuguese

// A text is in English and then in Portuguese, with a "|" between them if they differ.
fn in_language(both: Str, language: Language) -> Text {
  (english, portuguese) = both.cut('|')
  if language is :english { english } else { portuguese else english }
}

table Thing    | label: Str                               | material: Material | shape: Shape | tint: Tint {
  clear_pet    | "Clear bottles|Garrafa PET transparente" | :plastic           | :bottle      | :clear
  blue_pet     | "Blue water bottles|Garrafa PET azul"    | :plastic           | :bottle      | :blue
  green_pet    | "Green bottles|Garrafa PET verde"        | :plastic           | :bottle      | :green
  oil_pet      | "Cooking oil bottles|Garrafa de óleo"    | :plastic           | :bottle      | :yellow
  white_jugs   | "White jugs|Frasco branco"               | :plastic           | :jug         | :white
  colored_jugs | "Colored jugs|Frasco colorido"           | :plastic           | :jug         | :mixed
  white_tubs   | "White tubs|Pote branco"                 | :plastic           | :tub         | :white
  colored_tubs | "Colored tubs|Pote colorido"             | :plastic           | :tub         | :mixed
  caps         | "Bottle caps|Tampinha"                   | :plastic           | :cap         | :red
  trays        | "Cake trays|Bandeja de bolo"             | :plastic           | :tub         | :clear
  foam         | "Foam cups|Copo de isopor"               | :plastic           | :cup         | :white
  cardboard    | "Cardboard|Papelão"                      | :paper             | :box         | :brown
  cereal       | "Cereal boxes|Caixa de cereal"           | :paper             | :box         | :mixed
  office       | "Office paper|Papel branco"              | :paper             | :sheets      | :white
  news         | "Newspaper|Jornal"                       | :paper             | :sheets      | :gray
  cartons      | "Milk cartons|Caixa de leite"            | :paper             | :carton      | :blue
  cans         | "Drink cans|Latinha"                     | :metal             | :can         | :red
  tins         | "Food tins|Lata de conserva"             | :metal             | :can         | :gray
  jars         | "Glass jars|Pote de vidro"               | :glass             | :jar         | :clear
  beer         | "Beer bottles|Garrafa de cerveja"        | :glass             | :bottle      | :brown
}

table hint(thing: Thing) -> Str {
  :clear_pet                   => "Water and soft drinks. Take the cap off.|Água e refrigerante. Tire a tampa."
  :oil_pet                     => "Greasy inside, even when it looks clean.|Engordurada por dentro, mesmo parecendo limpa."
  :white_jugs or :colored_jugs => "Bleach, shampoo and softener.|Água sanitária, xampu e amaciante."
  :white_tubs or :colored_tubs => "Margarine and ice cream.|Margarina e sorvete."
  :tins                        => "A magnet sticks to them.|O ímã gruda."
  else                         => ""
}

// A buyer doesn't buy what isn't in their `grades`, unless it's in `not_asked`.
data Firm { name: Text, is_chosen: Bool, grades: List<(Text, List<Thing>)>, not_asked: List<Thing> }

const firms: List<Firm> = [
  Firm {
    name: "Recicla Vale",
    is_chosen: true,
    grades: [
      ("PET", [:clear_pet, :blue_pet, :green_pet, :oil_pet]),
      (
        "Hard plastic|Plástico duro",
        [:white_jugs, :colored_jugs, :white_tubs, :colored_tubs, :caps],
      ),
      ("Mixed paper|Papel misto", [:cardboard, :cereal, :office, :news]),
      ("Aluminum|Alumínio", [:cans]),
      ("Steel|Ferro", [:tins]),
      ("Glass|Vidro", [:jars, :beer]),
    ],
    not_asked: [:trays, :cartons],
  },
  Firm {
    name: "Plásticos Aurora",
    is_chosen: true,
    grades: [
      ("Clear PET|PET cristal", [:clear_pet, :blue_pet]),
      ("Colored PET|PET colorido", [:green_pet, :oil_pet]),
      ("HDPE|PEAD", [:white_jugs, :colored_jugs]),
      ("PP", [:white_tubs, :colored_tubs, :caps]),
    ],
    not_asked: [:trays],
  },
  Firm {
    name: "Aparas Paulista",
    is_chosen: false,
    grades: [
      ("Corrugated|Ondulado", [:cardboard]),
      ("White|Branco", [:office]),
      ("Mixed|Misto", [:cereal, :news]),
      ("Cartons|Longa vida", [:cartons]),
    ],
    not_asked: [],
  },
  Firm {
    name: "Sucatas do Zeca",
    is_chosen: false,
    grades: [
      ("Cans|Latinha", [:cans]),
      ("Scrap|Sucata", [:tins]),
      ("Clear glass|Vidro incolor", [:jars]),
      ("Amber glass|Vidro âmbar", [:beer]),
    ],
    not_asked: [:caps],
  },
]

export mutation load(edit db: State, edit tx: Tx, language: Language) {
  access.permit(tx.role, :choose_buyers)
  if db.items.size() > 0 or db.buyers.size() > 0 {
    fail calls.invalid("The example can only be loaded while there are no items or buyers.")
  }

  var item_ids = Map<Thing, Text>(), chosen = List<Text>()
  for thing in Thing.all {
    invariant if (old db).is_valid() { db.is_valid() }
    invariant every _, id in item_ids { db.items.row(id) is not none }

    id = tx.new_id()
    description = describe(thing, language)
    naming.check_readable(description.name)
    db.items.insert(id, Item { description, added_by: tx.user_id })
    item_ids[thing] = id
  }

  for firm in firms {
    invariant if (old db).is_valid() { db.is_valid() }
    invariant every _, id in item_ids { db.items.row(id) is not none }
    invariant every id in chosen { db.buyers.row(id) is not none }

    id = add_firm(edit db, edit tx, firm, item_ids, language)
    if firm.is_chosen { chosen.push(id) }
  }

  db.choose_first(Choice { buyer_ids: chosen, by: tx.user_id, at: tx.now })
}

fn describe(thing: Thing, language: Language) -> Description {
  Description {
    name: in_language(thing.label, language),
    material: thing.material,
    shape: thing.shape,
    tint: thing.tint,
    hint: in_language(hint(thing), language),
  }
}

fn add_firm(
  edit db: State,
  edit tx: Tx,
  firm: Firm,
  item_ids: Map<Thing, Text>,
  language: Language,
) -> Text {
  proved require every _, item_id in item_ids { db.items.row(item_id) is not none }

  id = tx.new_id()
  buyers.save(edit db, tx.role, id, Details { name: firm.name })

  var answers = Map<Thing, Answer>()
  for (name, things) in firm.grades {
    invariant if (old db).is_valid() { db.is_valid() }
    invariant every _, answer in answers {
      answer is :grade(used) and db.grades.row((id, used)) is not none
    }

    grade_id = tx.new_id()
    grades.save(edit db, id, grade_id, in_language(name, language))
    for thing in things { answers[thing] = :grade(copy grade_id) }
  }

  for thing, item_id in item_ids {
    invariant if (old db).is_valid() { db.is_valid() }

    if firm.not_asked.has(thing) { continue }
    answer = answers.get(thing) else Answer.not_bought
    db.add_grading((item_id, id), Grading { answer, by: tx.user_id, at: tx.now })
  }

  id
}
