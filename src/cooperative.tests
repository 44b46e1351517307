// A small cooperative that the scenes share. Its piles can be worked out by hand from this table.
//
//                    Eco           Vale          Zeca
//     Blue tubs      Tubs          Colored       ?
//     Clear bottles  Clear PET     PET           Plastic
//     Foam           doesn't buy   doesn't buy   doesn't buy
//     Green bottles  Green PET     PET           Plastic
//     Oil bottles    ?             PET           ?
//     Red tubs       Tubs          Colored       Plastic
//     White tubs     Tubs          White         Plastic
import calls { Seen }
import server/scenarios { TestClient }
import ./buyers { add_buyer }
import ./gradings { put_in_grade, send_pick }
import ./items { add_item }
import ./month
import ./people { coordinator }

const answers: List<(Text, List<Text>)> = [
  ("Clear bottles", ["Clear PET", "PET", "Plastic"]),
  ("Green bottles", ["Green PET", "PET", "Plastic"]),
  ("Red tubs", ["Tubs", "Colored", "Plastic"]),
  ("Blue tubs", ["Tubs", "Colored", "?"]),
  ("White tubs", ["Tubs", "White", "Plastic"]),
  ("Oil bottles", ["?", "PET", "?"]),
  ("Foam", ["-", "-", "-"]),
]

pub data Cooperative { boss: TestClient, buyer_ids: Map<Text, Text>, item_ids: Map<Text, Text> }

pub fn cooperative(chosen: [Text]) -> Cooperative {
  var coop = Cooperative { boss: coordinator(), buyer_ids: Map(), item_ids: Map() }
  for name in ["Eco", "Vale", "Zeca"] { coop.buyer_ids[name] = add_buyer(coop.boss, name) }
  for (item, grades) in answers {
    coop.item_ids[item] = add_item(coop.boss, item)
    for i, buyer in coop.buyer_ids.keys() {
      if grades[i] != "?" { coop.grade(buyer, item, grades[i]) }
    }
  }

  if not chosen.is_empty() { coop.choose(chosen) }
  coop
}

pub fn Cooperative.buyer(self, name: Str) -> Text {
  @buyer_ids.get(name) else panic("no such buyer")
}

pub fn Cooperative.item(self, name: Str) -> Text { @item_ids.get(name) else panic("no such item") }

// `grade` is a name, "-" for an item that they don't buy, or "?" to take the answer back.
pub fn Cooperative.grade(self, buyer: Str, item: Str, grade: Str) {
  match grade {
    "?" => send_pick(@boss, @buyer(buyer), item, :missing)
    "-" => send_pick(@boss, @buyer(buyer), item, :not_bought)
    else => put_in_grade(@boss, @buyer(buyer), item, grade)
  }
}

pub fn Cooperative.choose(self, names: [Text]) {
  seen = Seen.of(@boss.send(Server.month.current()).buyers)
  @boss.send(Server.month.choose(seen, names.map(name => @buyer(name))))
}

pub fn Cooperative.chosen(self) -> List<Text> {
  @boss.send(Server.month.current()).buyers.map(buyer => buyer.name)
}
