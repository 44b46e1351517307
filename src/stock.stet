// The bales that haven't been sold.
import server/backend { User }
import ../share/amounts { Kilos, Weight }
import ./items { Item }
import ./naming
import ./state { Bale, State }

// `items` has their names.
pub data Entry { key number: Int, items: List<Text>, weight: Weight }
pub data Stock { entries: List<Entry>, weight: Kilos }

// In the order of their numbers.
export query list(_user: User, db: State) -> Stock {
  entries = db.stock().map(((number, bale)) => Entry {
    number,
    items: item_names(db, bale.item_ids),
    weight: bale.weight,
  })

  Stock { entries, weight: entries.sum(it => Kilos(it.weight)) }
}

// In the order of their names. The items of a bale in stock all exist.
pub fn item_names(db: State, ids: [Text]) -> List<Text> {
  names = ids.map(
    id => Text(db.items.get(id)?.description.name else panic("a baled item can't be removed"))
  )
  names.sorted_by(name => naming.key(name))
}
