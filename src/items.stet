// The things that members find.
import calls { Edit, Seen }
import server/backend { Tx, User }
import ../share/descriptions { Description }
import ./access
import ./gradings { Verdict }
import ./naming
import ./overwrites
import ./state { State }

pub data Item { key id: Text, description: Description, photo_id: Text? }

fn shown(id: Str, saved: state.Item) -> Item {
  Item { id, description: saved.description, photo_id: saved.photo?.id }
}

// Whether there's such an item, and it's shown just as it's saved.
pub spec fn is_saved(db: State, item: Item) -> Bool {
  db.items.row(item.id) is some(saved)
    and saved.description == item.description
    and saved.photo?.id == item.photo_id
}

pub fn find(db: State, id: Str) -> Item {
  claim succeeds == (db.items.row(id) is not none)
  claim if succeeds { result.id == id and is_saved(db, result) }

  shown(id, db.items.get(id) else fail calls.not_found("That item has been removed."))
}

// In the order of their names.
pub fn all(db: State) -> List<Item> {
  claim are_listed_once(db, result)
  claim every id: Text { db.items.row(id) is none or has(result, id) }

  // A proof doesn't know that an index gives each row just once, but it does of a Map.
  db.items.all_by(it => it.name).to_map().map((id, saved) => shown(id, saved))
}

pub fn name_in_stock(db: State, id: Str) -> Text {
  db.items.get(id)?.description.name else panic("an item that's in stock can't be removed")
}

// The names of some of a bale's items, in order.
pub fn names(db: State, ids: [Text]) -> List<Text> {
  ids.map(id => name_in_stock(db, id)).sorted_by(name => naming.key(name))
}

pub spec fn are_listed_once(db: State, list: [Item]) -> Bool {
  list.all_distinct(item => item.id) and (every item in list { is_saved(db, item) })
}

pub spec fn has(list: [Item], id: Text) -> Bool {
  any item in list { item.id == id }
}

// Returns the new item's id.
export mutation add(_user: User, edit db: State, edit tx: Tx, description: Description) -> Text {
  access.permit_new_item(db, tx.user_id, tx.role)
  id = tx.new_id()
  check_name(db, id, description.name)
  db.items.insert(id, state.Item { description, added_by: tx.user_id })
  id
}

export mutation change(
  edit db: State,
  edit tx: Tx,
  id: Text,
  description: Edit<Description>,
) -> Description {
  saved = access.item_to_change(db, tx, id)
  changed = description.over(saved.description)
  check_name(db, id, changed.name)
  db.items.put(id, state.Item { ..saved, description: changed })
  changed
}

// All that goes when an item is removed. `verdicts` is by buyer, for those who have answered.
pub data Dossier { item: Item, verdicts: Map<Text, Verdict> }

export mutation remove(edit db: State, edit tx: Tx, seen: Seen<Dossier>) {
  claim every key: (Text, Text) {
    fails
      or db.gradings.row(key) == old db.gradings.row(key)
      or (key.0 == seen.value.item.id
        and seen.value.verdicts.get(key.1) is some(verdict)
        and gradings.is_shown_by(old db, key, verdict))
  }

  id = seen.value.item.id
  _ = access.item_to_change(db, tx, id)
  if db.is_in_stock(id) {
    fail calls.invalid("That item is in a bale in stock, so it can't be removed.")
  }

  db.regrade(overwrites.whole_item(db, seen), none)
  db.items.remove(id)
  prove every key: (Text, Text) { key.0 != id or db.gradings.row(key) is none }
}

fn check_name(db: State, id: Str, name: Str) {
  saved = db.items.get(id)?.description.name
  naming.check_readable(name, saved: saved)
  namesakes = db.items.all_with_key(it => it.name, naming.key(name)).keys()
  if name != saved and namesakes.any(other_id => other_id != id) {
    fail calls.invalid("There's already an item with that name.", field: "name")
  }
}
