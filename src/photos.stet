// An item's photo, which helps a sorter to know it and a seller to ask about it.
import calls { Seen }
import server/backend { After, Request, Tx, User }
import server/backend_uploads { SavedFile }
import server/http
import ./access
import ./items { Item }
import ./state { database, Photo, State }

// The page shrinks a photo to well under this size.
export mutation set(
  _user: User,
  item_id: Text,
  photo: calls.Upload<1_000_000>,
) -> After<NewPhoto, ()> {
  After(NewPhoto { item_id, photo })
}

data NewPhoto { item_id: Text, photo: calls.Upload<1_000_000> }

NewPhoto is backend_uploads.Change {
  fn save(self, _user: User, edit db: State, edit tx: Tx, file: SavedFile) {
    saved = access.item_to_change(db, tx, @item_id)
    if not file.is_picture() { fail calls.invalid("That isn't a picture.") }
    db.items.put(@item_id, state.Item { ..saved, photo: Photo { id: tx.new_id(), file } })
  }
}

export mutation remove(edit db: State, edit tx: Tx, seen: Seen<Item>) {
  id = seen.value.id
  saved = access.item_to_change(db, tx, id)
  seen.check_unchanged(items.find(db, id))
  db.items.put(id, state.Item { ..saved, photo: none })
}

// Any member may see any photo.
pub fn send(caller: http.SignedIn<Text>, edit out: http.Stream, request: Request, id: Str) {
  backend_uploads.send(
    request,
    caller,
    database.state(),
    database.upload_folder(),
    edit out,
    (db, _) => { db.items.get(id)?.photo?.file else fail calls.not_found() },
  )
}
