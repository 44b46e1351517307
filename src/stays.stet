// A wrong grade that's mended at once has put nothing in the heap. The app can't see the heap, so
// it goes by how long the item stayed in the pile.
import ./places
import ./state { BriefStay, State }

const shortest_long_stay = 10m

// What to note of an item that's leaving its pile now. It's none unless the stay was brief.
pub fn if_brief(db: State, item_id: Str, pile: Int, now: Moment) -> BriefStay? {
  since = try db.places.get(item_id)?.since
  if now - since >= shortest_long_stay { return none }
  BriefStay { long_one_ended: long_one_ended(db, item_id, pile) }
}

// Whether each of an item's stays in a pile that ended in the last seven days was brief.
pub fn were_all_brief(db: State, item_id: Str, pile: Int, now: Moment) -> Bool {
  at = long_one_ended(db, item_id, pile) else return true
  not places.is_recent(at, now)
}

fn long_one_ended(db: State, item_id: Str, pile: Int) -> Moment? {
  stay = db.brief_stays.get((pile, item_id)) else return db.departures.get((pile, item_id))
  stay.long_one_ended
}
