// A wrong grade that's mended at once has put nothing in the heap. The app can't see the heap, so
// it goes by how long the item stayed in the pile.
import ./places
import ./state { BriefStay, State }

const shortest_long_stay = 10m

// What to note of an item that's leaving its pile now. It's none unless the stay was brief.
pub fn if_brief(db: State, item_id: Str, pile: Int, now: Moment) -> BriefStay? {
  since = try db.places.get(item_id)?.since
  if now - since >= shortest_long_stay { return none }
  BriefStay { long_one_ended: long_one_ended(db, item_id, pile) }
}

// Whether each of an item's stays in a pile that ended in the last seven days was brief.
pub fn were_all_brief(db: State, item_id: Str, pile: Int, now: Moment) -> Bool {
  at = long_one_ended(db, item_id, pile) else return true
  not places.is_recent(at, now)
}

fn long_one_ended(db: State, item_id: Str, pile: Int) -> Moment? {
  stay = db.brief_stays.get((pile, item_id)) else return db.departures.get((pile, item_id))
  stay.long_one_ended
}

// ## What the claims say

// When an item last left a pile after a stay that wasn't brief, as far as that's still noted.
pub spec fn last_long(db: State, key: (Int, Text)) -> Moment? {
  if db.brief_stays.row(key) is some(stay) { stay.long_one_ended } else { db.departures.row(key) }
}

pub spec fn are_noted(before: State, after: State, now: Moment) -> Bool {
  every id, number in places.current(before) {
    places.is_in(after, id, number) or is_noted(before, after, (number, id), now)
  }
}

// An item that leaves a pile has had a long stay there, unless it came less than ten minutes ago. A
// brief stay neither counts as a long one nor hides one.
pub spec fn is_noted(before: State, after: State, key: (Int, Text), now: Moment) -> Bool {
  if before.places.row(key.1)?.since is some(since) and now - since < 10m {
    last_long(after, key) == last_long(before, key)
  } else {
    last_long(after, key) == now
  }
}

// What's noted of an item and a pile is kept for seven days, unless it leaves that pile again.
pub spec fn are_kept(before: State, after: State, now: Moment) -> Bool {
  every key: (Int, Text) {
    if before.departures.row(key) is some(at) and now - at <= 168h {
      last_long(after, key) == last_long(before, key) or after.departures.row(key) == now
    }
  }
}
