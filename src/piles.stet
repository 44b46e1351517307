// The piles for this month's buyers.
import time
import server/backend { Now, User }
import ./buyers { Buyer }
import ./gradings { Verdict }
import ./items { Item }
import ./month
import ./places
import ./state { State }

// What one buyer takes a pile as.
pub data Sale { buyer: Buyer, verdict: Verdict }

// An item that has lately moved here from another pile.
pub data Arrival { item_id: Text, from: Int, on: time.Date }

pub data Pile { key number: Int, items: List<Item>, sales: List<Sale>, arrivals: List<Arrival> }

// Every item is in just one of these.
pub data Guide { piles: List<Pile> = [], unplaced: List<Item> = [] }

export query guide(_user: User, db: State, now: Now) -> Guide { guide_for(db, now) }

pub fn guide_for(db: State, now: Moment) -> Guide {
  (numbers, chosen) = (places.current(db), month.chosen_buyers(db))
  var grouped = Map<Int, List<Item>>(), guide = Guide {}
  for item in take items.all(db) {
    match numbers.get(item.id) {
      some(number) => grouped.get_or_insert(number, []).push(item)
      none => guide.unplaced.push(item)
    }
  }

  for number, members in grouped {
    // They're all graded alike, so the first speaks for the rest.
    sales =
      chosen.map(buyer => Sale { buyer, verdict: gradings.verdict(db, members[0].id, buyer.id) })
    arrivals = members.filter_map(item => arrival(db, item.id, now))
    guide.piles.push(Pile { number, items: members, sales, arrivals })
  }

  guide.piles.sort_by(pile => pile.number)
  guide
}

const one_week = 168h

fn arrival(db: State, item_id: Str, now: Moment) -> Arrival? {
  move = try db.places.get(item_id)?.moved
  if now - move.at > one_week { return none }
  Arrival { item_id, from: move.from, on: month.local_date(move.at) }
}
