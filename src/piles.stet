// The piles for this month's buyers.
import server/backend { User }
import ./buyers { Buyer }
import ./gradings { Verdict }
import ./items { Item }
import ./month
import ./sorting
import ./state { State }

// What one buyer takes a pile as.
pub data Sale { buyer: Buyer, verdict: Verdict }

pub data Pile { key number: Int, items: List<Item>, sales: List<Sale> }

// Every item is in just one of these.
pub data Guide { piles: List<Pile> = [], unplaced: List<Item> = [] }

export query guide(_user: User, db: State) -> Guide { guide_for(db) }

pub fn guide_for(db: State) -> Guide {
  (numbers, chosen) = (sorting.sort(db, db.choice.buyer_ids), month.chosen_buyers(db))
  var grouped = Map<Int, List<Item>>(), guide = Guide {}
  for item in take items.all(db) {
    match numbers.get(item.id) {
      some(number) => grouped.get_or_insert(number, []).push(item)
      none => guide.unplaced.push(item)
    }
  }

  for number, members in grouped {
    // They're all graded alike, so the first speaks for the rest.
    sales =
      chosen.map(buyer => Sale { buyer, verdict: gradings.verdict(db, members[0].id, buyer.id) })
    guide.piles.push(Pile { number, items: members, sales })
  }

  guide.piles.sort_by(pile => pile.number)
  guide
}
