// The piles for this month's buyers.
import time
import server/backend { Now, User }
import ./buyers { Buyer }
import ./gradings { Verdict }
import ./items { Item }
import ./month
import ./places
import ./sorting
import ./state { State }

// What one buyer takes a pile as.
pub data Sale { buyer: Buyer, verdict: Verdict }

// An item that has lately moved here from another pile.
pub data Arrival { item_id: Text, from: Int, on: time.Date }

pub data Pile { key number: Int, items: List<Item>, sales: List<Sale>, arrivals: List<Arrival> }

// Every item is in just one of these.
pub data Guide { piles: List<Pile> = [], unplaced: List<Item> = [] }

export query guide(_user: User, db: State, now: Now) -> Guide {
  claim succeeds and is_true(db, result)
  claim succeeds
    and (every pile in result.piles {
      every item in pile.items { places.current(db).get(item.id) == pile.number }
    })

  guide_for(db, now)
}

pub fn guide_for(db: State, now: Moment) -> Guide {
  claim is_true(db, result)
  claim every pile in result.piles {
    every item in pile.items { places.current(db).get(item.id) == pile.number }
  }

  (numbers, everything) = (places.current(db), items.all(db))
  grouped = by_pile(db, everything, numbers)
  piles = in_order(db, grouped, now)
  prove every pile in piles {
    every id: Text {
      items.has(pile.items, id) == (numbers.get(id) == pile.number)
    }
  }

  prove every pile in piles { numbers.get(pile.items[0].id) == pile.number }
  prove every id: Text {
    not places.has_pile(db, id) or (any pile in piles { items.has(pile.items, id) })
  }

  unplaced = everything.filter(item => not numbers.has(item.id))
  prove items.are_listed_once(db, unplaced)
  Guide { piles, unplaced }
}

fn in_order(db: State, grouped: Map<Int, List<Item>>, now: Moment) -> List<Pile> {
  proved require every _, members in grouped { is_one_pile(db, members) }
  claim every pile in result {
    is_true_pile(db, pile) and identical(grouped.get(pile.number), some(pile.items))
  }

  claim result.all_distinct(pile => pile.number)
  claim every number, _ in grouped {
    any pile in result { pile.number == number }
  }

  chosen = month.chosen_buyers(db)
  var piles = List<Pile>()
  for number, members in grouped { piles.push(pile_of(db, number, members, chosen, now)) }
  piles.sort_by(pile => pile.number)
  piles
}

fn by_pile(db: State, everything: [Item], numbers: Map<Text, Int>) -> Map<Int, List<Item>> {
  proved require items.are_listed_once(db, everything)
  proved require every id, _ in numbers { items.has(everything, id) }
  claim every _, number in numbers { result.has(number) }
  claim every _, members in result { members.size > 0 and items.are_listed_once(db, members) }
  claim every number, members in result {
    every id: Text { items.has(members, id) == (numbers.get(id) == number) }
  }

  everything.filter(item => numbers.has(item.id)).group_by(item => numbers[item.id])
}

fn pile_of(db: State, number: Int, members: [Item], chosen: [Buyer], now: Moment) -> Pile {
  proved require is_one_pile(db, members) and month.are_the_chosen(db, chosen)
  claim result.number == number and identical(result.items, members) and is_true_pile(db, result)

  // They're all graded alike, so the first speaks for the rest.
  sales =
    chosen.map(buyer => Sale { buyer, verdict: gradings.verdict(db, members[0].id, buyer.id) })
  prove every item in members {
    every buyer in chosen {
      sorting.said(db, item.id, buyer.id) == sorting.said(db, members[0].id, buyer.id)
    }
  }

  arrivals = members.filter_map(item => arrival(db, item.id, now))
  Pile { number, items: members, sales, arrivals }
}

fn arrival(db: State, item_id: Str, now: Moment) -> Arrival? {
  move = try places.recent_move(db, item_id, now)
  Arrival { item_id, from: move.from, on: month.local_date(move.at) }
}

// ## What the claims say

// The guide has each of this month's piles once, and sets aside just the items that have none.
pub spec fn is_true(db: State, guide: Guide) -> Bool {
  (every pile in guide.piles { is_true_pile(db, pile) })
    and guide.piles.all_distinct(pile => pile.number)
    and (every a in guide.piles {
      every b in guide.piles {
        a.number == b.number or not places.are_alike(db, a.items[0].id, b.items[0].id)
      }
    })
    and (every id: Text {
      not places.has_pile(db, id) or (any pile in guide.piles { items.has(pile.items, id) })
    })
    and items.are_listed_once(db, guide.unplaced)
    and (every id: Text {
      items.has(guide.unplaced, id)
        == (db.items.row(id) is not none and not places.has_pile(db, id))
    })
}

// A pile has all the items that this month's buyers grade in one way, and no others. It says what
// each of those buyers takes it as, which is true of every item in it.
pub spec fn is_true_pile(db: State, pile: Pile) -> Bool {
  opaque

  is_one_pile(db, pile.items)
    and month.are_the_chosen(db, pile.sales.map(sale => sale.buyer))
    and (every item in pile.items {
      every sale in pile.sales {
        gradings.is_shown_by(db, (item.id, sale.buyer.id), sale.verdict)
      }
    })
}

pub spec fn is_one_pile(db: State, members: [Item]) -> Bool {
  members.size > 0
    and items.are_listed_once(db, members)
    and (every id: Text {
      items.has(members, id)
        == (places.has_pile(db, id) and places.are_alike(db, id, members[0].id))
    })
}

// A sorter always finds an item in the guide, and is never sent to two places with it.
pub proof fn each_item_has_one_place(db: State, guide: Guide, id: Text) {
  require is_true(db, guide) and db.items.row(id) is not none
  claim items.has(guide.unplaced, id) != (any pile in guide.piles { items.has(pile.items, id) })
  claim every i, a in guide.piles {
    every j, b in guide.piles {
      i == j or not items.has(a.items, id) or not items.has(b.items, id)
    }
  }
}

// One of this month's buyers never finds anything in a pile that they'd grade differently, or have
// never been asked about.
pub proof fn no_pile_is_spoiled(db: State, pile: Pile, buyer_id: Text) {
  require is_true_pile(db, pile) and db.choice.buyer_ids.has(buyer_id)
  claim every a in pile.items {
    every b in pile.items {
      sorting.said(db, a.id, buyer_id) is not none
        and sorting.said(db, a.id, buyer_id) == sorting.said(db, b.id, buyer_id)
    }
  }
}
