// What a sorter learns by looking up one item: its pile, and why it's kept from each of the others.
import time
import server/backend { Now, User }
import ./access
import ./account
import ./buyers { Buyer }
import ./grades { Grade }
import ./gradings { Verdict }
import ./items { Item }
import ./month
import ./piles { Pile }
import ./sorting
import ./state { State }

// One buyer's reason for keeping the item from a pile.
pub data Reason { buyer: Buyer, ours: Verdict, theirs: Verdict }

// A pile `is_close` if a sorter might well expect the item to go in it.
pub data Separation { key number: Int, items: List<Item>, reasons: List<Reason>, is_close: Bool }

// What one buyer has said about the item, and the grades that a seller could pick in its place.
pub data Opinion {
  buyer: Buyer,
  is_chosen: Bool,
  verdict: Verdict,
  recorded: Recorded?,
  grades: List<Grade>,
}

pub data Recorded { by: Text, on: time.Date }

pub data Lookup {
  item: Item,
  pile: Pile?,
  separations: List<Separation>,
  opinions: List<Opinion>,
  may_change: Bool,
}

export query item(user: User, db: State, now: Now, id: Text) -> Lookup {
  found = items.find(db, id)
  all_piles = piles.guide_for(db, now).piles
  pile = copy all_piles.first_where(it => it.items.has(found))
  Lookup {
    item: found,
    pile,
    separations: if pile is some(own) { separations(db, found, own, all_piles) } else { [] },
    opinions: buyers.all(db).map(buyer => opinion(db, id, buyer)),
    may_change: db.items.get(id) is some(saved)
      and access.item_refusal(db, user.id, user.role, id, saved) is none,
  }
}

// The piles that the most buyers would mix with the item's own come first.
fn separations(db: State, subject: Item, own: Pile, all_piles: [Pile]) -> List<Separation> {
  others = all_piles.filter(pile => pile.number != own.number)
  others.sorted_by(pile => -shared_grades(own, pile)).map(pile => Separation {
    number: pile.number,
    items: pile.items,
    reasons: reasons(db, subject.id, pile.items[0].id),
    is_close: shared_grades(own, pile) > 0
      or pile.items.any(it => it.description.material == subject.description.material),
  })
}

fn shared_grades(a: Pile, b: Pile) -> Int {
  a.sales.count(sale => sale.verdict is :grade(_) and b.sales.has(sale))
}

fn reasons(db: State, our_id: Str, their_id: Str) -> List<Reason> {
  dividers = sorting.dividers(db, db.choice.buyer_ids, our_id, their_id)
  buyers.all(db).filter(buyer => dividers.has(buyer.id)).map(buyer => Reason {
    buyer,
    ours: gradings.verdict(db, our_id, buyer.id),
    theirs: gradings.verdict(db, their_id, buyer.id),
  })
}

fn opinion(db: State, item_id: Str, buyer: Buyer) -> Opinion {
  Opinion {
    buyer,
    is_chosen: db.choice.buyer_ids.has(buyer.id),
    verdict: gradings.verdict(db, item_id, buyer.id),
    recorded: db.gradings.get((item_id, buyer.id))
      .map(it => Recorded { by: account.name_of(db, it.by), on: month.local_date(it.at) }),
    grades: grades.of_buyer(db, buyer.id),
  }
}
