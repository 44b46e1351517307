// What a sorter learns by looking up one item: its pile, and why it's kept from each of the others.
import time
import server/backend { Now, User }
import ./access
import ./account
import ./buyers { Buyer }
import ./grades { Grade }
import ./gradings { Verdict }
import ./items { Item }
import ./month
import ./piles { Pile }
import ./places
import ./sorting
import ./state { State }

// One buyer's reason for keeping the item from a pile.
pub data Reason { buyer: Buyer, ours: Verdict, theirs: Verdict }

// A pile `is_close` if a sorter might well expect the item to go in it.
pub data Separation { key number: Int, items: List<Item>, reasons: List<Reason>, is_close: Bool }

// What one buyer has said about the item, and the grades that a seller could pick in its place.
pub data Opinion {
  buyer: Buyer,
  is_chosen: Bool,
  verdict: Verdict,
  recorded: Recorded?,
  grades: List<Grade>,
}

pub data Recorded { by: Text, on: time.Date }

pub data Lookup {
  item: Item,
  pile: Pile?,
  separations: List<Separation>,
  opinions: List<Opinion>,
  may_change: Bool,
}

export query item(user: User, db: State, now: Now, id: Text) -> Lookup {
  claim succeeds == (db.items.row(id) is not none)
  claim if succeeds { result.item.id == id and items.is_saved(db, result.item) }

  // The item has a pile just when it should, and that's the one in the guide.
  claim if succeeds { result.pile?.number == places.current(db).get(id) }
  claim if succeeds {
    match result.pile {
      some(pile) => piles.is_true_pile(db, pile)
        and items.has(pile.items, id)
        and explains_all(db, id, result.separations)
      none => not places.has_pile(db, id) and result.separations.is_empty()
    }
  }

  claim if succeeds {
    every separation in result.separations {
      places.current(db).get(separation.items[0].id) == separation.number
    }
  }

  claim if succeeds { are_the_opinions(db, id, result.opinions) }

  found = items.find(db, id)
  all_piles = piles.guide_for(db, now).piles
  pile = copy all_piles.first_where(it => it.items.any(other => other.id == id))
  Lookup {
    item: found,
    pile,
    separations: if pile is some(own) { separations(db, found, own, all_piles) } else { [] },
    opinions: opinions(db, id),
    may_change: db.items.get(id) is some(saved)
      and access.item_refusal(db, user.id, user.role, id, saved) is none,
  }
}

// The piles that the most buyers would mix with the item's own come first.
fn separations(db: State, subject: Item, own: Pile, all_piles: [Pile]) -> List<Separation> {
  proved require every pile in all_piles { piles.is_one_pile(db, pile.items) }
  proved require every pile in all_piles {
    (pile.number == own.number) == places.are_alike(db, subject.id, pile.items[0].id)
  }

  claim every it in result { is_true_separation(db, subject.id, it) }
  claim every it in result {
    any pile in all_piles { it.number == pile.number and identical(it.items, pile.items) }
  }

  claim every pile in all_piles {
    pile.number == own.number or (any it in result { identical(it.items, pile.items) })
  }

  others = all_piles.filter(pile => pile.number != own.number)
  var found = List<Separation>()
  for pile in others.sorted_by(pile => -shared_grades(own, pile)) {
    found.push(separation(db, subject, own, pile))
  }

  found
}

fn separation(db: State, subject: Item, own: Pile, other: Pile) -> Separation {
  proved require piles.is_one_pile(db, other.items)
    and not places.are_alike(db, subject.id, other.items[0].id)
  claim result.number == other.number and identical(result.items, other.items)
  claim is_true_separation(db, subject.id, result)

  Separation {
    number: other.number,
    items: other.items,
    reasons: reasons(db, subject.id, other.items[0].id),
    is_close: shared_grades(own, other) > 0
      or other.items.any(it => it.description.material == subject.description.material),
  }
}

fn shared_grades(a: Pile, b: Pile) -> Int {
  a.sales.count(sale => sale.verdict is :grade(_) and b.sales.has(sale))
}

fn reasons(db: State, our_id: Str, their_id: Str) -> List<Reason> {
  claim are_the_reasons(db, our_id, their_id, result)

  dividers = sorting.dividers(db, db.choice.buyer_ids, our_id, their_id)
  buyers.all(db).filter(buyer => dividers.has(buyer.id)).map(buyer => Reason {
    buyer,
    ours: gradings.verdict(db, our_id, buyer.id),
    theirs: gradings.verdict(db, their_id, buyer.id),
  })
}

fn opinions(db: State, item_id: Str) -> List<Opinion> {
  claim are_the_opinions(db, item_id, result)

  buyers.all(db).map(buyer => opinion(db, item_id, buyer))
}

fn opinion(db: State, item_id: Str, buyer: Buyer) -> Opinion {
  Opinion {
    buyer,
    is_chosen: db.choice.buyer_ids.has(buyer.id),
    verdict: gradings.verdict(db, item_id, buyer.id),
    recorded: db.gradings.get((item_id, buyer.id))
      .map(it => Recorded { by: account.name_of(db, it.by), on: month.local_date(it.at) }),
    grades: grades.of_buyer(db, buyer.id),
  }
}

// ## What the claims say

// Each separation is true, and there's one for every pile that the item isn't in.
pub spec fn explains_all(db: State, item_id: Text, separations: [Separation]) -> Bool {
  (every it in separations { is_true_separation(db, item_id, it) })
    and (every other: Text {
      if places.has_pile(db, other) and not places.are_alike(db, item_id, other) {
        any it in separations { items.has(it.items, other) }
      }
    })
}

// It shows the whole of another pile, with reasons that hold for every item in that.
pub spec fn is_true_separation(db: State, item_id: Text, shown: Separation) -> Bool {
  opaque

  piles.is_one_pile(db, shown.items)
    and (every other in shown.items { are_the_reasons(db, item_id, other.id, shown.reasons) })
    and (if db.is_valid() { shown.reasons.size > 0 })
}

// They name just those of this month's buyers who grade two items differently, and quote them
// truly.
pub spec fn are_the_reasons(db: State, ours: Text, theirs: Text, reasons: [Reason]) -> Bool {
  (every it in reasons {
    db.choice.buyer_ids.has(it.buyer.id)
      and db.buyers.row(it.buyer.id) == it.buyer.name
      and sorting.said(db, ours, it.buyer.id) != sorting.said(db, theirs, it.buyer.id)
      and gradings.is_shown_by(db, (ours, it.buyer.id), it.ours)
      and gradings.is_shown_by(db, (theirs, it.buyer.id), it.theirs)
  })
    and (every buyer_id in db.choice.buyer_ids {
      if db.is_valid() and sorting.said(db, ours, buyer_id) != sorting.said(db, theirs, buyer_id) {
        any it in reasons { it.buyer.id == buyer_id }
      }
    })
}

// Every buyer is listed, with what they've really said, and whether they're one of this month's.
pub spec fn are_the_opinions(db: State, item_id: Text, opinions: [Opinion]) -> Bool {
  (every id: Text {
    db.buyers.row(id) is none or (any it in opinions { it.buyer.id == id })
  })
    and (every it in opinions {
      db.buyers.row(it.buyer.id) == it.buyer.name
        and gradings.is_shown_by(db, (item_id, it.buyer.id), it.verdict)
        and it.is_chosen == db.choice.buyer_ids.has(it.buyer.id)
    })
}
