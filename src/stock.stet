// The bales that haven't been sold, and who would take each.
import time
import server/backend { User }
import ../share/amounts { Kilos, Weight }
import ./account
import ./bales
import ./buyers
import ./items { Item }
import ./month
import ./naming
import ./offers { Offer, Refusal }
import ./state { Bale, State }

// `items` has their names, and `best` is none if nobody takes the bale.
pub data Entry { key number: Int, items: List<Text>, weight: Weight, best: Offer? }
pub data Stock { entries: List<Entry>, weight: Kilos }

// In the order of their numbers.
export query list(_user: User, db: State) -> Stock {
  claim succeeds
    and (every number: Int {
      (db.bales.row(number)?.standing == :in_stock)
        == (any entry in result.entries { entry.number == number })
    })

  claim succeeds
    and (every entry in result.entries { db.bales.row(entry.number)?.weight == entry.weight })

  everyone = buyers.all(db)
  entries = db.stock().map(((number, bale)) => Entry {
    number,
    items: items.names(db, bale.item_ids),
    weight: bale.weight,
    best: offers.best_first(db, bale, everyone).first(),
  })

  Stock { entries, weight: entries.sum(it => Kilos(it.weight)) }
}

// Every buyer is in either `offers` or `refusals`.
pub data BalePage {
  items: List<Item>,
  weight: Weight,
  pile: Int,
  by: Text,
  on: time.Date,
  offers: List<Offer>,
  refusals: List<Refusal>,
}

export query one(_user: User, db: State, number: Int) -> BalePage {
  claim if succeeds {
    db.bales.row(number) is some(bale)
      and bale.standing is :in_stock
      and bale.weight == result.weight
      and are_the_offers(db, bale, result.offers)
  }

  (bale, everyone) = (bales.in_stock(db, number), buyers.all(db))
  others = everyone.filter(buyer => offers.grade_for(db, bale, buyer.id) is none)
  BalePage {
    items: bale.item_ids
      .map(id => items.find(db, id))
      .sorted_by(it => naming.key(it.description.name)),
    weight: bale.weight,
    pile: bale.pile,
    by: account.name_of(db, bale.by),
    on: month.local_date(bale.at),
    offers: offers.best_first(db, bale, everyone),
    refusals: others.map(buyer => Refusal { buyer, reason: offers.reason(db, bale, buyer.id) }),
  }
}

// The list has a true offer from each buyer who takes the bale, and no other, with the best first.
spec fn are_the_offers(db: State, bale: Bale, list: [Offer]) -> Bool {
  (every made in list {
    db.buyers.row(made.buyer.id) == made.buyer.name and offers.is_true(db, bale, made)
  })
    and (every id: Text {
      if db.buyers.row(id) is not none and offers.takes(db, bale, id) {
        any made in list { made.buyer.id == id }
      }
    })
    and (every i, a in list {
      every j, b in list { i > j or offers.is_as_good(a, b) }
    })
}
