// The lists of all items and of all buyers.
import server/backend { User }
import ./buyers { Buyer }
import ./grades { Grade }
import ./gradings { Verdict }
import ./items { Item }
import ./month
import ./places
import ./sorting
import ./state { State }

// A row has a verdict for each of `buyers`, who are this month's.
pub data ItemTable { buyers: List<Buyer>, rows: List<ItemRow> }
pub data ItemRow { item: Item, pile: Int?, verdicts: List<Verdict> }

export query of_items(_user: User, db: State) -> ItemTable {
  claim succeeds and month.are_the_chosen(db, result.buyers)
  claim succeeds and result.rows.all_distinct(row => row.item.id)
  claim succeeds
    and (every id: Text {
      db.items.row(id) is none or (any row in result.rows { row.item.id == id })
    })

  claim succeeds
    and (every row in result.rows {
      items.is_saved(db, row.item)
        and row.pile == places.current(db).get(row.item.id)
        and row.verdicts.size == result.buyers.size
        and (every i, buyer in result.buyers {
          gradings.is_shown_by(db, (row.item.id, buyer.id), row.verdicts[i])
        })
    })

  (chosen, piles) = (month.chosen_buyers(db), places.current(db))
  rows = items.all(db).map(item => ItemRow {
    item,
    pile: piles.get(item.id),
    verdicts: chosen.map(buyer => gradings.verdict(db, item.id, buyer.id)),
  })

  ItemTable { buyers: chosen, rows }
}

pub data BuyerSummary {
  buyer: Buyer,
  is_chosen: Bool,
  grades: List<Grade>,
  graded: Int,
  to_ask: Int,
}

// This month's buyers come first.
export query of_buyers(_user: User, db: State) -> List<BuyerSummary> {
  buyers.all(db).map(buyer => summary(db, buyer)).sorted_by(it => not it.is_chosen)
}

fn summary(db: State, buyer: Buyer) -> BuyerSummary {
  to_ask = sorting.to_ask(db, buyer.id).size
  BuyerSummary {
    buyer,
    is_chosen: db.choice.buyer_ids.has(buyer.id),
    grades: grades.of_buyer(db, buyer.id),
    graded: db.items.size() - to_ask,
    to_ask,
  }
}
