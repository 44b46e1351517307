// The list of items to ask this month's buyers about.
import server/backend { User }
import ./buyers { Buyer }
import ./grades
import ./gradings { Line, Sheet }
import ./items { Item }
import ./month
import ./sorting
import ./state { State }

// A sheet for each chosen buyer who has items left to grade, with just those items on it.
export query list(_user: User, db: State) -> List<Sheet> {
  claim succeeds and result.all_distinct(sheet => sheet.buyer.id)
  claim succeeds
    and (every sheet in result {
      db.choice.buyer_ids.has(sheet.buyer.id)
        and db.buyers.row(sheet.buyer.id) == sheet.buyer.name
        and lists_the_ungraded(db, sheet)
    })

  // No item waits for a buyer without being on their list.
  claim succeeds
    and (every buyer_id in db.choice.buyer_ids {
      every id: Text {
        if db.is_valid() and is_ungraded(db, id, buyer_id) {
          any sheet in result { sheet.buyer.id == buyer_id }
        }
      }
    })

  everything = items.all(db)
  month.chosen_buyers(db).filter_map(buyer => sheet_for(db, buyer, everything))
}

fn sheet_for(db: State, buyer: Buyer, everything: [Item]) -> Sheet? {
  spec has_everything = items.are_listed_once(db, everything)
    and (every id: Text { db.items.row(id) is none or items.has(everything, id) })
  claim (result is none) == (every id: Text { not is_ungraded(db, id, buyer.id) })
  claim if result is some(sheet) {
    sheet.buyer == buyer and (if has_everything { lists_the_ungraded(db, sheet) })
  }

  ungraded = Set.of(sorting.to_ask(db, buyer.id))
  if ungraded.is_empty() { return none }
  lines =
    everything.filter(item => ungraded.has(item.id)).map(item => Line { item, verdict: :missing })
  Sheet { buyer, grades: grades.of_buyer(db, buyer.id), lines }
}

// An item counts once, however many buyers it waits for.
export query item_count(_user: User, db: State) -> Int {
  Set.of(db.choice.buyer_ids.flat_map(id => sorting.to_ask(db, id))).size
}

// ## What the claims say

pub spec fn is_ungraded(db: State, item_id: Text, buyer_id: Text) -> Bool {
  db.items.row(item_id) is not none and sorting.said(db, item_id, buyer_id) is none
}

// The sheet has each item that its buyer hasn't graded, once, and nothing else.
pub spec fn lists_the_ungraded(db: State, sheet: Sheet) -> Bool {
  opaque

  sheet.lines.size > 0
    and sheet.lines.all_distinct(line => line.item.id)
    and (every line in sheet.lines { items.is_saved(db, line.item) and line.verdict is :missing })
    and (every id: Text {
      (any line in sheet.lines { line.item.id == id }) == is_ungraded(db, id, sheet.buyer.id)
    })
}
