// The list of items to ask this month's buyers about.
import server/backend { User }
import ./grades
import ./gradings { Line, Sheet }
import ./items
import ./month
import ./sorting
import ./state { State }

// A sheet for each chosen buyer who has items left to grade, with just those items on it.
export query list(_user: User, db: State) -> List<Sheet> {
  everything = items.all(db)
  month.chosen_buyers(db).filter_map(buyer => {
    ungraded = Set.of(sorting.to_ask(db, buyer.id))
    if ungraded.is_empty() { return none }
    lines =
      everything.filter(item => ungraded.has(item.id)).map(item => Line { item, verdict: :missing })
    Sheet { buyer, grades: grades.of_buyer(db, buyer.id), lines }
  })
}

// An item counts once, however many buyers it waits for.
export query item_count(_user: User, db: State) -> Int {
  Set.of(db.choice.buyer_ids.flat_map(id => sorting.to_ask(db, id))).size
}
