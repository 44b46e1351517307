// What a buyer pays for a kilo of each grade.
import calls { Seen }
import server/backend { Tx, User }
import ../share/amounts { Price, TypedPrice }
import ./access
import ./grades { PricedGrade }
import ./state { State }

// By the grade's id. A grade with no price is left out.
pub fn of_buyer(db: State, buyer_id: Str) -> Map<Text, Price> {
  claim every id: Text { result.get(id) == db.prices.row((buyer_id, id)) }

  Map.of(db.prices.all().under(buyer_id).to_list(), ((key, price)) => (key.1, price))
}

export query list(_user: User, db: State, buyer_id: Text) -> Map<Text, Price> {
  of_buyer(db, buyer_id)
}

// A blank takes the price away.
export mutation set(
  edit db: State,
  edit tx: Tx,
  buyer_id: Text,
  seen: Seen<PricedGrade>,
  price: TypedPrice,
) {
  spec key = (buyer_id, seen.value.id)
  claim if succeeds {
    old db.prices.row(key) == seen.value.price and db.prices.row(key) == amounts.read_price(price)
  }

  claim db.prices.differs_only_at(old db.prices, key)

  access.permit(tx.role, :sell)
  id = seen.value.id
  seen.check_unchanged(grades.with_price(db, buyer_id, id))
  match amounts.read_price(price) {
    some(given) => db.prices.put((buyer_id, id), given)
    none => db.prices.remove((buyer_id, id))
  }
}
