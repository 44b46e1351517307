// Selling bales, and cancelling a sale.
import calls { Seen }
import server/backend { Tx, User }
import ../share/amounts { Price, Reais, Weight }
import ./access
import ./account
import ./buyers { Buyer }
import ./items
import ./naming
import ./offers
import ./state { Bale, Bale, Named, Sale, SoldBale, State }

// What a seller decides on, for each bale that they tick.
pub data Lot {
  key number: Int,
  grade_id: Text,
  grade: Text,
  weight: Weight,
  price: Price,
  worth: Reais,
}

// `items` has their names, in order.
pub data Line { lot: Lot, items: List<Text> }

pub fn find(db: State, number: Int) -> Sale {
  db.sales.get(number) else fail calls.not_found("There's no such sale.")
}

fn lot_of(sold: SoldBale) -> Lot {
  SoldBale { number, grade, weight, price, worth, .. } = sold
  Lot { number, grade_id: grade.id, grade: grade.name, weight, price, worth }
}

pub fn line_of(sold: SoldBale) -> Line {
  Line { lot: lot_of(sold), items: sold.items.map(it => it.name).sorted_by(it => naming.key(it)) }
}

// How a bale would be sold to a buyer now. It's none unless it's in stock and they take it at a
// price.
fn if_sold(db: State, number: Int, buyer: Buyer) -> SoldBale? {
  claim if result is some(sold) { sold.number == number and db.is_fair(buyer.id, sold) }

  bale = try db.bales.get(number)
  if bale.standing is not :in_stock { return none }
  offer = try offers.offer(db, bale, buyer)
  quote = try offer.quote
  SoldBale {
    number,
    items: bale.item_ids.map(id => Named { id, name: items.name_in_stock(db, id) }),
    grade: Named { id: offer.grade.id, name: offer.grade.name },
    weight: bale.weight,
    price: quote.price,
    worth: quote.worth,
  }
}

// The bales that a buyer takes at a price, in the order of their numbers.
export query offered(user: User, db: State, buyer_id: Text) -> List<Line> {
  access.permit(user.role, :sell)
  buyer = buyers.find(db, buyer_id)
  db.stock().filter_map(((number, _)) => if_sold(db, number, buyer)).map(line_of)
}

// Sells all of the lots, or none if any has changed since it was seen. Returns the sale's number.
export mutation make(edit db: State, edit tx: Tx, buyer_id: Text, seen: Seen<List<Lot>>) -> Int {
  claim if succeeds {
    db.sales.row(result) is some(sale)
      and sale.buyer.id == buyer_id
      and sale.bales.size == seen.value.size
      and (every i, sold in sale.bales { is_as_shown(sold, seen.value[i]) })
  }

  access.permit(tx.role, :sell)
  buyer = buyers.find(db, buyer_id)
  if seen.value.is_empty() or not state.are_different(seen.value.map(lot => lot.number)) {
    fail calls.invalid("A sale needs one or more different bales.")
  }

  sold = seen.value.filter_map(lot => if_sold(db, lot.number, buyer))
  seen.check_unchanged(sold.map(lot_of))

  number = db.sales.size() + 1
  move_bales(edit db.bales, sold, :sold(number))
  db.sales.insert(number, Sale {
    at: tx.now,
    seller: Named { id: tx.user_id, name: account.name_of(db, tx.user_id) },
    buyer: Named { id: buyer_id, name: buyer.name },
    bales: sold,
  })

  number
}

// A sale can't change in any other way, so there's no need to be told what was seen.
export mutation cancel(edit db: State, edit tx: Tx, number: Int) {
  access.permit(tx.role, :cancel_sales)
  sale = find(db, number)
  if sale.is_cancelled { fail calls.invalid("That sale has already been cancelled.") }
  if not sale.bales.all(sold => has_all_its_items(db, sold.number)) {
    fail calls.invalid("An item in that sale has been removed, so it can't be cancelled.")
  }

  move_bales(edit db.bales, sale.bales, :in_stock)
  db.sales.put(number, Sale { ..sale, is_cancelled: true })
}

fn has_all_its_items(db: State, bale_number: Int) -> Bool {
  db.bales.get(bale_number) is some(bale) and bale.item_ids.all(id => db.items.has(id))
}

fn move_bales(edit bales: state.Bales, moved: [SoldBale], standing: state.Standing) {
  claim every number: Int {
    if old bales.row(number) is some(bale) and (any it in moved { it.number == number }) {
      bales.row(number) == Bale { ..bale, standing }
    } else {
      bales.row(number) == old bales.row(number)
    }
  }

  for it in moved {
    _ = bales.update(it.number, bale => { bale.standing = standing })
  }
}

spec fn is_as_shown(sold: SoldBale, lot: Lot) -> Bool {
  sold.number == lot.number
    and sold.grade == Named { id: lot.grade_id, name: lot.grade }
    and (sold.weight, sold.price, sold.worth) == (lot.weight, lot.price, lot.worth)
}
