// Who takes a bale, for how much, and why the others don't.
import ../share/amounts { Price, Reais }
import ./buyers { Buyer }
import ./grades { Grade }
import ./items
import ./sorting
import ./state { Bale, State }

pub data Quote { price: Price, worth: Reais }

// `quote` is none if the grade has no price.
pub data Offer { buyer: Buyer, grade: Grade, quote: Quote? }

// `split` has the names of grades, and the others have those of items.
pub type Reason = not_bought(List<Text>) | split(List<Text>) | not_asked(List<Text>)

pub data Refusal { buyer: Buyer, reason: Reason }

// Returns the id of the grade that a buyer now puts all of a bale's items in, if there is one.
pub fn grade_for(db: State, bale: Bale, buyer_id: Str) -> Text? {
  claim every id: Text { (result == id) == is_all_in(db, bale.item_ids, buyer_id, id) }

  first = db.gradings.get((bale.item_ids[0], buyer_id))?.answer
  some(:grade(id)) = first else return none
  if bale.item_ids.all(item_id => db.gradings.get((item_id, buyer_id))?.answer == first) {
    id
  } else {
    none
  }
}

pub fn offer(db: State, bale: Bale, buyer: Buyer) -> Offer? {
  claim (result is not none) == takes(db, bale, buyer.id)
  claim if result is some(made) { made.buyer == buyer and is_true(db, bale, made) }

  id = try grade_for(db, bale, buyer.id)
  name = db.grades.get((buyer.id, id)) else panic("a grade that's in use can't be removed")
  prove is_all_in(db, bale.item_ids, buyer.id, id)
  price = db.prices.get((buyer.id, id))
  quote = price.map(it => Quote { price: it, worth: amounts.worth(bale.weight, it) })
  Offer { buyer, grade: Grade { id, name }, quote }
}

// The highest worth comes first, and those with no price last. Ties stay in `everyone`'s order.
pub fn best_first(db: State, bale: Bale, everyone: [Buyer]) -> List<Offer> {
  claim every made in result { everyone.has(made.buyer) and is_true(db, bale, made) }
  claim every buyer in everyone {
    not takes(db, bale, buyer.id) or (any made in result { made.buyer == buyer })
  }

  claim every i, a in result {
    every j, b in result { i > j or is_as_good(a, b) }
  }

  made = everyone.filter_map(buyer => offer(db, bale, buyer))
  made.sorted_by(it => (it.quote is none, -(it.quote?.worth.units else 0)))
}

// The first reason that applies, for a buyer who doesn't take a bale.
pub fn reason(db: State, bale: Bale, buyer_id: Str) -> Reason {
  answers = Map.of(bale.item_ids, id => (id, db.gradings.get((id, buyer_id))?.answer))
  not_bought = bale.item_ids.filter(id => answers[id] is some(:not_bought))
  if not not_bought.is_empty() { return :not_bought(items.names(db, not_bought)) }

  given = answers.values()
  used = grades.of_buyer(db, buyer_id).filter(grade => given.has(some(:grade(grade.id))))
  if used.size > 1 { return :split(used.map(grade => grade.name)) }

  :not_asked(items.names(db, bale.item_ids.filter(id => answers[id] is none)))
}

// ## What the claims say

pub spec fn is_all_in(db: State, item_ids: [Text], buyer_id: Text, grade_id: Text) -> Bool {
  every id in item_ids { sorting.said(db, id, buyer_id) == some(:grade(grade_id)) }
}

pub spec fn takes(db: State, bale: Bale, buyer_id: Text) -> Bool {
  any grade_id: Text { is_all_in(db, bale.item_ids, buyer_id, grade_id) }
}

// The buyer puts all of the bale in that grade, and its price and worth are right.
pub spec fn is_true(db: State, bale: Bale, made: Offer) -> Bool {
  key = (made.buyer.id, made.grade.id)
  is_all_in(db, bale.item_ids, made.buyer.id, made.grade.id)
    and db.grades.row(key) == made.grade.name
    and db.prices.row(key) == made.quote?.price
    and (if made.quote is some(quote) { amounts.is_worth(quote.worth, bale.weight, quote.price) })
}

pub spec fn is_as_good(a: Offer, b: Offer) -> Bool {
  if b.quote is some(theirs) { a.quote is some(ours) and ours.worth >= theirs.worth }
}
