// A buyer's grades, which are the categories that they buy by.
import calls { Edit, Seen }
import server/backend { Tx }
import ../share/amounts { Price }
import ../share/descriptions { Name }
import ./access
import ./buyers
import ./naming
import ./state { State }

pub data Grade { key id: Text, name: Name }

// A Grade has no price, so that a new price doesn't put every screen that shows it out of date.
pub data PricedGrade { key id: Text, name: Name, price: Price? = none }

// In the order of their names.
pub fn of_buyer(db: State, buyer_id: Str) -> List<Grade> {
  grades = db.grades.all().under(buyer_id).map(row => Grade { id: row.key().1, name: row.value() })
  grades.sorted_by(grade => naming.key(grade.name))
}

pub fn find(db: State, buyer_id: Str, id: Str) -> Grade {
  name = db.grades.get((buyer_id, id)) else fail calls.not_found("That grade has been removed.")
  Grade { id, name }
}

pub fn with_price(db: State, buyer_id: Str, id: Str) -> PricedGrade {
  PricedGrade { id, name: find(db, buyer_id, id).name, price: db.prices.get((buyer_id, id)) }
}

// Returns the new grade's id.
export mutation add(edit db: State, edit tx: Tx, buyer_id: Text, name: Name) -> Text {
  access.permit(tx.role, :deal_with_buyers)
  _ = buyers.find(db, buyer_id)
  id = tx.new_id()
  save(edit db, buyer_id, id, name)
  id
}

export mutation rename(
  edit db: State,
  edit tx: Tx,
  buyer_id: Text,
  id: Text,
  name: Edit<Name>,
) -> Name {
  access.permit(tx.role, :deal_with_buyers)
  new_name = name.over(find(db, buyer_id, id).name)
  save(edit db, buyer_id, id, new_name)
  new_name
}

// One grade that's spelled in two ways would split a pile for nothing.
pub fn save(edit db: State, buyer_id: Str, id: Str, name: Name) {
  saved = db.grades.get((buyer_id, id))
  naming.check_readable(name, saved: saved)
  namesakes = db.grades.all_with_key(it => it.name, (buyer_id, naming.key(name))).keys()
  if name != saved and namesakes.any(((_, other_id)) => other_id != id) {
    fail calls.invalid("This buyer already has a grade with that name.", field: "name")
  }

  db.grades.put((buyer_id, id), name)
}

export mutation remove(edit db: State, edit tx: Tx, buyer_id: Text, seen: Seen<PricedGrade>) {
  claim if succeeds {
    old db.prices.row((buyer_id, seen.value.id)) == seen.value.price
  }

  claim db.prices.differs_only_at(old db.prices, (buyer_id, seen.value.id))

  access.permit(tx.role, :deal_with_buyers)
  id = seen.value.id
  seen.check_unchanged(with_price(db, buyer_id, id))
  if db.gradings.count_by(it => it.grade, id) > 0 {
    fail calls.invalid("That grade has items in it. Move them to another grade first.")
  }

  db.grades.remove((buyer_id, id))
  db.prices.remove((buyer_id, id))
}
