// The people and firms that the cooperative sells to.
import calls { Edit, Seen }
import server/backend { Tx, User }
import server/private_rows { Private }
import ../share/amounts { Price }
import ../share/descriptions { Name, Remark }
import ./access
import ./grades { Grade }
import ./gradings { Verdict }
import ./naming
import ./overwrites
import ./roles { Role }
import ./state { Contact, State }

pub type Phone = state.Phone

pub data Buyer { key id: Text, name: Text }
pub data Details { name: Name, phone: Phone = "", notes: Remark = "" }

// `details` is none for those who don't deal with buyers.
pub data BuyerPage { buyer: Buyer, details: Details? }

pub fn find(db: State, id: Str) -> Buyer {
  Buyer { id, name: db.buyers.get(id) else fail calls.not_found("That buyer has been removed.") }
}

// In the order of their names.
pub fn all(db: State) -> List<Buyer> {
  claim every buyer in result { db.buyers.row(buyer.id) == buyer.name }
  claim every id: Text {
    db.buyers.row(id) is none or (any buyer in result { buyer.id == id })
  }

  claim result.all_distinct(buyer => buyer.id)

  db.buyers.all_by(it => it.name).to_map().map((id, name) => Buyer { id, name })
}

export query list(_user: User, db: State) -> List<Buyer> { all(db) }

export query one(user: User, db: State, id: Text) -> BuyerPage {
  claim before access.contact(rank, _) { rank == user.role }
  claim if succeeds and user.role < Role.seller.rank() { result.details is none }

  BuyerPage { buyer: find(db, id), details: details_of(db, user.role, id) }
}

fn details_of(db: State, rank: Int, id: Str) -> Details? {
  Contact { phone, notes } = try access.contact(rank, try db.contacts.get(id))
  Details { name: try db.buyers.get(id), phone, notes }
}

// Returns the new buyer's id.
export mutation add(edit db: State, edit tx: Tx, details: Details) -> Text {
  access.permit(tx.role, :deal_with_buyers)
  id = tx.new_id()
  save(edit db, tx.role, id, details)
  id
}

export mutation change(edit db: State, edit tx: Tx, id: Text, details: Edit<Details>) -> Details {
  claim before access.contact(rank, _) { rank == old tx.role }

  access.permit(tx.role, :deal_with_buyers)
  saved = details_of(db, tx.role, id) else fail calls.not_found("That buyer has been removed.")
  changed = details.over(saved)
  save(edit db, tx.role, id, changed)
  changed
}

pub fn save(edit db: State, rank: Int, id: Str, details: Details) {
  access.permit_buyer_name(db, rank, id, details.name)
  saved = db.buyers.get(id)
  naming.check_readable(details.name, saved: saved)
  namesakes = db.buyers.all_with_key(it => it.name, naming.key(details.name)).keys()
  if details.name != saved and namesakes.any(other_id => other_id != id) {
    fail calls.invalid("There's already a buyer with that name.", field: "name")
  }

  db.buyers.put(id, details.name)
  db.contacts.put(id, Private("sellers", Contact { phone: details.phone, notes: details.notes }))
}

// The grades that go when a buyer is removed. `verdicts` is by item, for those that they've graded,
// and `prices` is by grade.
pub data Dossier {
  buyer: Buyer,
  grades: List<Grade>,
  verdicts: Map<Text, Verdict>,
  prices: Map<Text, Price> = Map(),
}

export mutation remove(edit db: State, edit tx: Tx, seen: Seen<Dossier>) {
  claim every key: (Text, Text) {
    fails
      or db.gradings.row(key) == old db.gradings.row(key)
      or (key.1 == seen.value.buyer.id
        and seen.value.verdicts.get(key.0) is some(verdict)
        and gradings.is_shown_by(old db, key, verdict))
  }

  claim every key: (Text, Text) {
    fails
      or db.prices.row(key) == old db.prices.row(key)
      or (key.0 == seen.value.buyer.id and seen.value.prices.get(key.1) == old db.prices.row(key))
  }

  access.permit(tx.role, :deal_with_buyers)
  id = seen.value.buyer.id
  their_gradings = overwrites.whole_buyer(db, seen)
  if db.choice.buyer_ids.has(id) {
    fail calls.invalid(
      "That's one of this month's buyers. The coordinator has to untick them first."
    )
  }

  db.buyers.remove(id)
  db.contacts.remove(id)
  _ = db.grades.remove_range(:under(id))
  _ = db.prices.remove_range(:under(id))
  db.regrade(their_gradings, none)
  prove every key: (Text, Text) { key.1 != id or db.gradings.row(key) is none }
}
