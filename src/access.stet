// Who may do what. Every member may read the guide and add an item, and for anything more an export
// asks here. `State.rules` stops one that forgets.
import calls { CallError }
import server/backend { Tx }
import server/private_rows { Private }
import ./roles { Role }
import ./state { Contact, Item, State }

// To deal with buyers is to keep their details and their grades. To sell is to set prices, correct,
// delete or join bales, and make sales.
pub type Action = deal_with_buyers | choose_buyers | sell | cancel_sales

// Returns why a role may not do something, or none if it may.
table refusal(role: Role, action: Action) -> CallError? {
  :coordinator | _                 => none
  :seller      | :deal_with_buyers => none
  :seller      | :sell             => none
  _            | :sell             => calls.forbidden("Only those who deal with buyers can set prices, or change or sell a bale.")
  _            | :deal_with_buyers => calls.forbidden("Only those who deal with buyers can change buyers and grades.")
  _            | :choose_buyers    => calls.forbidden("Only the coordinator can change this month's buyers.")
  _            | :cancel_sales     => calls.forbidden("Only the coordinator can cancel a sale.")
}

pub fn may(rank: Int, action: Action) -> Bool { refusal(roles.with_rank(rank), action) is none }

pub fn permit(rank: Int, action: Action) {
  if refusal(roles.with_rank(rank), action) is some(reason) { fail reason }
}

// Items are removed one at a time, so a sorter mustn't be able to bury the list to ask.
pub fn permit_new_item(db: State, user_id: Str, rank: Int) {
  if not may(rank, :deal_with_buyers) and db.unanswered_count(user_id) >= state.most_unanswered {
    fail calls.forbidden(
      "You already have at least 200 items that no buyer has answered for, so ask a seller to record some answers first."
    )
  }
}

// The guide says whom the coordinator chose by name, so a new name is as good as another choice.
pub fn permit_buyer_name(db: State, rank: Int, id: Str, name: Str) {
  if db.choice.buyer_ids.has(id) and db.buyers.get(id) != name and not may(rank, :choose_buyers) {
    fail calls.forbidden(
      "That's one of this month's buyers, so ask the coordinator to rename them."
    )
  }
}

// A grade is for the item as it was described, so editing a graded item is as good as changing its
// grades.
pub fn item_refusal(db: State, user_id: Str, rank: Int, id: Str, saved: Item) -> CallError? {
  if may(rank, :deal_with_buyers) { return none }
  if saved.added_by != user_id {
    return calls.forbidden("Someone else added that item, so ask a seller to change it.")
  }

  if db.gradings.count_under(id) > 0 {
    return calls.forbidden("A buyer has graded that item, so ask a seller to change it.")
  }

  none
}

// Returns the item if the member may edit or remove it.
pub fn item_to_change(db: State, tx: Tx, id: Str) -> Item {
  saved = db.items.get(id) else fail calls.not_found("That item has been removed.")
  if item_refusal(db, tx.user_id, tx.role, id, saved) is some(reason) { fail reason }

  saved
}

// This is the only way to look inside a buyer's contact details.
pub fn contact(rank: Int, stored: Private<Contact>) -> Contact? {
  claim if result is not none { rank >= Role.seller.rank() }
  claim before private_rows.read_as(_) { rank >= Role.seller.rank() }

  if not may(rank, :deal_with_buyers) { return none }
  stored.read(private_rows.read_as(stored.owner))
}
