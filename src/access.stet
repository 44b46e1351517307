// Who may do what. Every member may read the guide and add an item, and for anything more an export
// asks here. `State.rules` stops one that forgets.
import calls
import server/private_rows { Private }
import ./roles { Role }
import ./state { Contact }

// To deal with buyers is to keep their details and their grades.
pub type Action = deal_with_buyers | choose_buyers

// Returns why a role may not do something, or none if it may.
table refusal(role: Role, action: Action) -> Str? {
  :coordinator | _                 => none
  :seller      | :deal_with_buyers => none
  _            | :deal_with_buyers => "Only those who deal with buyers can change buyers and grades."
  _            | :choose_buyers    => "Only the coordinator can change this month's buyers."
}

pub fn may(rank: Int, action: Action) -> Bool { refusal(roles.with_rank(rank), action) is none }

pub fn permit(rank: Int, action: Action) {
  if refusal(roles.with_rank(rank), action) is some(reason) { fail calls.forbidden(reason) }
}

// This is the only way to look inside a buyer's contact details.
pub fn contact(rank: Int, stored: Private<Contact>) -> Contact? {
  claim if result is not none { rank >= Role.seller.rank() }

  if not may(rank, :deal_with_buyers) { return none }
  stored.read(private_rows.read_as(stored.owner))
}
