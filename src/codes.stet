// The codes with which members choose a password. Whoever makes one could use it themselves, so it
// mustn't outlast their place as a coordinator.
import server/backend { ShownOnce, Staff, Tx }
import server/members
import server/password_reset
import ./roles { Role }
import ./state { database, State }

// Adds a member with this username if there's none, and returns their id and their code.
pub fn hand_out(staff: Staff, edit db: State, edit tx: Tx, username: Str) -> (Text, ShownOnce) {
  (member, code) =
    password_reset.invite_by_hand(edit tx, username, members.as_staff(staff), database)
  db.code_makers.put(member.id, tx.user_id)
  (member.id, backend.show_once(code))
}

// Call this before a member loses their place. If they're a coordinator, it ends the unused codes
// that they made, and any whose maker wasn't saved, which may be theirs.
pub fn end_all_by(staff: Staff, db: State, edit tx: Tx, maker_id: Str) {
  if tx.members.get(maker_id)?.role != Role.coordinator.rank() { return }
  for member in tx.members.list().items {
    if member.invited and (db.code_makers.get(member.id) else maker_id) == maker_id {
      // Signing someone out everywhere also ends their code.
      members.end_sessions(edit tx, member.id, members.as_staff(staff), database)
    }
  }
}
