// What coordinators do to other people's accounts. Nobody can change their own, so a coordinator is
// always left.
//
// Few waste pickers use email, so the app sends none. A coordinator hands each member a code, with
// which they choose their own password.
import calls
import unicode
import server/backend { ShownOnce, Staff, Tx }
import server/members
import ./account { UserName }
import ./codes
import ./naming
import ./roles { Role }
import ./state { database, State }

// If the role went to whoever came first, a stranger could take over a new server. If no
// coordinator can sign in, a new ADMIN_EMAIL adds another.
pub fn add_first_coordinator() {
  members.add_admin_from_env_with(
    "ADMIN_EMAIL",
    "ADMIN_PASSWORD",
    database,
    Role.coordinator.rank(),
    (draft, coordinator) => { draft.state.names.insert(coordinator.id, "Admin") },
  )
}

pub type Login = Text
  where not it.is_blank() and it.size <= 64 and not it.has('/'),
    "Enter a short username, with no slash in it."

pub data Person {
  key id: Text,
  name: Text,
  username: Text,
  role: Role,
  is_invited: Bool,
  is_disabled: Bool,
  may_change: Bool,
}

export query list(staff: Staff) -> List<Person> {
  database.members().list().items.map(member => Person {
    id: member.id,
    name: account.name_of(database.state(), member.id),
    username: member.name,
    role: roles.with_rank(member.role),
    is_invited: member.invited,
    is_disabled: member.disabled,
    may_change: member.id != staff.id,
  })
}

// Adds a member, and returns their code.
export mutation invite(
  staff: Staff,
  edit db: State,
  edit tx: Tx,
  name: UserName,
  username: Login,
  role: Role,
) -> ShownOnce {
  naming.check_readable(name)

  // The library would renew an open invitation, and so give one person's account to a namesake.
  login = unicode.trim(username)
  if tx.members.any_by_name(login) is not none {
    fail calls.invalid("Someone already has that username.", field: "username")
  }

  (id, code) = codes.hand_out(staff, edit db, edit tx, login)
  members.set_role(edit tx, id, role.rank(), members.as_staff(staff), database)
  db.names.insert(id, name)
  code
}

// For someone who has lost their password or their code. Neither works after this.
export mutation new_code(staff: Staff, edit db: State, edit tx: Tx, id: Text) -> ShownOnce {
  member = tx.members.get(id) else fail calls.not_found()
  if member.disabled { fail calls.invalid("Enable their account first.") }
  codes.end_all_by(staff, db, edit tx, id)  // Their phone may have been stolen.

  // The library only clears the password of someone who ranks below the caller.
  permission = members.as_staff(staff)
  members.set_role(edit tx, id, Role.sorter.rank(), permission, database)
  members.set_password(edit tx, id, members.no_password(), permission, database)
  (_, code) = codes.hand_out(staff, edit db, edit tx, member.name)
  members.set_role(edit tx, id, member.role, permission, database)
  code
}

export mutation set_role(staff: Staff, edit db: State, edit tx: Tx, id: Text, role: Role) {
  if role is not :coordinator { codes.end_all_by(staff, db, edit tx, id) }
  members.set_role(edit tx, id, role.rank(), members.as_staff(staff), database)
}

// For someone who has left. They're signed out and can't sign in, and their rows stay.
export mutation set_disabled(
  staff: Staff,
  edit db: State,
  edit tx: Tx,
  id: Text,
  is_disabled: Bool,
) {
  if is_disabled {
    codes.end_all_by(staff, db, edit tx, id)
    members.disable(edit tx, id, members.as_staff(staff), database)
  } else {
    members.enable(edit tx, id, members.as_staff(staff), database)
  }
}
