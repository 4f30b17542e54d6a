// What engineers do to other people's accounts. Nobody can change their own, so an engineer is
// always left.
//
// A station that has lost its power can't count on mail. So people choose their passwords by a link
// that an engineer hands over.
import calls
import server/backend { ShownOnce, Staff, Tx }
import server/members
import server/password_reset
import ./account { UserName }
import ./roles { Role }
import ./state { database, State }

// If the role went to whoever came first, a stranger could take over a new server. If no engineer
// can sign in, a new ADMIN_EMAIL adds another, who can then disable the old ones.
pub fn add_first_engineer() {
  members.add_admin_from_env_with(
    "ADMIN_EMAIL",
    "ADMIN_PASSWORD",
    database,
    Role.engineer.rank,
    (draft, engineer) => { draft.state.names.insert(engineer.id, "Station engineer") },
  )
}

pub data Person {
  key id: Text,
  name: Text,
  email: Text,
  role: Role,
  is_invited: Bool,
  is_disabled: Bool,
  may_change: Bool,
}

export query list(staff: Staff) -> List<Person> {
  database.members().list().items.map(member => Person {
    id: member.id,
    name: account.name_of(database.state(), member.id),
    email: member.name,
    role: roles.with_rank(member.role),
    is_invited: member.invited,
    is_disabled: member.disabled,
    may_change: member.id != staff.id,
  })
}

// Returns the code for their link. Until they've used it, inviting them again makes a new one.
export mutation invite(
  staff: Staff,
  edit db: State,
  edit tx: Tx,
  name: UserName,
  email: Text,
  role: Role,
) -> ShownOnce {
  (member, code) = password_reset.invite_by_hand(edit tx, email, members.as_staff(staff), database)
  members.set_role(edit tx, member.id, role.rank, members.as_staff(staff), database)
  db.names.put(member.id, name)
  db.link_makers.put(member.id, tx.user_id)
  backend.show_once(code)
}

// For someone who has lost their password or their link. Neither works after this.
export mutation new_link(staff: Staff, edit db: State, edit tx: Tx, id: Text) -> ShownOnce {
  member = tx.members.get(id) else fail calls.not_found("That account no longer exists.")
  if member.role >= staff.role {
    fail calls.forbidden("To reset an engineer's password, make them a technician first.")
  }

  if member.disabled { fail calls.invalid("Enable their account first.") }
  email = copy member.name
  members.set_password(edit tx, id, members.no_password(), members.as_staff(staff), database)
  (_, code) = password_reset.invite_by_hand(edit tx, email, members.as_staff(staff), database)
  db.link_makers.put(id, tx.user_id)
  backend.show_once(code)
}

export mutation set_role(staff: Staff, edit db: State, edit tx: Tx, id: Text, role: Role) {
  members.set_role(edit tx, id, role.rank, members.as_staff(staff), database)
  if role is not :engineer { cancel_links_made_by(id, staff, edit db, edit tx) }
}

// For someone who has left. They're signed out and can't sign in, and the log keeps their name.
export mutation set_disabled(
  staff: Staff,
  edit db: State,
  edit tx: Tx,
  id: Text,
  is_disabled: Bool,
) {
  if is_disabled {
    members.disable(edit tx, id, members.as_staff(staff), database)
    cancel_links_made_by(id, staff, edit db, edit tx)
  } else {
    members.enable(edit tx, id, members.as_staff(staff), database)
  }
}

// An engineer may have kept any link that she made, and could come back as that person.
fn cancel_links_made_by(maker: Str, staff: Staff, edit db: State, edit tx: Tx) {
  for id in db.link_makers.keys_in(:all) {
    if db.link_makers.get(id) != maker { continue }
    db.link_makers.remove(id)

    // Someone who is still invited has no sessions, but signing them out also ends their link.
    if tx.members.get(id)?.invited == true {
      members.end_sessions(edit tx, id, members.as_staff(staff), database)
    }
  }
}
