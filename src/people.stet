// The list of accounts, and an admin's changes to them. access.stet says who may make which.
//
// Nothing here sets a password or an address, since whoever can do that can sign in as anyone, and
// read what's private to them. People choose their own passwords, by a link that's mailed to them.
part invitations

import server/backend { After, Staff, Tx }
import server/members
import server/password_reset
import ./access
import ./account { UserName }
import ./account_mail
import ./roles { Role }
import ./state { database, State }

pub data Person {
  key id: Text,
  name: Text,
  email: Text,
  role: Role,
  is_invited: Bool,
  is_disabled: Bool,
  may_change: Bool,
}

export query list(staff: Staff) -> List<Person> {
  database.members().list().items.map(member => Person {
    id: member.id,
    name: account.name_of(database.state(), member.id),
    email: member.name,
    role: roles.with_rank(member.role),
    is_invited: member.invited,
    is_disabled: member.disabled,
    may_change: access.may_change(staff, member),
  })
}

export mutation set_role(staff: Staff, edit db: State, edit tx: Tx, id: Text, role: Role) {
  access.check_right(staff, :give_roles)

  // An admin may have raised one of their invitations above what they could send. That one stays
  // unless their role is lowered, so it isn't looked at if they get the same role or a higher one.
  is_lowered = tx.members.get(id) is some(member) and role.rank() < member.role
  members.set_role(edit tx, id, role.rank(), members.as_staff(staff), database)
  tx.log_after_commit("done: {staff.id} gave {id} the role {role.name}")
  if is_lowered { delete_lapsed_invitations(staff, edit db, edit tx, id) }
}

// For someone who has left. They're signed out and can't sign in, and their rows stay.
export mutation set_disabled(
  staff: Staff,
  edit db: State,
  edit tx: Tx,
  id: Text,
  is_disabled: Bool,
) {
  claim before members.disable { staff.role >= Role.admin.rank() }
  claim before members.enable { staff.role >= Role.admin.rank() }

  access.check_right(staff, :disable)
  if is_disabled {
    members.disable(edit tx, id, members.as_staff(staff), database)
    tx.log_after_commit("done: {staff.id} disabled {id}")
    delete_lapsed_invitations(staff, edit db, edit tx, id)
  } else {
    members.enable(edit tx, id, members.as_staff(staff), database)
    tx.log_after_commit("done: {staff.id} enabled {id}")
  }
}
