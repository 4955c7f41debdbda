// What tutors and admins do to other people's accounts. Tutors only handle players' invitations.
// Admins also give roles and disable accounts, even each other's. Nobody can change their own, so
// an admin is always left.
//
// Nothing here sets a password or an address, since whoever can do that can sign in as anyone, and
// read what's private to them. People choose their own passwords, by a link that's mailed to them.
import server/backend { After, Staff, Tx }
import server/members
import server/password_reset
import ./access
import ./account { UserName }
import ./account_mail
import ./roles { Role }
import ./state { database, State }

// If the role went to whoever joined first, a stranger could take over a new server. If no admin
// can sign in, a new ADMIN_EMAIL adds another, who can then disable the old ones.
pub fn add_first_admin() {
  members.add_admin_from_env_with(
    "ADMIN_EMAIL",
    "ADMIN_PASSWORD",
    database,
    Role.admin.rank(),
    (draft, admin) => { draft.state.names.insert(admin.id, "Admin") },
  )
}

pub data Person {
  key id: Text,
  name: Text,
  email: Text,
  role: Role,
  is_invited: Bool,
  is_disabled: Bool,
  may_change: Bool,
}

export query list(staff: Staff) -> List<Person> {
  database.members().list().items.map(member => Person {
    id: member.id,
    name: account.name_of(database.state(), member.id),
    email: member.name,
    role: roles.with_rank(member.role),
    is_invited: member.invited,
    is_disabled: member.disabled,
    may_change: access.may_change(staff, member),
  })
}

// Adds a member, and mails them a link. Until they've used it, inviting them again sends a new one.
// Checking the mail settings needs a port, which a transaction can't use. So this returns `After`,
// and Invitation's `save` is the transaction.
export mutation invite(_: Staff, name: UserName, email: Text, role: Role) -> After<Invitation, ()> {
  account_mail.check_can_send()
  After(Invitation { name, email, role })
}

data Invitation { name: UserName, email: Text, role: Role }

Invitation is backend.Change {
  fn save(self, staff: Staff, edit db: State, edit tx: Tx) {
    access.check_right(staff, :invite(@role))
    member = password_reset.invite(edit tx, @email, members.as_staff(staff), database)
    members.set_role(edit tx, member.id, @role.rank(), members.as_staff(staff), database)
    db.names.put(member.id, @name)
    db.inviters.put(member.id, tx.user_id)
    tx.log_after_commit("done: {staff.id} invited {member.id} with the role {@role.name}")
  }
}

// Removes someone who hasn't accepted, which ends their link and frees their address.
export mutation withdraw(staff: Staff, edit db: State, edit tx: Tx, id: Text) {
  delete_invitation(staff, edit db, edit tx, id)
}

fn delete_invitation(staff: Staff, edit db: State, edit tx: Tx, id: Str) {
  members.withdraw_invitation(edit tx, id, members.as_staff(staff), database)
  db.names.remove(id)
  db.inviters.remove(id)
  tx.log_after_commit("done: {staff.id} deleted the invitation of {id}")
}

// Deletes what someone has sent and could no longer send, since the link may be in their own hands.
// An invitation that's disabled stays, because it's what keeps that address from joining.
fn delete_lapsed_invitations(staff: Staff, edit db: State, edit tx: Tx, sender_id: Str) {
  sender = tx.members.get(sender_id) else panic("their account has just been changed")
  for id in db.inviters.all_with_key(it => it.inviter, sender_id).keys() {
    invitee = tx.members.get(id) else continue
    if not invitee.invited or invitee.disabled { continue }
    if not access.could_invite(sender, invitee) { delete_invitation(staff, edit db, edit tx, id) }
  }
}

export mutation set_role(staff: Staff, edit db: State, edit tx: Tx, id: Text, role: Role) {
  access.check_right(staff, :give_roles)

  // An admin may have raised one of their invitations above what they could send. That one stays
  // unless their role is lowered, so it isn't looked at if they get the same role or a higher one.
  is_lowered = tx.members.get(id) is some(member) and role.rank() < member.role
  members.set_role(edit tx, id, role.rank(), members.as_staff(staff), database)
  tx.log_after_commit("done: {staff.id} gave {id} the role {role.name}")
  if is_lowered { delete_lapsed_invitations(staff, edit db, edit tx, id) }
}

// For someone who has left. They're signed out and can't sign in, and their rows stay.
export mutation set_disabled(
  staff: Staff,
  edit db: State,
  edit tx: Tx,
  id: Text,
  is_disabled: Bool,
) {
  claim before members.disable { staff.role >= Role.admin.rank() }
  claim before members.enable { staff.role >= Role.admin.rank() }

  access.check_right(staff, :disable)
  if is_disabled {
    members.disable(edit tx, id, members.as_staff(staff), database)
    tx.log_after_commit("done: {staff.id} disabled {id}")
    delete_lapsed_invitations(staff, edit db, edit tx, id)
  } else {
    members.enable(edit tx, id, members.as_staff(staff), database)
    tx.log_after_commit("done: {staff.id} enabled {id}")
  }
}
