// An invitation to an account, from its sending to its deletion. It's accepted in reset.stet, by
// choosing a password. As a part of people.stet, its requests are at that module's addresses.
part of people

// Adds a member, and mails them a link. Until they've used it, inviting them again sends a new one.
// Checking the mail settings needs a port, which a transaction can't use. So this returns `After`,
// and Invitation's `save` is the transaction.
export mutation invite(_: Staff, name: UserName, email: Text, role: Role) -> After<Invitation, ()> {
  account_mail.check_can_send()
  After(Invitation { name, email, role })
}

data Invitation { name: UserName, email: Text, role: Role }

Invitation is backend.Change {
  fn save(self, staff: Staff, edit db: State, edit tx: Tx) {
    access.check_right(staff, :invite(@role))
    member = password_reset.invite(edit tx, @email, members.as_staff(staff), database)
    members.set_role(edit tx, member.id, @role.rank(), members.as_staff(staff), database)
    db.names.put(member.id, @name)
    db.inviters.put(member.id, tx.user_id)
    tx.log_after_commit("done: {staff.id} invited {member.id} with the role {@role.name}")
  }
}

// Removes someone who hasn't accepted, which ends their link and frees their address.
export mutation withdraw(staff: Staff, edit db: State, edit tx: Tx, id: Text) {
  delete_invitation(staff, edit db, edit tx, id)
}

fn delete_invitation(staff: Staff, edit db: State, edit tx: Tx, id: Str) {
  members.withdraw_invitation(edit tx, id, members.as_staff(staff), database)
  db.names.remove(id)
  db.inviters.remove(id)
  tx.log_after_commit("done: {staff.id} deleted the invitation of {id}")
}

// Deletes what someone has sent and could no longer send, since the link may be in their own hands.
// An invitation that's disabled stays, because it's what keeps that address from joining.
fn delete_lapsed_invitations(staff: Staff, edit db: State, edit tx: Tx, sender_id: Str) {
  sender = tx.members.get(sender_id) else panic("their account has just been changed")
  for id in db.inviters.all_with_key(it => it.inviter, sender_id).keys() {
    invitee = tx.members.get(id) else continue
    if not invitee.invited or invitee.disabled { continue }
    if not access.could_invite(sender, invitee) { delete_invitation(staff, edit db, edit tx, id) }
  }
}
