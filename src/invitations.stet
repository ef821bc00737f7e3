// Sending and withdrawing invitations. This is part of people.stet, since a call's address has its
// module's name, and pages that are already open send these to people/invite and people/withdraw.
part of people

// Adds a member, and mails them a link. Until they've used it, inviting them again sends a new one.
// Checking the mail settings needs a port, which a transaction can't use. So this returns `After`,
// and Invitation's `save` is the transaction.
export mutation invite(
  _: Staff,
  name: UserName,
  email: Text,
  role: Role,
  team_id: Text? = none,
) -> After<Invitation, ()> {
  account_mail.check_can_send()
  After(Invitation { name, email, role, team_id })
}

data Invitation { name: UserName, email: Text, role: Role, team_id: Text? }

Invitation is backend.Change {
  fn save(self, staff: Staff, edit db: State, edit tx: Tx) {
    if @role is not :member { roles.check_at_least(staff.role, :admin) }
    member = password_reset.invite(edit tx, @email, members.as_staff(staff), database)
    members.set_role(edit tx, member.id, @role.rank(), members.as_staff(staff), database)
    db.names.put(member.id, @name)
    db.inviters.put(member.id, tx.user_id)
    if @team_id is not none { placements.place(edit db, member.id, @team_id, tx.user_id) }
  }
}

// Removes someone who hasn't accepted, which ends their link and frees their address.
export mutation withdraw(staff: Staff, edit db: State, edit tx: Tx, id: Text) {
  withdraw_all(staff, edit db, edit tx, [id])
}

// An admin who is disabled or demoted could otherwise get back in, by a link that they had sent to
// a second address of their own.
fn withdraw_staff_invitations(staff: Staff, edit db: State, edit tx: Tx, inviter_id: Str) {
  ids = db.inviters.all().keys().filter(id => {
    db.inviters.get(id) == inviter_id
      and tx.members.get(id) is some(member)
      and member.invited
      and member.role > Role.member.rank()
  })

  withdraw_all(staff, edit db, edit tx, ids)
}

fn withdraw_all(staff: Staff, edit db: State, edit tx: Tx, ids: [Text]) {
  for done, id in ids {
    invariant every removed_id in ids[..done] { not db.names.has(removed_id) }

    members.withdraw_invitation(edit tx, id, members.as_staff(staff), database)
    db.names.remove(id)
    db.inviters.remove(id)
  }

  placements.forget(edit db, ids)
}
