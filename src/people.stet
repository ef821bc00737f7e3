// What coordinators and admins do to other people's accounts. Each can change those of a lower
// rank, and admins can also demote or disable each other. Nobody can change their own, so an admin
// is always left.
//
// Nothing here sets a password or an address, since whoever can do that can sign in as anyone, and
// read what's private to them. People choose their own passwords, by a link that's mailed to them.
import calls { Edit }
import server/backend { After, Staff, Tx }
import server/members
import server/password_reset
import ./account
import ./account { UserName }
import ./account_mail
import ./placements
import ./roles
import ./roles { Role }
import ./state { database, FixKey, State }

// If the role went to whoever joined first, a stranger could take over a new server. If no admin
// can sign in, a new ADMIN_EMAIL adds another, who can then disable the old ones.
pub fn add_first_admin() {
  members.add_admin_from_env_with(
    "ADMIN_EMAIL",
    "ADMIN_PASSWORD",
    database,
    Role.admin.rank(),
    (draft, admin) => { draft.state.names.insert(admin.id, "Admin") },
  )
}

pub data Person {
  key id: Text,
  name: Text,
  email: Text,
  role: Role,
  team_id: Text?,
  intended_team_id: Text?,  // This differs while they wait for the round to end.
  is_invited: Bool,
  is_disabled: Bool,
  may_change: Bool,
}

export query list(staff: Staff) -> List<Person> {
  db = database.state()
  database.members().list().items.map(member => Person {
    id: member.id,
    name: account.name_of(db, member.id),
    email: member.name,
    role: roles.with_rank(member.role),
    team_id: db.team_of(member.id),
    intended_team_id: placements.intended_team(db, member.id),
    is_invited: member.invited,
    is_disabled: member.disabled,
    may_change: member.role < staff.role
      or (member.role == staff.role and staff.role >= Role.admin.rank() and member.id != staff.id),
  })
}

// Adds a member, and mails them a link. Until they've used it, inviting them again sends a new one.
// Checking the mail settings needs a port, which a transaction can't use. So this returns `After`,
// and Invitation's `save` is the transaction.
export mutation invite(
  _: Staff,
  name: UserName,
  email: Text,
  role: Role,
  team_id: Text? = none,
) -> After<Invitation, ()> {
  account_mail.check_can_send()
  After(Invitation { name, email, role, team_id })
}

data Invitation { name: UserName, email: Text, role: Role, team_id: Text? }

Invitation is backend.Change {
  fn save(self, staff: Staff, edit db: State, edit tx: Tx) {
    if @role is not :member { roles.check_at_least(staff.role, :admin) }
    member = password_reset.invite(edit tx, @email, members.as_staff(staff), database)
    members.set_role(edit tx, member.id, @role.rank(), members.as_staff(staff), database)
    db.names.put(member.id, @name)
    db.inviters.put(member.id, tx.user_id)
    if @team_id is not none { placements.place(edit db, member.id, @team_id, tx.user_id) }
  }
}

// A coordinator can place anyone, including themselves. placements.stet says when it takes effect.
export mutation set_team(
  _: Staff,
  edit db: State,
  edit tx: Tx,
  id: Text,
  change: Edit<Text?>,
) -> Text? {
  // They're left on no team but the one that was chosen, and that's where they'll end up.
  claim if succeeds { db.team_of(id) is none or db.team_of(id) == result }
  claim if succeeds { placements.intended_team(db, id) == result }

  if not db.names.has(id) {
    fail calls.not_found("That person's invitation has been withdrawn.")
  }

  team_id = change.over(placements.intended_team(db, id))
  placements.place(edit db, id, team_id, tx.user_id)
  team_id
}

// Whether `set_team` would keep someone waiting until the round ends, if the caller sent it now.
export query would_wait(staff: Staff, db: State, id: Text, team_id: Text?) -> Bool {
  team_id is some(wanted) and placements.must_wait(db, id, wanted, staff.id)
}

// Removes someone who hasn't accepted, which ends their link and frees their address.
export mutation withdraw(staff: Staff, edit db: State, edit tx: Tx, id: Text) {
  members.withdraw_invitation(edit tx, id, members.as_staff(staff), database)
  db.names.remove(id)
  db.inviters.remove(id)
  placements.give_up_fixes(edit db, id)
  placements.move_now(edit db, id, none)
}

// An admin who is disabled or demoted could otherwise get back in, by a link that they had sent to
// a second address of their own.
fn withdraw_staff_invitations(staff: Staff, edit db: State, edit tx: Tx, inviter_id: Str) {
  for id in db.inviters.all().keys().filter(it => db.inviters.get(it) == inviter_id) {
    invariant only_removes_people(old db, db)

    if tx.members.get(id) is some(member) and member.invited and member.role > Role.member.rank() {
      withdraw(staff, edit db, edit tx, id)
    }
  }
}

// This is only a step toward the rules' proofs.
spec fn only_removes_people(before: State, after: State) -> Bool {
  (every id: Text {
    is_kept = after.placements.row(id) == before.placements.row(id)
      and after.moves.row(id) == before.moves.row(id)
    is_kept
      or (not after.names.has(id) and not after.placements.has(id) and not after.moves.has(id))
  })
    and every key: FixKey {
      saved = before.fixes.row(key)
      if saved?.plan?.owner_id is some(owner_id)
          and before.team_of(owner_id) == key.0
          and after.team_of(owner_id) is none {
        identical(after.fixes.row(key), placements.disowned(saved, owner_id))
      } else {
        identical(after.fixes.row(key), saved)
      }
    }
}

fn is_admin(tx: Tx, id: Str) -> Bool {
  tx.members.get(id) is some(member) and member.role >= Role.admin.rank()
}

export mutation set_role(staff: Staff, edit db: State, edit tx: Tx, id: Text, role: Role) {
  roles.check_at_least(staff.role, :admin)
  was_admin = is_admin(tx, id)
  members.set_role(edit tx, id, role.rank(), members.as_staff(staff), database)
  if was_admin and role is not :admin { withdraw_staff_invitations(staff, edit db, edit tx, id) }
}

// For someone who has left. They're signed out, can't sign in, and come off their team at once.
export mutation set_disabled(
  staff: Staff,
  edit db: State,
  edit tx: Tx,
  id: Text,
  is_disabled: Bool,
) {
  claim if succeeds and is_disabled {
    db.team_of(id) is none and placements.intended_team(db, id) is none
  }

  // Enabling them doesn't undo that.
  claim if not is_disabled { identical(db, old db) }

  if is_disabled {
    members.disable(edit tx, id, members.as_staff(staff), database)
    if is_admin(tx, id) { withdraw_staff_invitations(staff, edit db, edit tx, id) }
    placements.place(edit db, id, none, tx.user_id)
  } else {
    members.enable(edit tx, id, members.as_staff(staff), database)
  }
}
