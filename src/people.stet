// What coordinators and admins do to other people's accounts. Each can change those of a lower
// rank, and admins can also demote or disable each other. Nobody can change their own, so an admin
// is always left.
//
// Nothing here sets a password or an address, since whoever can do that can sign in as anyone, and
// read what's private to them. People choose their own passwords, by a link that's mailed to them.
part invitations

import calls { Edit }
import server/backend { After, Staff, Tx }
import server/members
import server/password_reset
import ./account
import ./account { UserName }
import ./account_mail
import ./placements
import ./roles
import ./roles { Role }
import ./state { database, State }

// If the role went to whoever joined first, a stranger could take over a new server. If no admin
// can sign in, a new ADMIN_EMAIL adds another, who can then disable the old ones.
pub fn add_first_admin() {
  members.add_admin_from_env_with(
    "ADMIN_EMAIL",
    "ADMIN_PASSWORD",
    database,
    Role.admin.rank(),
    (draft, admin) => { draft.state.names.insert(admin.id, "Admin") },
  )
}

pub data Person {
  key id: Text,
  name: Text,
  email: Text,
  role: Role,
  team_id: Text?,
  intended_team_id: Text?,  // This differs while they wait for the round to end.
  is_invited: Bool,
  is_disabled: Bool,
  may_change: Bool,
}

export query list(staff: Staff) -> List<Person> {
  db = database.state()
  database.members().list().items.map(member => Person {
    id: member.id,
    name: account.name_of(db, member.id),
    email: member.name,
    role: roles.with_rank(member.role),
    team_id: db.team_of(member.id),
    intended_team_id: placements.intended_team(db, member.id),
    is_invited: member.invited,
    is_disabled: member.disabled,
    may_change: member.role < staff.role
      or (member.role == staff.role and staff.role >= Role.admin.rank() and member.id != staff.id),
  })
}

// A coordinator can place anyone, including themselves. placements.stet says when it takes effect.
export mutation set_team(
  _: Staff,
  edit db: State,
  edit tx: Tx,
  id: Text,
  change: Edit<Text?>,
) -> Text? {
  // They're left on no team but the one that was chosen, and that's where they'll end up.
  claim if succeeds { db.team_of(id) is none or db.team_of(id) == result }
  claim if succeeds { placements.intended_team(db, id) == result }

  if not db.names.has(id) {
    fail calls.not_found("That person's invitation has been withdrawn.")
  }

  team_id = change.over(placements.intended_team(db, id))
  placements.place(edit db, id, team_id, tx.user_id)
  team_id
}

// Whether `set_team` would keep someone waiting until the round ends, if the caller sent it now.
export query would_wait(staff: Staff, db: State, id: Text, team_id: Text?) -> Bool {
  team_id is some(wanted) and placements.must_wait(db, id, wanted, staff.id)
}

fn is_admin(tx: Tx, id: Str) -> Bool {
  tx.members.get(id) is some(member) and member.role >= Role.admin.rank()
}

export mutation set_role(staff: Staff, edit db: State, edit tx: Tx, id: Text, role: Role) {
  roles.check_at_least(staff.role, :admin)
  was_admin = is_admin(tx, id)
  members.set_role(edit tx, id, role.rank(), members.as_staff(staff), database)
  if was_admin and role is not :admin { withdraw_staff_invitations(staff, edit db, edit tx, id) }
}

// For someone who has left. They're signed out, can't sign in, and come off their team at once.
export mutation set_disabled(
  staff: Staff,
  edit db: State,
  edit tx: Tx,
  id: Text,
  is_disabled: Bool,
) {
  claim if succeeds and is_disabled {
    db.team_of(id) is none and placements.intended_team(db, id) is none
  }

  // Enabling them doesn't undo that.
  claim if not is_disabled { identical(db, old db) }

  if is_disabled {
    members.disable(edit tx, id, members.as_staff(staff), database)
    if is_admin(tx, id) { withdraw_staff_invitations(staff, edit db, edit tx, id) }

    // They may be enabled again, so they aren't forgotten as someone who is withdrawn is.
    placements.place(edit db, id, none, tx.user_id)
  } else {
    members.enable(edit tx, id, members.as_staff(staff), database)
  }
}
