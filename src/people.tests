import test_tabs { open_tab }
import server/scenarios { TestClient, anonymous, checkpoint, kill, start }
import ./account { mailed_code, signed_in }
import ./factory
import ./main { play }
import ./people
import ./reset
import ./roles { Role }
import ./teams

// Returns someone whom the admin has invited, and their account's id.
pub fn invited(name: Str, role: Role = :member, team_id: Text? = none) -> (TestClient, Text) {
  (admin, since) = (signed_in("admin"), checkpoint())
  admin.send(Server.people.invite(name, "{name}@example.com", role, team_id))
  anonymous().send(Server.reset.set_password(mailed_code(name, since), "a-password"))
  (signed_in(name), id_of(admin, name))
}

pub fn id_of(staff: TestClient, name: Str) -> Text {
  everyone = staff.send(Server.people.list())
  copy (everyone.first_where(it => it.email == "{name}@example.com") else panic("not listed")).id
}

test "an admin invites someone as staff, demotes them, and disables them"
    with scenarios, test_tabs {
  play(() => {
    (office, since) = (signed_in("admin").open_tab("/people"), checkpoint())
    office.click("Invite someone")
    office.type("Their name", "ann")
    office.type("Their email", "ann@example.com")
    office.type("Their role", "coordinator")
    office.click("Invite")
    anonymous().send(Server.reset.set_password(mailed_code("ann", since), "a-password"))

    ann = signed_in("ann")
    expect ann.send(Server.people.list()).size == 2
    office.click("Manage ann@example.com")
    office.click("Make member")
    expect ann.send(Server.people.list()) fails e and e.kind is :forbidden
    office.click("Disable account")
    expect ann.send(Server.people.list()) fails e and e.kind is :signed_out
  })
}

test "staff can't give a role, or change their equals or an admin" with scenarios {
  play(() => {
    ((ann, _), _) = (invited("ann", :coordinator), invited("bo", :coordinator))
    inviting = Server.people.invite("cy", "cy@example.com", :coordinator)
    expect ann.send(inviting) fails e and e.kind is :forbidden
    for person in ann.send(Server.people.list()) {
      expect ann.send(Server.people.set_disabled(person.id, true)) fails e and e.kind is :forbidden
    }
  })
}

test "an admin can disable another, even the first, but not themselves" with scenarios {
  play(() => {
    ((ann, ann_id), first) = (invited("ann", :admin), signed_in("admin"))
    ann.send(Server.people.set_disabled(id_of(ann, "admin"), true))
    expect first.send(Server.people.list()) fails e and e.kind is :signed_out
    expect ann.send(Server.people.set_disabled(ann_id, true)) fails e and e.kind is :forbidden
  })
}

// ## Invitations whose sender is disabled or demoted

fn names_listed(staff: TestClient) -> List<Text> {
  staff.send(Server.people.list()).map(person => person.name)
}

// Returns the code in the invitation's link.
fn sent_by(sender: TestClient, name: Str, role: Role, team_id: Text? = none) -> Text {
  since = checkpoint()
  sender.send(Server.people.invite(name, "{name}@example.com", role, team_id))
  mailed_code(name, since)
}

fn link_works(code: Str) -> Bool {
  anonymous().post_call(Server.reset.set_password(code, "a-password")).status() == 200
}

test "disabling or demoting an admin withdraws the invitations above member that they sent last"
    with scenarios, test_tabs {
  (button, undoing) =
    each(("Disable account", "Enable account"), ("Make coordinator", "Make admin"))
  play(() => {
    plant = factory.with_teams()
    (ben, _) = invited("ben", :admin)
    ended = [sent_by(ben, "chie", :admin), sent_by(ben, "dai", :coordinator)]
    _ = sent_by(ben, "emi", :admin)
    fumis = sent_by(ben, "fumi", :member, plant.crew("Weld").team_id)
    emis = sent_by(plant.admin, "emi", :admin)

    office = plant.admin.open_tab("/people")
    office.click("Manage ben@example.com")
    office.click(button)
    left: List<Text> = ["Admin", "press", "weld", "paint", "ben", "emi", "fumi"]
    expect names_listed(plant.admin) == left
    expect not office.is_visible("chie@example.com") and office.is_visible("emi@example.com")
    expect not ended.any(code => link_works(code))

    office.click(undoing)
    office.close()
    kill()
    start([])
    expect names_listed(plant.admin) == left and not ended.any(code => link_works(code))
    expect link_works(emis) and signed_in("emi").send(Server.account.me()).is_admin
    expect link_works(fumis) and not signed_in("fumi").send(Server.account.me()).is_coordinator
    expect signed_in("fumi").send(Server.teams.list()).first_where(it => it.is_mine)?.details.name
      == "Weld"
  })
}

test "an invitation in older data stands when its sender is disabled, until it's withdrawn"
    with scenarios {
  factory.play_before_width(plant => {
    plant.admin.send(Server.people.set_disabled(id_of(plant.admin, "ben"), true))
    chie = plant.admin.send(Server.people.list()).last() else panic("someone is listed")
    expect chie.name == "chie" and chie.is_invited and chie.role is :admin
    plant.admin.send(Server.people.withdraw(chie.id))
    expect not names_listed(plant.admin).has("chie")
  })
}
