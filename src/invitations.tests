import tasks
import test_tabs { css }
import server/scenarios { TestClient, anonymous, checkpoint, kill, start }
import ./account { mailed_code, signed_in }
import ./factory
import ./fixing { new_seal, send_plan, welds_work }
import ./main { play }
import ./older_data { before_width, play_from }
import ./people { id_of, invited }
import ./reset
import ./roles { Role }
import ./teams

// ## Invitations whose sender is disabled or demoted

fn names_listed(staff: TestClient) -> List<Text> {
  staff.send(Server.people.list()).map(person => person.name)
}

// Returns the code in the invitation's link.
fn sent_by(sender: TestClient, name: Str, role: Role, team_id: Text? = none) -> Text {
  since = checkpoint()
  sender.send(Server.people.invite(name, "{name}@example.com", role, team_id))
  mailed_code(name, since)
}

fn link_works(code: Str) -> Bool {
  anonymous().post_call(Server.reset.set_password(code, "a-password")).status() == 200
}

test "disabling or demoting an admin withdraws the invitations above member that they sent last"
    with scenarios, test_tabs {
  (button, undoing) =
    each(("Disable account", "Enable account"), ("Make coordinator", "Make admin"))
  play(() => {
    plant = factory.with_teams()
    (ben, _) = invited("ben", :admin)
    ended = [sent_by(ben, "chie", :admin), sent_by(ben, "dai", :coordinator)]
    _ = sent_by(ben, "emi", :admin)
    fumis = sent_by(ben, "fumi", :member, plant.crew("Weld").team_id)
    emis = sent_by(plant.admin, "emi", :admin)

    office = plant.admin.open_tab("/people")
    office.click("Manage ben@example.com")
    office.click(button)
    left: List<Text> = ["Admin", "press", "weld", "paint", "ben", "emi", "fumi"]
    expect names_listed(plant.admin) == left
    expect not office.is_visible("chie@example.com") and office.is_visible("emi@example.com")
    expect not ended.any(code => link_works(code))

    office.click(undoing)
    office.close()
    kill()
    start([])
    expect names_listed(plant.admin) == left and not ended.any(code => link_works(code))
    expect link_works(emis) and signed_in("emi").send(Server.account.me()).is_admin
    expect link_works(fumis) and not signed_in("fumi").send(Server.account.me()).is_coordinator
    expect signed_in("fumi").send(Server.teams.list()).first_where(it => it.is_mine)?.details.name
      == "Weld"
  })
}

test "someone whose invitation goes that way comes off their team and their fix, even in a round"
    with scenarios {
  play(() => {
    plant = factory.after_january()
    (ben, ben_id) = invited("ben", :admin)
    _ = sent_by(ben, "chie", :coordinator, plant.crew("Weld").team_id)
    plan = new_seal(id_of(plant.admin, "chie"))
    send_plan(plant.member("Weld"), welds_work(plant, "Shine"), plan)
    february = plant.open("2027-02")
    plant.admin.send(Server.people.set_disabled(ben_id, true))
    expect plant.admin.send(Server.teams.list())[1].members == ["weld"]
    expect welds_work(plant, "Shine").plan.owner_id is none
    plant.finish(february)
  })
}

test "an invitation in older data stands when its sender is disabled, until it's withdrawn"
    with scenarios {
  play_from(before_width, plant => {
    plant.admin.send(Server.people.set_disabled(id_of(plant.admin, "ben"), true))
    chie = plant.admin.send(Server.people.list()).last() else panic("someone is listed")
    expect chie.name == "chie" and chie.is_invited and chie.role is :admin
    plant.admin.send(Server.people.withdraw(chie.id))
    expect not names_listed(plant.admin).has("chie")
  })
}

test "an invitation that's sent just as its sender is disabled or demoted doesn't outlast that"
    with scenarios {
  is_demoted = each(false, true)
  play(() => {
    simulate(only: [], () => {
      (admin, (ben, ben_id)) = (signed_in("admin"), invited("ben", :admin))
      removal = if is_demoted {
        Server.people.set_role(ben_id, :coordinator)
      } else {
        Server.people.set_disabled(ben_id, true)
      }

      replies = tasks.map_index(3, i => {
        if i == 1 { return admin.post_call(removal) }
        ben.post_call(Server.people.invite("ben{i}", "ben{i}@example.com", :admin))
      })

      expect replies[1].status() == 200 and names_listed(admin) == ["Admin", "ben"]
    })
  })
}

// ## A plain model of invitations

// Ann and Ben start as admins, and the first admin changes the accounts.
type Who = ann | ben | cy | dai
type Sender = admin | ann | ben

type Step =
  | invite(Sender, Who, Role)
  | accept(Who)
  | set_role(Who, Role)
  | disable(Who)
  | enable(Who)
  | withdraw(Who)
  | restart

type Steps = List<Step> where it.size <= 20

data Account { role: Role, sender: Sender, is_invited: Bool = true, is_disabled: Bool = false }

// `codes` has each person's latest link, whether or not it should still work.
type Model {
  accounts: Map<Who, Account> = Map(),
  codes: Map<Who, Text> = Map(),
  working_links: Set<Who> = Set(),
}

test "the accounts agree with a plain model of invitations" (steps: Steps) with scenarios {
  set_time_limit(5m)
  follow([:invite(:ben, :cy, :admin), :invite(:ann, :dai, :coordinator)] + steps)
}

test "an invitation goes by its last sender and its present role, and stands once it's accepted"
    with scenarios {
  follow(
    each(
      [:invite(:ben, :cy, :admin), :accept(:cy), :invite(:ann, :dai, :admin), :disable(:ben)],
      [:invite(:ben, :cy, :member), :set_role(:cy, :admin), :restart, :set_role(:ben, :member)],
      [:invite(:ben, :cy, :admin), :set_role(:cy, :member), :disable(:ben), :accept(:cy)],
      [:invite(:ann, :cy, :admin), :invite(:ben, :cy, :admin), :disable(:ann), :disable(:ben)],
      [:invite(:ben, :cy, :admin), :disable(:cy), :disable(:ben), :enable(:ben), :accept(:cy)],
      [:invite(:ben, :cy, :admin), :withdraw(:cy), :invite(:ann, :cy, :admin), :disable(:ben)],
      [:invite(:ben, :cy, :admin), :set_role(:ben, :admin), :enable(:ben), :accept(:cy)],
      [
        :set_role(:ben, :coordinator), :invite(:ben, :cy, :member), :set_role(:cy, :admin),
        :disable(:ben),
      ],
    )
  )
}

fn follow(steps: List<Step>) {
  play(() => {
    var model = Model {}
    admin = signed_in("admin")
    for who in [Who.ann, :ben] {
      model.run(admin, :invite(:admin, who, :admin))
      model.run(admin, :accept(who))
    }

    for step in steps {
      model.run(admin, step)
      listed = admin.send(Server.people.list())[1..]
      expect listed.map(it => (it.name, it.role.name, it.is_invited, it.is_disabled)).sorted()
        == model.accounts
          .map((who, it) => (Text(who.name), it.role.name, it.is_invited, it.is_disabled))
          .sorted()
    }
  })
}

fn Model.run(edit self, admin: TestClient, step: Step) {
  match step {
    :invite(sender, who, role) => @invite(sender, who, role)
    :accept(who) => if @codes.get(who) is some(code) {
      expect link_works(code) == @working_links.has(who)
      if @working_links.has(who) { @accounts[who].is_invited = false }
      @working_links.swap_remove(who)
    }
    :set_role(who, role) => if @accounts.has(who) {
      reply = admin.post_call(Server.people.set_role(id_of(admin, who.name), role))
      if role == @accounts[who].role { return }
      expect reply.status() == 200
      @take_away_powers(who)
      @accounts[who].role = role
    }
    :disable(who) => if @accounts.has(who) {
      admin.send(Server.people.set_disabled(id_of(admin, who.name), true))
      @take_away_powers(who)
      @accounts[who].is_disabled = true
      @working_links.swap_remove(who)
    }
    :enable(who) => if @accounts.has(who) {
      admin.send(Server.people.set_disabled(id_of(admin, who.name), false))
      @accounts[who].is_disabled = false
    }
    :withdraw(who) => if @accounts.get(who)?.is_invited == true {
      admin.send(Server.people.withdraw(id_of(admin, who.name)))
      @remove(who)
    }
    :restart => {
      kill()
      start([])
    }
  }
}

// This only sends an invitation that's allowed.
fn Model.invite(edit self, sender: Sender, who: Who, role: Role) {
  invitee = @accounts.get(who) else Account { role: :member, sender }
  if not invitee.is_invited or invitee.is_disabled { return }
  if Who.from_name(sender.name) is some(staff) {
    account = @accounts[staff]
    is_for_a_member = role is :member and invitee.role is :member
    may_invite = account.role is :admin or (account.role is :coordinator and is_for_a_member)
    if account.is_disabled or not may_invite { return }
  }

  @codes[who] = sent_by(signed_in(sender.name), who.name, role)
  @accounts[who] = Account { role, sender }
  @working_links.add(who)
}

fn Model.take_away_powers(edit self, from: Who) {
  if @accounts[from].role is not :admin { return }
  for who, account in copy @accounts {
    if account.sender.name == from.name and account.is_invited and account.role is not :member {
      @remove(who)
    }
  }
}

fn Model.remove(edit self, who: Who) {
  @accounts.swap_remove(who)
  @working_links.swap_remove(who)
}
