#!/usr/bin/env python3
"""Tries the largest inputs on the built server, which refuses a call that needs over 10 s of CPU.

It sets up one factory of 500 teams, takes that through each of STAGES in turn, and prints how long
the slowest of each call took.
"""
import datetime, http.client, json, os, re, subprocess, sys, tempfile, time

PORT, TEAM_COUNT, PASSWORD = int(os.environ["PORT"]), 500, "a-long-password"
ITEMS = [{"id": n, "title": f"Item {n}", "hint": ""} for n in range(10)]
slowest = {}


class Client:
    def __init__(self):
        self.cookie = ""

    def call(self, name, label="", /, **arguments):
        connection = http.client.HTTPConnection("127.0.0.1", PORT, timeout=60)
        headers = {"content-type": "application/json", "origin": f"http://127.0.0.1:{PORT}"}
        began = time.monotonic()
        connection.request("POST", f"/_calls/{name}", json.dumps(arguments), headers | {"cookie": self.cookie})
        reply = connection.getresponse()
        body = reply.read()
        key = f"{name} {label}"
        slowest[key] = max(slowest.get(key, 0), time.monotonic() - began)
        assert reply.status == 200, (name, reply.status, body)
        self.cookie = reply.getheader("set-cookie", self.cookie).split(";")[0]
        return json.loads(body)


def signed_in(email):
    client = Client()
    client.call("account/sign_in", email=email, password=PASSWORD)
    return client


class Factory:
    """Has the longest checklist, and one member on each team. `months` are all that can be opened."""

    def __init__(self, log):
        self.log = log
        self.admin = admin = signed_in("admin@example.com")
        admin.call("checklist/update", change={"was": admin.call("checklist/current"), "now": {"items": ITEMS}})
        self.teams = [admin.call("teams/add", details={"name": f"Team {n}", "area": "Hall 1"}) for n in range(TEAM_COUNT)]
        self.members = [self.invited(f"member{n}@example.com", team) for n, team in enumerate(self.teams)]
        self.months = admin.call("rounds/this_month")["months_to_open"]

    def invited(self, email, team_id, role="member"):
        self.admin.call("people/invite", name="Member", email=email, role=role, team_id=team_id)
        mail = ""
        for _ in range(3000):
            mail += self.log.read()
            if link := re.search(r'/reset#(\w+)"', mail):
                Client().call("reset/set_password", code=link[1], password=PASSWORD)
                return signed_in(email)
            time.sleep(0.01)
        sys.exit("no invitation was mailed")

    def open_round(self, month, label="", **optional):
        round_id = self.admin.call("rounds/open", label, month=month, due="9999-12-31", **optional)
        visits = self.admin.call("rounds/this_month", label)["round"]["visits"]
        hosts = {visit["visitor"]["id"]: visit["host"]["id"] for visit in visits}
        assert len(visits) == TEAM_COUNT
        assert sorted(hosts) == sorted(hosts.values()) == sorted(self.teams)
        assert all(hosts[host] != visitor for visitor, host in hosts.items())
        labeled = {it["visitor"]["id"]: it["host"]["id"] for it in visits if it["is_chosen"]}
        assert labeled == optional.get("chosen", {})
        return round_id

    def hold_round(self, month):
        round_id = self.open_round(month)
        for member in self.members:
            blank = member.call("sheets/ours", round_id=round_id)["sheet"]
            change = {"was": blank, "now": worst_sheet(blank)}
            member.call("sheets/save", round_id=round_id, change=change, intent="hand_in")
        self.admin.call("closing/close", round_id=round_id)


def worst_sheet(blank):
    """Gives every item a 1, with the longest remark and idea. Half of the area's fixes are confirmed
    and so raised again, and the rest keep gaining findings."""
    return {
        "lines": [{"id": line["id"], "mark": 1, "remark": "油" * 300} for line in blank["lines"]],
        "idea": "ｶﾞｲﾄﾞ" * 100,
        "verdicts": [
            line | {"verdict": "fixed" if line["item_id"] % 2 else "not_fixed"}
            for line in blank.get("verdicts", [])
        ],
    }


# ## The stages


def hold_all_but_the_last_round(factory):
    for month in factory.months[:-1]:
        factory.hold_round(month)


def choose_visits(factory):
    teams = factory.teams
    threes = [teams[n : n + 3] for n in range(0, len(teams) - 5, 3)]
    ways = {
        "one chosen": {teams[0]: teams[1]},
        "half chosen": dict(zip(teams[::2], teams[1::2])),
        "all but 20 chosen": {teams[n]: teams[n + 1] for n in range(len(teams) - 1) if n % 25},
        "all chosen": dict(zip(teams, teams[1:] + teams[:1])),
        "rings of three": {ring[n - 1]: ring[n] for ring in threes for n in range(3)},
    }
    for label, chosen in ways.items():
        round_id = factory.open_round(factory.months[-1], label, chosen=chosen)
        factory.admin.call("closing/cancel", seen={"round_id": round_id, "sheets_in": 0})


def hold_the_last_round(factory):
    factory.hold_round(factory.months[-1])


def list_fixes(factory):
    member, team = factory.members[0], factory.teams[0]
    total = TEAM_COUNT * (10 + 5 * (len(factory.months) - 1))
    for selection in ["unconfirmed", "confirmed", "everything"]:
        assert len(member.call("fixes/list", selection, selection=selection, skip=0)["fixes"]) == 30
    last = member.call("fixes/list", "last page", selection="everything", skip=total - 1)
    assert len(last["fixes"]) == 1 and not last["has_more"]
    member.call("fixes/list", "one area", area_id=team, selection="everything", skip=0)
    assert member.call("fixes/our_tally")["unconfirmed"] == 10
    print(f"{total} fixes")


def read_a_report(factory):
    member, team = factory.members[0], factory.teams[0]
    round_id = member.call("results/closed_rounds")[0]["id"]
    assert len(member.call("reports/about", round_id=round_id, host_id=team)["verdicts"]) == 10


def plan_a_fix_and_move_its_owner(factory):
    member, team = factory.members[0], factory.teams[0]
    work = member.call("fixes/list", "one area", area_id=team, selection="open", skip=0)["fixes"][0]["work"]
    owner_id = member.call("plans/owners")[0]["id"]
    plan = {"action": "油" * 300, "owner_id": owner_id, "due": str(datetime.date.today() + datetime.timedelta(9))}
    member.call("plans/save", id=work["id"], change={"was": work["plan"], "now": plan})
    member.call("plans/set_done", seen=work | {"plan": plan}, is_done=True)
    factory.admin.call("people/set_team", id=owner_id, change={"was": team, "now": None})


def search_ideas(factory):
    for search, count in [("ガイド", 30), ("ｶｲﾄ" * 166, 0)]:
        board = factory.admin.call("ideas/board", search=search, selection="everything", limit=30)
        assert len(board["ideas"]) == count


def remove_items(factory):
    factory.admin.call("checklist/update", change={"was": {"items": ITEMS}, "now": {"items": ITEMS[-1:]}})
    listed = factory.admin.call("fixes/list", "removed items", selection="unconfirmed", skip=0)
    assert listed["fixes"][1]["item"].startswith("Item")


def disable_an_admin_who_invited_someone_to_every_team(factory):
    admin, ben = factory.admin, factory.invited("ben@example.com", None, role="admin")
    everyone = admin.call("people/list")
    for n, team in enumerate(factory.teams):
        ben.call("people/invite", name="Clerk", email=f"clerk{n}@example.com", role="coordinator", team_id=team)
    admin.call("people/set_disabled", id=everyone[-1]["id"], is_disabled=True)
    assert [it["id"] for it in admin.call("people/list")] == [it["id"] for it in everyone]


STAGES = [
    hold_all_but_the_last_round,
    choose_visits,
    hold_the_last_round,
    list_fixes,
    read_a_report,
    plan_a_fix_and_move_its_owner,
    search_ideas,
    remove_items,
    disable_an_admin_who_invited_someone_to_every_team,
]


with tempfile.TemporaryDirectory() as folder, open(f"{folder}/log", "w") as output:
    settings = {
        "SMTP": "log",
        "DATA": f"{folder}/data",
        "ADMIN_EMAIL": "admin@example.com",
        "ADMIN_PASSWORD": PASSWORD,
    }
    server = subprocess.Popen(["timeout", "900", os.environ["PROGRAM"]], env=os.environ | settings, stdout=output, stderr=output)
    try:
        health = f"http://127.0.0.1:{PORT}/healthz"
        retries = ["--retry", "20", "--retry-delay", "1", "--retry-connrefused"]
        subprocess.run(["curl", "--silent", "--fail", *retries, "--output", os.devnull, health], check=True)
        factory = Factory(open(f"{folder}/log", errors="replace"))
        for stage in STAGES:
            stage(factory)
    finally:
        server.terminate()
        server.wait()

for name, seconds in sorted(slowest.items()):
    print(f"{seconds * 1000:6.0f} ms  {name}")
