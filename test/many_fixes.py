#!/usr/bin/env python3
"""Runs 500 teams through 14 rounds on the built server, which refuses a call that needs over 10 s
of CPU, and prints how long the slowest of each call took.

Every team gives each of ten items a 1 every month, with the longest remark. Half of the fixes are
confirmed and raised again each time, and the rest keep gaining findings. The last month is first
opened with chosen visits, in several ways, and canceled. Every idea is as long as it can be, in
half-width letters, and is searched. At the end an admin who has invited someone to each team is
disabled.
"""
import datetime, http.client, json, os, re, subprocess, sys, tempfile, time

PORT, TEAM_COUNT, PASSWORD = int(os.environ["PORT"]), 500, "a-long-password"
slowest = {}


class Client:
    def __init__(self):
        self.cookie = ""

    def call(self, name, label="", /, **arguments):
        connection = http.client.HTTPConnection("127.0.0.1", PORT, timeout=60)
        headers = {"content-type": "application/json", "origin": f"http://127.0.0.1:{PORT}"}
        began = time.monotonic()
        connection.request("POST", f"/_calls/{name}", json.dumps(arguments), headers | {"cookie": self.cookie})
        reply = connection.getresponse()
        body = reply.read()
        key = f"{name} {label}"
        slowest[key] = max(slowest.get(key, 0), time.monotonic() - began)
        assert reply.status == 200, (name, reply.status, body)
        self.cookie = reply.getheader("set-cookie", self.cookie).split(";")[0]
        return json.loads(body)


def signed_in(email):
    client = Client()
    client.call("account/sign_in", email=email, password=PASSWORD)
    return client


def invited(admin, email, team_id, log, role="member"):
    admin.call("people/invite", name="Member", email=email, role=role, team_id=team_id)
    mail = ""
    for _ in range(3000):
        mail += log.read()
        if link := re.search(r'/reset#(\w+)"', mail):
            Client().call("reset/set_password", code=link[1], password=PASSWORD)
            return signed_in(email)
        time.sleep(0.01)
    sys.exit("no invitation was mailed")


def play_round(admin, members, month):
    round_id = admin.call("rounds/open", month=month, due="9999-12-31")
    for member in members:
        blank = member.call("sheets/ours", round_id=round_id)["sheet"]
        sheet = {
            "lines": [{"id": line["id"], "mark": 1, "remark": "油" * 300} for line in blank["lines"]],
            "idea": "ｶﾞｲﾄﾞ" * 100,
            "verdicts": [
                line | {"verdict": "fixed" if line["item_id"] % 2 else "not_fixed"}
                for line in blank.get("verdicts", [])
            ],
        }
        member.call("sheets/save", round_id=round_id, change={"was": blank, "now": sheet}, intent="hand_in")
    admin.call("closing/close", round_id=round_id)
    return round_id


def try_choices(admin, teams, month):
    threes = [teams[n : n + 3] for n in range(0, len(teams) - 5, 3)]
    ways = {
        "one chosen": {teams[0]: teams[1]},
        "half chosen": dict(zip(teams[::2], teams[1::2])),
        "all but 20 chosen": {teams[n]: teams[n + 1] for n in range(len(teams) - 1) if n % 25},
        "all chosen": dict(zip(teams, teams[1:] + teams[:1])),
        "rings of three": {ring[n - 1]: ring[n] for ring in threes for n in range(3)},
    }
    for label, chosen in ways.items():
        round_id = admin.call("rounds/open", label, month=month, due="9999-12-31", chosen=chosen)
        visits = admin.call("rounds/this_month", label)["round"]["visits"]
        hosts = {visit["visitor"]["id"]: visit["host"]["id"] for visit in visits}
        assert sorted(hosts) == sorted(hosts.values()) == sorted(teams)
        assert all(hosts[host] != visitor for visitor, host in hosts.items())
        assert {it["visitor"]["id"]: it["host"]["id"] for it in visits if it["is_chosen"]} == chosen
        admin.call("closing/cancel", seen={"round_id": round_id, "sheets_in": 0})


def disable_an_inviter(admin, teams, log):
    ben = invited(admin, "ben@example.com", None, log, role="admin")
    everyone = admin.call("people/list")
    for n, team in enumerate(teams):
        ben.call("people/invite", name="Clerk", email=f"clerk{n}@example.com", role="coordinator", team_id=team)
    admin.call("people/set_disabled", id=everyone[-1]["id"], is_disabled=True)
    assert [it["id"] for it in admin.call("people/list")] == [it["id"] for it in everyone]


def run(log):
    admin = signed_in("admin@example.com")
    items = [{"id": n, "title": f"Item {n}", "hint": ""} for n in range(10)]
    admin.call("checklist/update", change={"was": admin.call("checklist/current"), "now": {"items": items}})
    teams = [admin.call("teams/add", details={"name": f"Team {n}", "area": "Hall 1"}) for n in range(TEAM_COUNT)]
    members = [invited(admin, f"member{n}@example.com", team, log) for n, team in enumerate(teams)]
    months = admin.call("rounds/this_month")["months_to_open"]
    for month in months:
        if month == months[-1]:
            try_choices(admin, teams, month)
        round_id = play_round(admin, members, month)

    member, team, total = members[0], teams[0], TEAM_COUNT * (10 + 5 * (len(months) - 1))
    for selection in ["unconfirmed", "confirmed", "everything"]:
        assert len(member.call("fixes/list", selection, selection=selection, skip=0)["fixes"]) == 30
    last = member.call("fixes/list", "last page", selection="everything", skip=total - 1)
    assert len(last["fixes"]) == 1 and not last["has_more"]
    member.call("fixes/list", "one area", area_id=team, selection="everything", skip=0)
    assert member.call("fixes/our_tally")["unconfirmed"] == 10
    assert len(member.call("reports/about", round_id=round_id, host_id=team)["verdicts"]) == 10

    work = member.call("fixes/list", "one area", area_id=team, selection="open", skip=0)["fixes"][0]["work"]
    owner_id = member.call("plans/owners")[0]["id"]
    plan = {"action": "油" * 300, "owner_id": owner_id, "due": str(datetime.date.today() + datetime.timedelta(9))}
    member.call("plans/save", id=work["id"], change={"was": work["plan"], "now": plan})
    member.call("plans/set_done", seen=work | {"plan": plan}, is_done=True)
    admin.call("people/set_team", id=owner_id, change={"was": team, "now": None})
    for search, count in [("ガイド", 30), ("ｶｲﾄ" * 166, 0)]:
        assert len(admin.call("ideas/board", search=search, selection="everything", limit=30)["ideas"]) == count
    admin.call("checklist/update", change={"was": {"items": items}, "now": {"items": items[-1:]}})
    assert admin.call("fixes/list", "removed items", selection="unconfirmed", skip=0)["fixes"][1]["item"].startswith("Item")
    disable_an_inviter(admin, teams, log)
    print(f"{total} fixes")
    for name, seconds in sorted(slowest.items()):
        print(f"{seconds * 1000:6.0f} ms  {name}")


with tempfile.TemporaryDirectory() as folder, open(f"{folder}/log", "w") as output:
    settings = {
        "SMTP": "log",
        "DATA": f"{folder}/data",
        "ADMIN_EMAIL": "admin@example.com",
        "ADMIN_PASSWORD": PASSWORD,
    }
    server = subprocess.Popen(["timeout", "900", os.environ["PROGRAM"]], env=os.environ | settings, stdout=output, stderr=output)
    try:
        health = f"http://127.0.0.1:{PORT}/healthz"
        retries = ["--retry", "20", "--retry-delay", "1", "--retry-connrefused"]
        subprocess.run(["curl", "--silent", "--fail", *retries, "--output", os.devnull, health], check=True)
        run(open(f"{folder}/log", errors="replace"))
    finally:
        server.terminate()
        server.wait()
