# Visiting the Next Workshop

This is a web app for a factory's monthly tidiness inspection. A coordinator opens a round, and the app sends each team to another team's area, apart from any visits that the coordinator chooses. The visitors mark a short checklist on their sheet, and write down one idea worth borrowing. When the round closes, everyone sees each score beside one that's adjusted for how strict its visitors tend to be. Each mark of 1 or 2 then becomes a fix, which the area's team plans and a later visitor confirms.

NOTES.md has the rules, and AGENTS.md is for programmers.

## Try two rounds
You need Stet, and Node 22.15 or later. Start the server in this folder, where it will save its data in data/:

    ADMIN_EMAIL=you@example.com ADMIN_PASSWORD=a-long-password stet run

1. Open http://127.0.0.1:8080, and sign in with that address and password. You're the admin, so you can do all that a coordinator can.
2. On **Teams**, add Press, Weld and Paint in that order, with any areas.
3. On **People**, press **Invite someone** to invite aki@example.com to Press, ben@example.com to Weld, and chie@example.com to Paint. No mail is sent, and the terminal prints each person's link instead.
4. On **This month**, set **Month** to last month, and press **Open the round**. Press is to visit Weld, Weld visits Paint, and Paint visits Press.
5. Open Aki's link, set a password, press **Sign in with it**, and sign in as Aki. Press **Fill in the sheet**, give every item a 3, type any idea, and press **Hand in**.
6. Do the same for Ben and Chie, but give every item a 4.
7. Sign out, and sign in as yourself. Press **Close the round**, and then **Close and publish**. Weld has 60.0, and the others have 80.0. Nothing is adjusted yet, since each area has had only one visitor.
8. On **This month**, press **Open the round** again. The visits now go the other way. Sign in as Aki, Ben and Chie in turn, hand in the same marks as before, and then close the round as yourself.

The results are now these:

| Area | Visited by | Rank | Original | Adjustment | Adjusted |
|-|-|-|-|-|-|
| Press | Weld | 1 | 80.0 | −4.0 | 76.0 |
| Weld | Paint | 1 | 80.0 | −4.0 | 76.0 |
| Paint | Press | 3 | 60.0 | +8.0 | 68.0 |

Press gave two areas less than their other visitors did, so the area that it visits gets 8 points back. The app estimates this strictness from the last 12 rounds, by a least-squares fit of the scores to area, month and visitor. It pulls the figure toward zero while there's little evidence. The **Strictness** screen shows the working.

## Limits
**Scores**
- An area that really improves is partly put down to its visitors, so it can have the best score and be ranked last. If Weld goes from 60 to 84 while Press and Paint stay at 80, Weld is adjusted to 79.2, Press to 80.0 and Paint to 84.8.
- A team that moves to another area counts as the same area, with the same effect. To start afresh, wait until no round is open, leave the team out of new rounds, and move its people to a new team with another name. The old team keeps its fixes, and the new one's strictness starts afresh.

**Visits**
- With more than ten teams, the app doesn't try every way of assigning the visits, so it can repeat one that it needn't.
- With four teams, one of them may have the same host two months running, since two pairs of teams could otherwise never be compared. With three teams, or five or more, that only follows a change of teams or a chosen visit.
- After a long run of one chosen ring, three teams can keep the same hosts for months.
- The form's "Choose visits" part unfolds quickly with 100 teams, but takes several seconds with 500.

**People**
- A coordinator says who is on each team, so choose one who is on no team and has no score to gain. Until a team's sheet is in, they can put on it any other account that hasn't been on another team in that round, even a second one of their own. That account can read and change the sheet, and Teams lists it only while it's on the team.
- Taking someone off a team doesn't undo what they've saved or seen.
- Inviting someone again gives them the role on the form, which starts at member.
- Any admin can demote or disable another. Invitations from before the app saved who sends each (January 2027) outlast that, so look through People for them.

**The page**
- A sheet or a checklist that's being typed is kept on that device, for the same account's next sign-in.
- Stet's support for web pages is still experimental.

## What's proved
Stet's prover has shown that these hold for every input. They cover what the server saves and sends, and assume that Stet's store and sign-in work as their authors say.

- **Visits.** Nobody inspects their own area, every team that isn't resting has one visit to make and one to receive, and with three or more teams no two inspect each other. Rounds open one at a time, each for a later month. A round keeps its visits and the checklist that it opened with, and just its chosen visits are labeled.
- **Sealed sheets.** While a round is open, nobody outside a team, even a coordinator or a former member, can tell from a reply or a refusal what its sheet says, or whether it has a draft. They can tell whether it's handed in. This covers every query but the list of people, and also saving a sheet, borrowing an idea, working on a fix and closing a round. No other call can look inside a sheet. It says nothing of timing or panics.
- **Handing in.** Only the visiting team writes its sheet, and only while the round is open. Handing in takes a mark for every item, a remark with each 1 or 2, and a verdict on each of the area's unconfirmed fixes, and it saves just what the reply shows. "Save draft" never changes a sheet that's in, and no draft outlasts its round.
- **Results.** A round closes only when every sheet is in or its due date has passed, and its sheets and adjustments then never change. Its results list each area once, ranked by adjusted score. That's the score from the area's own visitor, plus the strictness that was saved for that visitor, kept between 0 and 100. A missed visit has no score. The area's report agrees with them, and no team's member or coordinator is refused the results.
- **Fixes.** As a round closes, each 1 or 2 that was handed in goes to exactly one fix, and each verdict takes effect. A fix is confirmed only by another team's "Fixed", and what's saved of it then never changes. Only an area's own members plan its fixes or mark them done, and an unconfirmed fix's owner is always on the team.
- **Teams.** Only a coordinator changes teams, who is on them, the checklist or a round. No account is on two teams in the course of a round. While one is open, nobody puts themselves on a team, or joins one whose sheet is in. Saving another team for someone, or disabling them, takes them off their old team at once. No team is given another's name.
- **Ideas.** Only a team's members say what it's borrowing, and only of an idea that was seen in another team's area in a closed round.

Some of these rest on checks that the server makes as it runs. Whenever a round opens, it checks that the round has every chosen visit, that its rings are sound, and that its id sorts after the earlier ones. It also checks that a checklist's items have different ids, and that a plan or an idea isn't blank. When a new release starts, it checks that the saved rows agree with one another.

## What's only tested
- **The estimate of strictness** is tested against a case worked by hand, and on simulated factories. So is saving each visitor's own figure at the close.
- **How little the visits repeat,** and which choices are refused, are compared with every allowed round for small factories, and tried on generated pasts.
- **Invitations,** including which are withdrawn with their sender, are compared with a plain model. So are the names that fixes go by, who has to wait for a team, and that allowed changes are accepted.
- **Roles** are tested on every route, as is that only a coordinator learns a member's email address. That the other calls don't give away a draft is tested too.
- **Everything that the page shows and sends** is tested in scenes, which cover stale screens, races, lost replies, crashes and restarts. So are the contents of the list of fixes, the ideas, a team's record and the download.
- **Names and dates.** Tests cover the name beside each team and item, which letters count as the same in names and searches, and today's date in Japan.
- **Data from earlier releases** is opened from three samples, and a script takes 500 teams through 14 rounds on the built server.

To run the proofs and the tests:

    stet prove --thorough && stet test --thorough --scripts

## Putting it online
For a hosting service, run `stet release --verify --target x86_64-linux-gnu` and then `stet deploy docker`, which adds a Dockerfile and out/backup. Ship everything in out/, and give it these settings. `stet doc DEPLOY BACKUPS` has the rest.
- HOST=0.0.0.0 serves other machines, and PORT is 8080 by default. HOSTS lists the names that people call it by, separated by commas, such as notes.example.com or a router's nas.lan or nas.fritz.box. The server refuses any other, apart from an address or a local name such as localhost.
- STET_BEHIND_PROXY=https says that a proxy in front of it handles TLS. With no proxy, as on a local network, set it to `none`. Passwords and cookies then travel unencrypted.
- DATA is the folder that it saves in, which has to be on a disk that lasts. After the first start, set DATA_THERE=1, so that it won't start empty if that disk is missing. Back it up with `out/backup --from FOLDER --to NEW_FOLDER`, and never with cp.
- ADMIN_EMAIL and ADMIN_PASSWORD add an admin. Without them a new server has no coordinator. Use an address that's yours, since its mail can reset the password. If no admin can sign in, a new address adds another.
- SMTP is the mail relay's HOST:PORT, and SMTP_LOGIN is user:password@HOST if it needs a login. MAIL_FROM is the sender's address, and SITE_URL is where a mail's links lead.

## Ready-made parts
The page uses Stet's look, data_table, sortable, dialog, toasts, avatar and icons. It leaves out tabs, since the ideas' filter is three buttons over one list, and combobox, since a factory's teams, or a team's members, fit in a plain select. The Fixes screen has cards and not a data_table, since each fix has a history of remarks, and their order is set. Stet has no part for charts, so those are drawn here.
