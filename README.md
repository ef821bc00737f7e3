# Visiting the Next Workshop

A factory's monthly tidiness inspection. The coordinator opens a round, and each team is sent to another's area, where it marks a short checklist and writes down one idea worth borrowing. The coordinator can choose some or all of the visits. When the round closes, everyone sees the scores, each beside a score that's adjusted for how strict its visitors tend to be. Each 1 or 2 then becomes a fix, which the area's team plans and a later visitor confirms. NOTES.md has the rules.

## Starting it

    ADMIN_EMAIL=you@example.com ADMIN_PASSWORD=a-long-password stet run --watch

Open http://127.0.0.1:8081, sign in, and follow the first screen: add teams, invite people, and open a round. `stet run` prints the mail that it would send, and needs Node 22.15 or later. The server also starts with no settings, but then has no coordinator. Adjustments begin with the second round, and you can open rounds for past months to try that at once.

Choose a coordinator who is on no team, since they say who may read each sheet ("What you have to trust", below).

    stet prove --thorough && stet test --thorough --scripts    # the checks
    stet accept                                                # after a saved type changes

## How it works
- **The rotation** puts the teams in a ring, and searches for one that repeats earlier visits least (src/rota.stet, src/rotation.stet and src/rotation/). With up to ten teams in a round, with or without choices, it repeats nothing whenever that's possible. With more it doesn't try every way, so it can miss a round that has no repeat.
- **Chosen visits** join teams into chains, or close rings of their own (src/choices.stet). The rotation links up the chains, in more than one ring if that repeats less. With up to ten teams left to assign it finds the way that repeats least, if the same teams have been in every round. With more, it takes the best that it finds in a fraction of a second.
- **Strictness** is a least-squares fit of the last 12 rounds' scores to area, month and visitor, pulled toward zero while there's little evidence (src/estimate.stet). The Strictness screen shows the working.
- **A team that moves to another area** counts as the same area, so a real difference between the two is partly put down to its visitors. To start afresh, do this between rounds: edit the team to leave it out of new rounds, add a new team with another name, and move its people there. The new team's strictness starts afresh too, and the old one keeps its fixes.
- **During a round, leaving a team works at once,** and joining one may wait for the round to end (src/placements.stet).
- **Fixes** are raised, reopened and confirmed only as a round closes (src/settling.stet). Until then a verdict is just part of its sealed sheet. A confirmed fix moves to a table that's only added to, so the years don't slow down the unconfirmed ones.
- **Searches and team names** ignore case, and whether a letter is full-width or half-width (share/letters.stet). Text is saved and shown as it was typed.
- **The data** is in src/state.stet, its rules are in src/rules.stet, src/fix_rules.stet and src/invariants.stet, and src/access.stet says who sees what. The other files in src/ export what the screens in site/src/ call.

## What's proved
These rest on Stet's store working as its authors say. They cover what the server saves and sends. What the page shows and sends, the names beside each team and item, and working out today's date in Japan are only tested.

**Visits.** In any round, with or without choices, nobody inspects their own area, each team has one visit to make and one to receive, and with three or more teams no two inspect each other. This rests on a check of each round's rings ("What's checked at run time").

**Chosen visits.**
- While a round is open, "Who visits whom" has each of its visits, and labels just the chosen ones.
- A round that opens has every visit that was chosen. This is checked on every call.
- With no choices, the rotation alone picks the visits. That it picks the same ones as earlier releases did, while every round has had the same teams and no choices, is only tested.
- How little the app repeats earlier visits is only tested.

**Saved data.** No change that anyone makes can break these rules, which are in src/rules.stet:
- A round has just the teams that weren't resting, opens with the factory's checklist, and keeps its visits, their labels and that checklist. Rounds open one at a time, each for a later month. A checklist has 1 to 10 items.
- Only someone who is on the visiting team at the time writes its sheet, and only while the round is open. A sheet that's handed in has a mark for every item, and stays in unless the round is canceled. Handing in or correcting one takes a remark with each 1 or 2, and a verdict on each of the area's unconfirmed fixes. No draft outlasts its round.
- No account is on two different teams in the course of a round. While one is open, nobody puts themselves on a team, and nobody joins one whose sheet is in, even if it's the one that they left. Every move that's waiting is made when the round closes or is canceled.
- A round closes only when every sheet is in or its due date has passed, and with an adjustment for every team. After that its sheets and adjustments never change.
- No team is given another team's name, in any case or width, apart from changing the case of the one that it has. Which letters count as the same is only tested.
- An invitation is never put down to anyone but the coordinator or admin who is sending it, and that's only forgotten along with the account.
- Only a coordinator changes teams, who is on them, the checklist or a round. Only a team's members say what it's borrowing, and only of an idea from a closed round, seen in another team's area.

**Fixes.** No change can break these rules either:
- As a round closes, each 1 or 2 that was handed in is added once to the unconfirmed fix for its area and item, or raises one. Nothing else adds a finding, and none is lost. No area has two unconfirmed fixes for one item. This rests on a check that the checklist's items have different ids.
- A fix is confirmed just when a round closes in which the area's visitors, who are another team, handed in "Fixed" for it. It records them and the month, and what's saved of it then never changes or disappears. A 1 or 2 for that item in the same round raises a new fix.
- When an item is removed, the name that it had then is saved, and nothing else changes that. That a fix is shown and confirmed under the right name is only tested.
- A "Not fixed" that was handed in makes a fix open at the close, keeps its plan, and counts one failed check. Nothing else counts one.
- Otherwise only the area's own members change a plan or say whether it's done, except that an owner who leaves the team is taken off it. An unconfirmed fix's owner is always on the team. A new due date is from today to 365 days ahead.

**Leaving a team.**
- Once a coordinator has saved someone's team, that person is on the team that was saved or waiting for it, and is on no other. That the saved team is the one that the coordinator picked is only tested.
- Someone who has just been disabled is on no team and waiting for none, and enabling them doesn't change that.
- That a second invitation does the same as setting their team, and that nobody waits who needn't, are only tested.

**Sealed sheets** (src/privacy.stet). Nobody outside a team, coordinator or not, can tell from a reply or a refusal what its sheet says while the round is open, verdicts included, or whether it has a draft. They can tell whether it's handed in.
- This is proved of the exports themselves: every query but the list of people, and saving a sheet, borrowing an idea, planning a fix, marking one done and closing a round. The compiler lets no other export look inside a sheet, except by calling one of those. None does, but a new one that did would need its own proof, and nothing would ask for it. Saving a sheet writes to no other table.
- "Outside a team" means an account that isn't on it now, which includes one that has been taken off it or is waiting to join it. Who is on it is up to the coordinator, as "What you have to trust" says.
- That another export doesn't tell whether a draft exists is only tested. The proof says nothing of timing or panics, and takes the caller to be whoever Stet's sign-in says.

**Results.**
- "Save draft" never hands in a sheet, or changes one that has been handed in. That a late one is told so, and keeps its typing, is only tested.
- Handing in a sheet saves, for that person's team, just the marks, remarks, verdicts and idea that the reply shows. That those are what they typed, and what "Save draft" saves, are only tested.
- A closed round's results list each of its areas once, with the score that its own visitor gave, adjusted by the strictness that was saved for that visitor. That this strictness is worked out correctly is only tested. An area has no score just when its sheet wasn't handed in.
- An area's rank is one more than the number with a higher adjusted score. The best come first, and missed visits last. No team's member or coordinator is refused these results.
- An area's report has that same sheet's marks, remarks, verdicts, idea and scores.
- A score is its marks' share of full marks, to the nearest tenth. Adjusting it for a strict visitor never lowers it, adjusting it for a generous one never raises it, and it stays between 0 and 100.
- The latest results are those of the latest month that has closed. The rounds that are picked for the estimate are the latest 12 that have closed, and the rotation is given the earlier rounds in order of month. These rest on a check that the rounds' ids are in the order of their months.

## What's checked at run time
- That the rounds' ids are in the order of their months, whenever a round is added. A round that broke this would be refused.
- That the saved rows agree with one another (src/invariants.stet), when a new release starts. The proofs take it from there.
- That a round has every visit that was chosen for it, as it opens.
- That a round's rings name no team twice, that each has at least three teams if there are several, and that a sheet that's handed in has an idea, whenever one is made.
- That no two of a checklist's items have the same id, and that a plan's words aren't blank or too long, whenever one is saved.

## What's only tested
- The estimate of strictness, against a case worked by hand, and simulated factories whose teams' strictness is known. That a close saves each visitor's own figure.
- That the rotation varies. With 3 to 12 teams, each has seen every other area within two rounds more than there are teams. After teams join or rest, it takes at most three rounds for each team, which is tested with up to 7. A script opens a round for 500 teams. For 3 to 11 teams, and for 24, that never change and have no choices, it plans the same rounds that earlier releases did.
- That with up to ten teams nothing is repeated if some allowed round repeats nothing, after generated pasts in which teams come and go.
- That choices are refused just when no round could keep them, for every set of choices with up to 6 teams. That the other visits repeat as little as they can, against every allowed round of up to 7 teams that take part each month. A script opens rounds with choices for 500 teams.
- What the ideas' board, a team's record, the download and the items' averages show, the order of areas that tie, and working out Japan's date.
- What the Fixes screen, the first screen and the visitors' sheet show of fixes: their order, filters, counts and names, and which are overdue. The names are checked against a plain model, as items are renamed and removed. That a plan is saved as it was typed. A script runs 500 teams through 14 rounds, which raises 37,500 fixes.
- That the searches of the ideas and of People ignore the width of letters.
- That data from earlier releases opens, with samples in test/before_fixes/, test/before_choices/ and test/before_width/. The last keeps its fixes' names, an admin's invitation, and two teams whose names differ only in width.
- That each route refuses the roles that it should, and that only a coordinator learns a member's email address. Sealed sheets are also tested through the running server, with a coordinator on the inspected team among the outsiders.
- That disabling or demoting an admin withdraws just the invitations that it should, against a plain model, and when one is being sent at that moment.
- That allowed changes are accepted. src/routes.tests runs generated steps against a plain model.
- All that the page shows. Scenes cover stale screens, races, lost replies, crashes and restarts.

## What you have to trust
- A coordinator says who is on which team. During a round they can't join one themselves. But until a team's sheet is in, they can put on it any other account that hasn't been on another team in this round, even a second one of their own, and that account can then read and change the sheet until it's taken off or the round closes. The Teams screen lists it only while it's on the team. A coordinator who is on no team has no score to gain by this.
- Taking someone off a team doesn't undo what they saved, or what they've already seen. The rest of the team can correct the sheet until the round closes.
- Any admin can demote or disable another. That withdraws each unaccepted invitation for a coordinator or an admin that they were the last to send. Members' invitations stand, and so do accepted ones. So do those sent before the app saved who sends each (January 2027), so look through People for them, and withdraw them or send them again yourself.
- A sheet or a checklist that's being typed is kept on that device, for the same account's next sign-in.

## Ready-made parts
The page uses Stet's look, data_table, sortable, dialog, toasts, avatar and icons. It leaves out tabs, since the ideas' filter is three buttons over one list, and combobox, since a factory's teams, or a team's members, fit in a plain select. "Choose visits" has one for each team, so it's only drawn once it's unfolded. That's quick with 100 teams, and takes several seconds with 500. The Fixes screen has cards and not a data_table, since each fix has a history of remarks, and their order is set. Stet has no part for charts, so those are drawn here.

## Putting it online
Stet's pages are experimental, and `stet doc KNOWN.pages` lists their known bugs.

For a hosting service, run `stet release --verify --target x86_64-linux-gnu` and then `stet deploy docker`, which adds a Dockerfile and out/backup. Ship everything in out/, and give it these settings. `stet doc DEPLOY BACKUPS` has the rest.
- HOST=0.0.0.0 serves other machines, and PORT is 8080 by default. HOSTS lists the names that people call it by, separated by commas, such as notes.example.com or a router's nas.lan or nas.fritz.box. The server refuses any other, apart from an address or a local name such as localhost.
- STET_BEHIND_PROXY=https says that a proxy in front of it handles TLS. With no proxy, as on a local network, set it to `none`. Passwords and cookies then travel unencrypted.
- DATA is the folder that it saves in, which has to be on a disk that lasts. After the first start, set DATA_THERE=1, so that it won't start empty if that disk is missing. Back it up with `out/backup --from FOLDER --to NEW_FOLDER`, and never with cp.
- ADMIN_EMAIL and ADMIN_PASSWORD add an admin. Use an address that's yours, since its mail can reset the password. If no admin can sign in, a new address adds another.
- SMTP is the mail relay's HOST:PORT, and SMTP_LOGIN is user:password@HOST if it needs a login. MAIL_FROM is the sender's address, and SITE_URL is where a mail's links lead.
