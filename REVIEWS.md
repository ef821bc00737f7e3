# Reviews

## 9 January 2027, at 111526b

"Press > Weld" means that Press visits Weld. Months are on a server whose date was 9 January 2027.

### Bug: after teams join or come back, the app repeats visits that it needn't
The ticket and NOTES.md say that the app assigns the visits that weren't chosen, and repeats earlier
ones as little as it can. NOTES.md also says that it makes separate rings of its own accord when
that repeats less. The two cases below were seen on the built server.

1. Add Press, Weld and Paint. Open and close January, February and March 2026 with no choices. Add
   Dock, Stores and Pack. Open April with Press > Paint chosen.
   - **Right:** none of the other five visits is a repeat, as in Paint > Dock, Dock > Weld,
     Weld > Stores, Stores > Pack and Pack > Press.
   - **Got:** Paint > Weld, Weld > Press, Dock > Stores, Stores > Pack and Pack > Dock. The first two
     repeat February, and the app has split the factory into two rings to do so. No old team meets a
     new one, so April's scores get no adjustment between them, even if the old teams give all 3s and
     the new ones all 5s.
   - Of the 30 single visits that could be chosen in April, 27 gave more repeats than were needed.
     The same round opens if the three teams were resting and come back. Growing from 4 teams to 6,
     or from 5 to 8, also gave needless repeats.
2. Add Press, Weld and Paint. Open and close January to June with Press > Weld chosen, and July with
   no choices. Add Dock, Stores and Pack. Open August with Press > Dock chosen.
   - **Right:** no repeats, as in Dock > Weld, Weld > Stores, Stores > Paint, Paint > Pack and
     Pack > Press.
   - **Got:** Dock > Pack, Pack > Stores, Stores > Paint, Paint > Weld and Weld > Press. The last two
     are last month's visits, which NOTES.md says count most. With Dock > Stores chosen instead, all
     three of July's visits are repeated.

With no choices, April in the first case also has two needless repeats. The ticket says that a round
with no choices must stay as it was, so that part is the owner's to decide.

### For the owner to decide
Each of these was tried, and is as README.md or NOTES.md describes it, or isn't covered there.
- **Last year's paper rounds can't be entered once a later round has closed.** That was one of the
  ticket's two reasons. In a fresh factory they go back only twelve months, a member of each team has
  to type its sheet, and one with a sheet missing can't be closed until the next day.
- **A coordinator can get at a sealed sheet through a second account.** I invited one onto a team
  whose sheet wasn't in. It read the draft, and handed in 5s with "Fixed" for every fix, which the
  close confirmed. A coordinator on the inspected team could score their own area that way.
- **With three teams, the same hosts can come up month after month.** After eight rounds with
  Press > Weld chosen, all six that followed with no choices were Press > Paint, Paint > Weld and
  Weld > Press. NOTES.md calls the same host two months running rare.
- **A reload, or a look at another screen, clears the chosen visits with no notice.** The month goes
  back to this one too. Pressing "Open the round" then opens a round with the app's own visits.
- **A disabled account can be put on a team,** and is then offered as a fix's owner.
- **A search of the ideas for カタカナ doesn't find ｶﾀｶﾅ,** though abc finds ＡＢＣ.

### What else was tried, with no bug found
- 25 random factories for 14 rounds each, with choices and resting teams, on the built server. The
  visits, labels, scores and fixes agreed with a separate model, and each adjusted score was within
  0.1 of a least-squares fit that was solved directly.
- Choices for 8 to 30 teams that never changed: no round had a repeat where my search found a way to
  have none. With up to 500 teams, opening or closing a round took about 0.2 s at most.
- Sealed results asked for by the inspected team, the admin and a stranger; six closes at once; a
  kill and restart during a round; a coordinator inviting an invited admin again; and formulas,
  quotes, emoji and Japanese in the download.
- The form in Chromium at phone width, with a team added and one rested while choosing, and after a
  cancel. In scenes: lost and late replies, two tabs on one sheet or the checklist, and a round that
  closes while a plan is being typed.

## 9 January 2027, a second review, at 3c51855

This looked where the review above didn't: fixes as the checklist changes, accounts and mail, the
sheet on a phone, what the adjustment does to an area that improves, long histories and damaged data.
It found one small bug. The bug above is still there, since no code has changed.

### Small bug: a fix goes back to its item's old name
NOTES.md says that an unconfirmed fix goes by its item's latest name, and that a confirmed one keeps
the name that its item had then. Both cases were seen on the built server. Each starts with Press,
Weld and Paint, and a closed January in which Press gave Weld 2, 4, 1, 3 and 5.

1. Open February. Rename "Shine (seiso)" to "Oil and chips", and the list of fixes calls Weld's fix
   that. Paint hands in "Fixed" for it, the others hand in, and February closes.
   - **Right:** the confirmed fix is "Oil and chips", as it and its item were called just before.
   - **Got:** "Shine (seiso)", which is what February's sheet called it. If the owner wants the
     sheet's name, it's NOTES.md that has to change.
2. With no round open, rename "Sort (seiri)" to "Clutter" and save, and the fix is called "Clutter".
   Then remove that item and save.
   - **Right:** the fix is still "Clutter", its item's latest name.
   - **Got:** "Sort (seiri)", in the list of fixes, on February's sheet and once it's confirmed.

### For the owner to decide
Each of these was tried, and is as the app or its documents describe it, or isn't covered there.
- **An area that puts things right can have the best score and still be ranked last.** Three teams
  all score truthfully. Press and Paint get 80 twice, and Weld gets 60 and then 84. February's
  adjusted scores are Paint 84.8, Press 80.0 and Weld 79.2, so Paint is named "Tidiest area". With
  Weld at 60 and then 80 for five months, three equal areas were still ranked 1, 2 and 3 in June. The
  Strictness screen warns of this for a slip, but fixes now ask every area for just such a change.
  With five teams and six earlier rounds, the improved area stayed first.
- **An invitation outlasts the admin who sent it.** An admin invited a second address as an admin,
  and was then disabled. The link still worked, and gave a new admin. Whoever disables someone who
  has left has to look through People for their invitations too.
- **Inviting someone again resets their role.** It's how an expired invitation is renewed, and the
  form starts at "member". An invited coordinator became a member, with no notice. Their team is kept.
- **A late "Save draft" changes a sheet that's already in.** Aki changed a 4 to a 3 in the team's
  finished draft, and pressed it while offline. A teammate then handed in the 4s. When Aki's phone
  came back, the handed-in sheet got the 3 and Aki as its author. The page said "Saved. Your teammates
  can carry on from here", with "Handed in by Aki" at the top.
- **An address with full-width letters, such as ｔａｒｏ@example.com, is accepted for an invitation.**
  With a relay that takes only ASCII addresses, it's never mailed, and only the server's log says so.
- **With 500 teams that rest now and then, opening a round takes seconds,** and other people's saves
  wait for it. It took 3 to 7 s when all came back after a year in which 30 to 60% rested each month.
  After five years at 5 to 15%, it took 3 to 4.5 s with one visit chosen, where README.md says a
  fraction of a second. None was refused, and 100 teams never took over 0.2 s.
- **On a phone,** a long link in an item's hint makes the sheet scroll sideways, and the notice after
  "Save draft" covers the bottom bar while it's shown.

### What else was tried, with no bug found
- In Chromium: two teammates' conflicting corrections, two coordinators reordering, adding and
  removing the checklist's items across a reload, a missing verdict on a reordered checklist, double
  clicks on "Mark done", "Trying it" and the account buttons, and a search typed by a Japanese IME.
- In scenes: another team's member signing in on the same device while a sheet is half typed, a
  session that ends mid-sheet, a page left open over Japan's midnight, and a clock set back 30 days
  before a restart.
- Joining with an invited address, a disabled person's link, inviting an active member, ADMIN_EMAIL
  set to a member's address, and two admins demoting each other at once, 40 times.
- A data file that was cut short, altered or missing. The server refused to start, and said why.
- 15 years of rounds for 3 to 14 teams that never changed. No team had the same host two months
  running, apart from one team in four.
- Results, strictness, the download and the ideas took about 0.1 s at most with 500 teams and five
  years. Histories of over 14 months were saved by a scratch build that allowed older months, and
  then read by the committed one.
