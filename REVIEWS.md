# Reviews

## 9 January 2027, at 111526b

"Press > Weld" means that Press visits Weld. Months are on a server whose date was 9 January 2027.

### Bug: after teams join or come back, the app repeats visits that it needn't
The ticket and NOTES.md say that the app assigns the visits that weren't chosen, and repeats earlier
ones as little as it can. NOTES.md also says that it makes separate rings of its own accord when
that repeats less. The two cases below were seen on the built server.

1. Add Press, Weld and Paint. Open and close January, February and March 2026 with no choices. Add
   Dock, Stores and Pack. Open April with Press > Paint chosen.
   - **Right:** none of the other five visits is a repeat, as in Paint > Dock, Dock > Weld,
     Weld > Stores, Stores > Pack and Pack > Press.
   - **Got:** Paint > Weld, Weld > Press, Dock > Stores, Stores > Pack and Pack > Dock. The first two
     repeat February, and the app has split the factory into two rings to do so. No old team meets a
     new one, so April's scores get no adjustment between them, even if the old teams give all 3s and
     the new ones all 5s.
   - Of the 30 single visits that could be chosen in April, 27 gave more repeats than were needed.
     The same round opens if the three teams were resting and come back. Growing from 4 teams to 6,
     or from 5 to 8, also gave needless repeats.
2. Add Press, Weld and Paint. Open and close January to June with Press > Weld chosen, and July with
   no choices. Add Dock, Stores and Pack. Open August with Press > Dock chosen.
   - **Right:** no repeats, as in Dock > Weld, Weld > Stores, Stores > Paint, Paint > Pack and
     Pack > Press.
   - **Got:** Dock > Pack, Pack > Stores, Stores > Paint, Paint > Weld and Weld > Press. The last two
     are last month's visits, which NOTES.md says count most. With Dock > Stores chosen instead, all
     three of July's visits are repeated.

With no choices, April in the first case also has two needless repeats. The ticket says that a round
with no choices must stay as it was, so that part is the owner's to decide.

### For the owner to decide
Each of these was tried, and is as README.md or NOTES.md describes it, or isn't covered there.
- **Last year's paper rounds can't be entered once a later round has closed.** That was one of the
  ticket's two reasons. In a fresh factory they go back only twelve months, a member of each team has
  to type its sheet, and one with a sheet missing can't be closed until the next day.
- **A coordinator can get at a sealed sheet through a second account.** I invited one onto a team
  whose sheet wasn't in. It read the draft, and handed in 5s with "Fixed" for every fix, which the
  close confirmed. A coordinator on the inspected team could score their own area that way.
- **With three teams, the same hosts can come up month after month.** After eight rounds with
  Press > Weld chosen, all six that followed with no choices were Press > Paint, Paint > Weld and
  Weld > Press. NOTES.md calls the same host two months running rare.
- **A reload, or a look at another screen, clears the chosen visits with no notice.** The month goes
  back to this one too. Pressing "Open the round" then opens a round with the app's own visits.
- **A disabled account can be put on a team,** and is then offered as a fix's owner.
- **A search of the ideas for カタカナ doesn't find ｶﾀｶﾅ,** though abc finds ＡＢＣ.

### What else was tried, with no bug found
- 25 random factories for 14 rounds each, with choices and resting teams, on the built server. The
  visits, labels, scores and fixes agreed with a separate model, and each adjusted score was within
  0.1 of a least-squares fit that was solved directly.
- Choices for 8 to 30 teams that never changed: no round had a repeat where my search found a way to
  have none. With up to 500 teams, opening or closing a round took about 0.2 s at most.
- Sealed results asked for by the inspected team, the admin and a stranger; six closes at once; a
  kill and restart during a round; a coordinator inviting an invited admin again; and formulas,
  quotes, emoji and Japanese in the download.
- The form in Chromium at phone width, with a team added and one rested while choosing, and after a
  cancel. In scenes: lost and late replies, two tabs on one sheet or the checklist, and a round that
  closes while a plan is being typed.
