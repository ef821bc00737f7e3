# Notes

## Open questions
None.

## Rules
The table and the numbered rules must always hold. The bullets under them are the other rules that a
user would notice, and that neither SPEC.md nor README.md gives.

### Who may see and do what
| Who | May see | May do |
|-|-|-|
| Someone who has no team, and is waiting for none | Nothing of the factory's | Ask to be put on a team |
| Someone who is waiting to join a team when the round ends | What a team's member may, but no sheet | Nothing yet |
| A team's member | The teams, the checklist, who visits whom, which visits were chosen, which sheets are in, their own team's sheet, all of a closed round's results, and every area's fixes | Fill in their team's sheet, plan its fixes and mark them done, and say that their team is borrowing an idea |
| A coordinator | The same, and people's email addresses. Being a coordinator shows them no sheet early | Manage teams, people and the checklist, open, close or cancel a round, and choose its visits as it opens |
| An admin | What a coordinator may | What a coordinator may, and give out roles |

### Rounds
1. Only one round is open at a time, and each is for a later month than the one before.
2. Only a coordinator changes teams, who is on them, the checklist or a round.
3. The checklist has 1 to 10 items.
4. Who visits whom, which visits were chosen, and the checklist don't change once a round has opened.
5. No team loses its chance to hand in before the due date has passed, unless the round is canceled.

- Dates are Japan's, wherever the server or the reader is.
- A round may be for next month, or for any of the past twelve.
- The due date that's offered is the end of the round's month, or of this month if that's later. It
  can be moved, but not into the past. A late sheet still counts until the round is closed.
- Canceling a round throws away its sheets, and frees its month.
- A team is never deleted. One that's resting, or is added during a round, waits for a later one.
- The checklist starts as the five S's, and each item is marked from 1 to 5.

### Visits
6. Nobody inspects their own area.
7. With three or more teams, no two inspect each other in the same round.
8. Every team in a round is given one visit to make and one to receive.
9. A round that opens has every visit that was chosen for it, and just those are labeled. Choices
   that no round could keep along with rules 6 to 8 are refused.
10. With up to ten teams, the app repeats no visit when an allowed round would let it repeat none. A
    chosen visit may repeat any earlier one, and a round with no choices is only allowed as one ring.
    - With any number of teams, it repeats as little as it can, and a visit that has never been made
      is better than any repeat. Repeats are weighed and not just counted, so one of last month's
      counts for nearly three older ones.
    - With choices, a round may be several rings, each of at least three teams. The choices may call
      for that, or the app may find that it repeats less.

- Two teams visit each other, and one team has no round.
- The form that opens a round has an optional "Choose visits" part, where each team starts as "Let
  the app choose". Choices are for that round alone, even if it's canceled, and reloading or leaving
  the screen clears them.
- A refusal of choices names the teams at fault, and leaves every choice on the form. One that names
  a resting team is refused, and stays marked "resting" until the coordinator changes it.
- While the round is open, "Who visits whom" labels each chosen visit "Chosen by the coordinator".

### Sheets and scores
11. Until a round closes, a sheet is seen only by those who are on the team that wrote it. Everyone
    else learns only whether it has been handed in, and nothing about fixes tells them more.
12. Only the visiting team writes its sheet, and only while the round is open. "Save draft" never
    changes a sheet that has been handed in.
13. A sheet that's handed in has a mark for every item, a remark with each 1 or 2, a verdict on each
    of the area's unconfirmed fixes, and one idea worth borrowing. One that was in before remarks were
    needed stands, unless it's corrected. A draft that's never handed in is thrown away unseen when
    the round ends.
14. A closed round never reopens, and its scores, original and adjusted, never change.
15. A round's results list each area once, with the score that its own visitor gave. Beside it is
    that score adjusted by that visitor's figure, which stays between 0 and 100.

- Teammates share one sheet, and can correct it after handing it in. A "Save draft" that arrives after
  that is refused, and what was typed stays on the form, for "Save corrections".
- Visitors see the remarks from the area's last report on their sheet, but not its marks.
- Equal adjusted scores share a rank. The results name a missed visit, which is left out of averages
  and of the estimate.
- Two teams' scores aren't adjusted unless a third has scored one of their areas in the last 12 rounds.

### Joining and leaving a team
16. Leaving a team works at once, and nobody is on two different teams in the course of one round.
    While it's open, a coordinator doesn't put themselves on a team, and nobody joins one whose sheet
    is in, even if it's the one that they left. Whoever has to wait joins when the round ends, and
    until then can't read or change any sealed sheet.
    - Anyone else joins at once. So does a coordinator who is waiting only because they placed
      themselves, if another places them. The first screen tells those who wait which team they'll join.
    - Someone leaves their team when they're moved to another or to "No team", or are disabled.
      Disabling them also calls off a move that they were waiting for, and enabling them undoes neither.
    - What they saved stays, under their name. The team still owes its visit, even with nobody on it.

### Invitations
17. Disabling or demoting an admin withdraws each unaccepted invitation above member that they were
    the last to send, unless it was sent before the app saved who sends each.
    - An invitation goes by the role that it has then, whoever gave it that. Enabling or promoting the
      sender brings none back, and disabling or demoting a coordinator withdraws nothing.
    - Withdrawing an invitation removes its account, so someone who is then invited afresh is a newcomer.
    - Inviting someone again sets their team if one is chosen, and otherwise leaves them the one they had.

### Fixes
18. Every 1 or 2 that was handed in belongs to exactly one fix once its round closes, and no area has
    two unconfirmed fixes for one item. Rounds that closed before there were fixes have none.
19. A fix is confirmed only by another team's handed-in "Fixed", when that round closes. After that
    it never changes or disappears.
20. Only an area's own members plan its fixes, mark a planned one done, or undo that.
21. The owner of an unconfirmed fix is on the area's team. If they're taken off it, the fix has no
    owner until one is chosen again, even if they're put back.

- A low mark joins the area's unconfirmed fix for that item, or else raises an open one. Each such
  finding has its month, visitor, mark and remark.
- A plan says what will be done, in up to 300 characters, and has an owner and a due date. A date
  that's newly chosen runs from today to 365 days ahead. Planning needs no open round.
- A fix that has lost its owner still counts as planned, and can be marked done. Changing its plan
  takes a new owner. Changing the plan of a done fix leaves it done.
- An open fix is overdue once its due date has passed. A done one isn't.
- The visitors' sheet lists the area's unconfirmed fixes with their remarks, their plans and whether
  they're done, but no marks. Verdicts are shared, drafted, corrected and sealed with the sheet, and
  a closed round's report shows them.
- At the close, "Fixed" confirms a fix, planned or not, and records the visitor and month. "Not fixed"
  makes it open, keeps its plan, and counts a failed check. Verdicts come before the round's low marks.
- A canceled round, a missed visit or a resting team leaves the fixes as they were. Nobody can drop a
  fix, even if its team rests for good.
- The Fixes screen filters by area and state, starts with the unconfirmed ones, and shows 30 at a
  time. Overdue fixes come first, and then the rest, each by oldest month raised, team name and the
  order of today's checklist. Removed items come after the others.
- A member's first screen counts their team's unconfirmed, unplanned and overdue fixes.
- A renamed item is the same item, and a fix outlasts its item's removal. An item that's removed and
  then typed in again is a new one.
- An unconfirmed fix goes by its item's latest name, even once the item is removed. A confirmed one
  keeps the names that its item and its owner had at the close. A round's sheets and reports use that
  round's names for the items on its checklist, and the last name of one that had been removed.
- If an earlier release removed the item or confirmed the fix, that name wasn't saved. The fix then
  has the one from the last round until then that had the item.

### Ideas, names and searches
22. Only a team's own members say what it's borrowing, and only of a closed round's ideas.

- A team can't be given another's name, ignoring case and the width of its letters. If older data has
  two names that differ only in width, each team can keep its own, change its case, or take a free one.
- The searches of the ideas and of People ignore case and width, but not voicing marks, so カイト
  doesn't find ガイド. Other lookalikes, such as ① and 1, stay different. Text is shown as it was typed.
- A search of the ideas can be up to 500 characters, as an idea can.
