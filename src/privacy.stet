// Proves that nobody outside a team can tell what its sheet says while the round is open, or
// whether it has a draft. Each proof asks a query, swaps all the sheets that are hidden from the
// caller for any others, and asks again. Nothing calls this code.
import calls { Edit, Seen }
import server/backend { Now, Staff, Tx, User }
import ./access { Viewer }
import ./account
import ./checklist
import ./closing
import ./download
import ./fixes
import ./history { AssignedVisit }
import ./ideas { Search, Selection }
import ./people
import ./plans { FixId, PlanDetails, Work }
import ./reports
import ./results
import ./rounds
import ./sheets { Intent, Sheet }
import ./state { Round, Stage, State }
import ./strictness
import ./teams

// ## What's secret

// All that a user may know of the sheets is the same in both: which are in, what their own team
// wrote, and what was handed in for a round that isn't open. A team that they've left, or are
// waiting for, isn't their own. This doesn't call access.stet or `team_of`, or a mistake there
// would change the rule along with the code.
spec fn differ_only_in_secrets(db: State, other: State, user: User) -> Bool {
  every round_id: Text, team_id: Text {
    key = (round_id, team_id)
    is_ours = db.placements.get(user.id) == team_id and not db.moves.has(user.id)
    db.reports.has(key) == other.reports.has(key)
      and (if is_ours { identical(db.drafts.row(key), other.drafts.row(key)) })
      and (if is_ours or db.open_round_id != round_id {
        identical(db.reports.row(key), other.reports.row(key))
      })
  }
}

// Whether the query gives the same reply, or the same refusal, once `db` has the sheets of `other`.
fn keeps_secrets<T, E>(
  db: State,
  other: State,
  user: User,
  ask: fn(State) -> T fails E,
) -> ProofOnly<Bool> fails nothing {
  var swapped = copy db

  // allow(lost-edit): a dry run
  take_sheets(edit swapped, other, user)
  before = outcome(() => ask(db))
  after = outcome(() => ask(swapped))
  proof_only(not differ_only_in_secrets(db, other, user) or identical(before, after))
}

type Outcome<T, E> = replied(T) | refused(E)

fn outcome<T, E>(f: fn() -> T fails E) -> Outcome<T, E> {
  :replied(f() catch failure { return :refused(failure) })
}

fn take_sheets(edit db: State, other: State, user: User) {
  // This is only a step toward the proofs below.
  claim every viewer: Viewer {
    if differ_only_in_secrets(old db, other, user) and viewer.team_id == db.team_of(user.id) {
      (every round_id: Text, team_id: Text {
        identical(
          access.report(db, viewer, round_id, team_id),
          access.report(old db, viewer, round_id, team_id),
        )
      })
        and (every round_id: Text {
          identical(
            access.own_draft(db, viewer, round_id),
            access.own_draft(old db, viewer, round_id),
          )
        })
        and (every id: Text, round: Round {
          identical(
            history.visit_results(db, viewer, id, round),
            history.visit_results(old db, viewer, id, round),
          )
        })
        and every visits: List<AssignedVisit> {
          identical(
            history.inspected(db, viewer, visits),
            history.inspected(old db, viewer, visits),
          )
        }
    }
  }

  db.drafts = copy other.drafts
  db.reports = copy other.reports
}

// ## The queries

pub fn own_account(db: State, other: State, user: User) -> ProofOnly<Bool> fails nothing {
  claim result

  keeps_secrets(db, other, user, it => account.me(user, it))
}

pub fn next_checklist(db: State, other: State, user: User) -> ProofOnly<Bool> fails nothing {
  claim result

  keeps_secrets(db, other, user, it => checklist.current(user, it))
}

pub fn team_list(db: State, other: State, user: User) -> ProofOnly<Bool> fails nothing {
  claim result

  keeps_secrets(db, other, user, it => teams.list(user, it))
}

pub fn would_wait(
  db: State,
  other: State,
  staff: Staff,
  id: Text,
  team_id: Text?,
) -> ProofOnly<Bool> fails nothing {
  claim result

  keeps_secrets(db, other, User.of_staff(staff), it => people.would_wait(staff, it, id, team_id))
}

pub fn this_month(db: State, other: State, user: User, now: Now) -> ProofOnly<Bool> fails nothing {
  claim result

  keeps_secrets(db, other, user, it => rounds.this_month(user, now, it))
}

pub fn our_sheet(db: State, other: State, user: User, round_id: Text) -> ProofOnly<Bool>
    fails nothing {
  claim result

  keeps_secrets(db, other, user, it => sheets.ours(user, it, round_id))
}

pub fn closed_rounds(db: State, other: State, user: User) -> ProofOnly<Bool> fails nothing {
  claim result

  keeps_secrets(db, other, user, it => results.closed_rounds(user, it))
}

pub fn round_results(db: State, other: State, user: User, round_id: Text?) -> ProofOnly<Bool>
    fails nothing {
  claim result

  keeps_secrets(db, other, user, it => results.of_round(user, it, round_id))
}

pub fn full_report(
  db: State,
  other: State,
  user: User,
  round_id: Text,
  host_id: Text,
) -> ProofOnly<Bool> fails nothing {
  claim result

  keeps_secrets(db, other, user, it => reports.about(user, it, round_id, host_id))
}

pub fn team_record(db: State, other: State, user: User, team_id: Text) -> ProofOnly<Bool>
    fails nothing {
  claim result

  keeps_secrets(db, other, user, it => reports.of_team(user, it, team_id))
}

pub fn idea_board(
  db: State,
  other: State,
  user: User,
  search: Search,
  selection: Selection,
  limit: Size,
) -> ProofOnly<Bool> fails nothing {
  claim result

  keeps_secrets(db, other, user, it => ideas.board(user, it, search, selection, limit))
}

pub fn team_strictness(db: State, other: State, user: User) -> ProofOnly<Bool> fails nothing {
  claim result

  keeps_secrets(db, other, user, it => strictness.of_teams(user, it))
}

pub fn all_scores(db: State, other: State, user: User) -> ProofOnly<Bool> fails nothing {
  claim result

  keeps_secrets(db, other, user, it => download.all_scores(user, it))
}

pub fn fix_list(
  db: State,
  other: State,
  user: User,
  now: Now,
  area_id: Text?,
  selection: fixes.Selection,
  skip: Size,
) -> ProofOnly<Bool> fails nothing {
  claim result

  keeps_secrets(db, other, user, it => fixes.list(user, now, it, area_id, selection, skip))
}

pub fn fix_tally(db: State, other: State, user: User, now: Now) -> ProofOnly<Bool> fails nothing {
  claim result

  keeps_secrets(db, other, user, it => fixes.our_tally(user, now, it))
}

pub fn fix_owners(db: State, other: State, user: User) -> ProofOnly<Bool> fails nothing {
  claim result

  keeps_secrets(db, other, user, it => plans.owners(user, it))
}

// ## The mutations that look inside a sheet, or work on a fix
// Each is tried on a copy.

pub fn saving(
  db: State,
  other: State,
  user: User,
  tx: Tx,
  round_id: Text,
  change: Edit<Sheet>,
  intent: Intent,
) -> ProofOnly<Bool> fails nothing {
  claim result

  keeps_secrets(db, other, user, it => {
    var (trial, trial_tx) = (copy it, copy tx)

    // allow(lost-edit): a dry run
    sheets.save(user, edit trial, edit trial_tx, round_id, change, intent)
  })
}

pub fn borrowing(
  db: State,
  other: State,
  user: User,
  round_id: Text,
  host_id: Text,
  stage: Stage?,
) -> ProofOnly<Bool> fails nothing {
  claim result

  keeps_secrets(db, other, user, it => {
    var trial = copy it

    // allow(lost-edit): a dry run
    ideas.borrow(user, edit trial, round_id, host_id, stage)
  })
}

pub fn closing_a_round(
  db: State,
  other: State,
  staff: Staff,
  tx: Tx,
  round_id: Text,
) -> ProofOnly<Bool> fails nothing {
  claim result

  keeps_secrets(db, other, User.of_staff(staff), it => {
    var (trial, trial_tx) = (copy it, copy tx)

    // allow(lost-edit): a dry run
    closing.close(staff, edit trial, edit trial_tx, round_id)
  })
}

pub fn planning(
  db: State,
  other: State,
  user: User,
  tx: Tx,
  id: FixId,
  change: Edit<PlanDetails>,
) -> ProofOnly<Bool> fails nothing {
  claim result

  keeps_secrets(db, other, user, it => {
    var (trial, trial_tx) = (copy it, copy tx)

    // allow(lost-edit): a dry run
    plans.save(user, edit trial, edit trial_tx, id, change)
  })
}

pub fn marking_done(
  db: State,
  other: State,
  user: User,
  seen: Seen<Work>,
  is_done: Bool,
) -> ProofOnly<Bool> fails nothing {
  claim result

  keeps_secrets(db, other, user, it => {
    var trial = copy it

    // allow(lost-edit): a dry run
    plans.set_done(user, edit trial, seen, is_done)
  })
}
