// Proves that asking for a report tells nobody what's in someone else's draft. Nothing calls this.
import calls { CallError }
import error
import time
import server/backend { User }
import server/private_rows { Private }
import ./access { Referral }
import ./report { Day, Report }
import ./reports { ShownReport }
import ./state { State }

type Outcome<T> = replied(T) | refused(CallError) | failed(error.Error)

fn outcome<T>(call: fn() -> T fails CallError | error.Error) -> Outcome<T> {
  reply = call() catch failure {
    return match failure {
      CallError(refusal) => :refused(refusal)
      error.Error(fault) => :failed(fault)
    }
  }

  :replied(reply)
}

// What each of the ways to a saved report gives this user.
data Answers {
  opened: Outcome<ShownReport>,
  whole: Outcome<(Text, Report)>,
  to_edit: Outcome<Report>,
  to_decide: Outcome<(Text, Report, Size)>,
  referrals: List<Referral>,
  with_receipts: List<Day>,
}

fn ask(db: State, user: User, id: Text, date: time.Date) -> Answers {
  Answers {
    opened: outcome(() => reports.one(user, db, id)),
    whole: outcome(() => access.whole_report(db, user, id)),
    to_edit: outcome(() => access.own_draft(db, user, id)),
    to_decide: outcome(() => access.report_to_decide(db, user, id, date)),
    referrals: access.referrals(db, user, id),
    with_receipts: access.visible_days(db, user, id),
  }
}

// Whatever their role, they get the same replies and refusals as if there were no such report.
pub fn draft_looks_like_nothing(
  edit db: State,
  user: User,
  id: Text,
  date: time.Date,
  owner_id: Text,
  draft: Report,
) -> ProofOnly<Bool> fails nothing {
  claim result

  if owner_id == user.id or draft.submitted_at is not none { return proof_only(true) }
  db.reports.remove(id)
  without = ask(db, user, id, date)
  db.reports.put(id, Private(owner_id, draft))
  with_draft = ask(db, user, id, date)
  proof_only(identical(without, with_draft))
}
