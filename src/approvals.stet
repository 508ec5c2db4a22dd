// The days that go to a manager, and the manager's decisions on their lines.
import calls { Seen }
import time { Date }
import server/backend { Tx, User }
import server/private_rows { Private }
import ../share/money { Amount }
import ../share/trip { Reason, Trip }
import ./access { Referral }
import ./account { name_of }
import ./notices
import ./report { Decision, Line, Report }
import ./shown { ShownDay }
import ./state { inside, State }

const recent_reports = 30

// A day, in the revision of its report that the manager saw.
pub data SeenDay { report_id: Text, revision: Int, date: Date }

pub data Exception { which: SeenDay, employee: Text, trip: Trip, day: ShownDay }

fn Exception.new(db: State, referral: Referral) -> Exception {
  Referral { report_id, owner_id, revision, trip, day } = referral
  Exception {
    which: SeenDay { report_id, revision, date: day.date },
    employee: name_of(db, owner_id),
    trip,
    day: ShownDay(db, owner_id, day),
  }
}

// Gives first what has waited longest.
export query waiting(user: User, db: State) -> List<Exception> {
  waiting_days(db, user).map(referral => Exception(db, referral))
}

// This is none for someone who has no signing limit and has never decided anything.
export query waiting_count(user: User, db: State) -> Int? {
  is_manager = db.positions.get(user.id)?.limit is not none
    or db.reports.count_by(it => it.decider, user.id) > 0
  if is_manager { waiting_days(db, user).size } else { none }
}

fn waiting_days(db: State, user: User) -> List<Referral> {
  ids = db.reports.all_by(it => it.pending_since).keys()
  referrals = ids.flat_map(id => access.referrals(db, user, id))
  referrals.filter(it => access.waits_for(db, user, it.owner_id, it.day))
}

// Gives the newest reports first.
export query decided(user: User, db: State) -> List<Exception> {
  ids = db.reports.all_with_key(it => it.decider, user.id).reversed().limit(recent_reports).keys()
  referrals = ids.flat_map(id => access.referrals(db, user, id))
  referrals
    .filter(it => not access.waits_for(db, user, it.owner_id, it.day))
    .map(it => Exception(db, it))
}

// Accepts one line, or reduces it to as little as nothing.
export mutation decide(
  user: User,
  edit db: State,
  edit tx: Tx,
  seen: Seen<SeenDay>,
  line_id: Text,
  approved: Amount,
  reason: Reason,
) {
  (owner_id, saved, day_at) = open_unchanged(db, user, seen)
  lines = saved.days[day_at].lines
  chosen = lines.first_where(line => line.id == line_id)
    else fail calls.not_found("That expense isn't on this day.")
  check_decision(chosen, approved, reason)

  decision = Decision { manager_id: user.id, approved, reason, at: tx.now }
  decisions = lines.map(line => if line.id == line_id { some(decision) } else { none })
  save(edit db, edit tx, owner_id, seen.value.report_id, saved.with_decisions(day_at, decisions))
}

// Accepts in full each of a day's lines that hasn't been decided.
export mutation accept_rest(user: User, edit db: State, edit tx: Tx, seen: Seen<SeenDay>) {
  (owner_id, saved, day_at) = open_unchanged(db, user, seen)
  decisions = saved.days[day_at].lines.map(line => {
    some(Decision { manager_id: user.id, approved: line.expense.amount, reason: "", at: tx.now })
  })

  save(edit db, edit tx, owner_id, seen.value.report_id, saved.with_decisions(day_at, decisions))
}

fn check_decision(line: Line, approved: Amount, reason: Str) {
  if line.decision is not none { fail calls.invalid("That expense has already been decided.") }
  if approved > line.expense.amount {
    fail calls.invalid("You can't approve more than was claimed.", field: "approved")
  }

  if approved < line.expense.amount and reason.is_blank() {
    fail calls.invalid("Say why you're reducing it.", field: "reason")
  }
}

fn open_unchanged(db: State, user: User, seen: Seen<SeenDay>) -> (Text, Report, Size) {
  SeenDay { report_id, date, .. } = seen.value
  (owner_id, saved, day_at) = access.report_to_decide(db, user, report_id, date)
  seen.check_unchanged(SeenDay { report_id, revision: saved.revision, date })
  (owner_id, saved, day_at)
}

fn save(edit db: State, edit tx: Tx, owner_id: Str, id: Str, changed: Report) {
  claim db.reports.differs_only_at((old db).reports, id)
  claim identical(db.reports.row(id), some(Private(owner_id, changed)))
  claim identical(inside(db.reports.row(id)), some(changed))

  db.reports.put(id, Private(owner_id, changed))
  if changed.is_settled() { notices.tell_owner(edit tx, owner_id, id) }
}
