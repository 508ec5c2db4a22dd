// The days that go to a manager, and the manager's decisions on their lines.
import calls { Seen }
import time { Date }
import server/backend { Tx, User }
import server/private_rows { Private }
import ../share/money { Amount }
import ../share/trip { Reason, Trip }
import ./access { Referral, waiting_day }
import ./account { name_of }
import ./notices
import ./report { BudgetedDay, Day, Decision, Line, Report }
import ./report_rules { is_same_claim }
import ./routing { approver, is_stand_in }
import ./shown { ShownDay }
import ./state { inside, State }

const recent_reports = 30

// A day, in the revision of its report that the manager saw.
pub data SeenDay { report_id: Text, revision: Int, date: Date }

pub data Exception { which: SeenDay, employee: Text, trip: Trip, day: ShownDay }

fn Exception.new(db: State, referral: Referral) -> Exception {
  Referral { report_id, owner_id, revision, trip, date, .. } = referral
  Exception {
    which: SeenDay { report_id, revision, date },
    employee: name_of(db, owner_id),
    trip,
    day: ShownDay(db, owner_id, referral.day()),
  }
}

// Gives first what has waited longest.
export query waiting(user: User, db: State) -> List<Exception> {
  // Every day that they could decide is listed, as it's saved.
  claim succeeds and every which: SeenDay {
    if day_to_decide(db, user.id, which) is some(due) {
      any it in result { it.which == which and it.day.totals == due.day().totals() }
    }
  }

  waiting_days(db, user).map(referral => Exception(db, referral))
}

// This is none for someone who has no signing limit, isn't a stand-in and has never decided
// anything.
export query waiting_count(user: User, db: State) -> Int? {
  has_approvals = db.positions.get(user.id)?.limit is not none
    or is_stand_in(db.positions, user.id)
    or not recently_decided(db, user).is_empty()
  if has_approvals { waiting_days(db, user).size } else { none }
}

fn waiting_days(db: State, user: User) -> List<Referral> {
  claim every it in result {
    it.day().is_pending() and approver(db.names, db.positions, it.owner_id, it.day()) == user.id
  }

  claim has_all_waiting(db, user.id, result)

  ids = db.pending_ids()
  prove every id: Text {
    every date: Date {
      if waiting_day(db, user.id, id, date) is not none { ids.has(id) }
    }
  }

  referrals = ids.flat_map(id => access.referrals(db, user, id))
  prove every id in ids {
    every it in access.referrals(db, user, id) { referrals.has(it) }
  }

  prove has_all_waiting(db, user.id, referrals)
  referrals.filter(it => it.is_waiting)
}

spec fn has_all_waiting(db: State, user_id: Str, listed: [Referral]) -> Bool {
  every id: Text {
    every date: Date {
      if waiting_day(db, user_id, id, date) is some(it) { listed.has(it) }
    }
  }
}

// Gives first the report in which they last decided something.
export query decided(user: User, db: State) -> List<Exception> {
  referrals = recently_decided(db, user).flat_map(id => access.referrals(db, user, id))
  referrals.filter(it => not it.is_waiting).map(it => Exception(db, it))
}

fn recently_decided(db: State, user: User) -> List<Text> {
  db.reports.all_by(it => it.last_decided).under(user.id).reversed().limit(recent_reports).keys()
}

// Accepts one line, or reduces it to as little as nothing.
export mutation decide(
  user: User,
  edit db: State,
  edit tx: Tx,
  seen: Seen<SeenDay>,
  line_id: Text,
  approved: Amount,
  reason: Reason,
) {
  claim succeeds
    == (day_to_decide(old db, user.id, seen.value) is some(due)
      and due.day().saved.lines.first_where(line => line.id == line_id) is some(line)
      and due.day().needs_manager(line)
      and line.decision is none
      and (approved == line.expense.amount
        or (approved < line.expense.amount and not reason.is_blank())))

  // What was typed is saved on the chosen line, and no other line of any report changes.
  claim if succeeds {
    typed = Decision { manager_id: user.id, approved, reason, at: (old tx).now }
    changes_only(old db, db, seen.value)
      and saved_day(old db, seen.value) is some(was)
      and saved_day(db, seen.value) is some(now)
      and was.lines.find_where(line => line.id == line_id) is some(chosen)
      and every i, line in was.lines {
        now.lines[i].decision == if i == chosen { some(typed) } else { line.decision }
      }
  }

  (owner_id, saved, day_at) = open_unchanged(db, user, seen)
  lines = saved.days[day_at].lines
  line_at = lines.find_where(line => line.id == line_id)
    else fail calls.not_found("That expense isn't on this day.")
  check_decision(saved.budgeted(saved.days[day_at]), lines[line_at], approved, reason)

  decision = Decision { manager_id: user.id, approved, reason, at: tx.now }
  decisions = List.filled_by(lines.size, i => if i == line_at { some(decision) } else { none })
  save(edit db, edit tx, owner_id, seen.value.report_id, saved.with_decisions(day_at, decisions))
}

// Accepts in full each of a day's lines that waits.
export mutation accept_rest(user: User, edit db: State, edit tx: Tx, seen: Seen<SeenDay>) {
  claim succeeds == (day_to_decide(old db, user.id, seen.value) is not none)
  claim if succeeds {
    changes_only(old db, db, seen.value)
      and day_to_decide(old db, user.id, seen.value) is some(due)
      and saved_day(db, seen.value) is some(now)
      and every i, line in due.day().saved.lines {
        if due.day().needs_manager(line) {
          now.lines[i].decision?.approved == (line.decision?.approved else line.expense.amount)
        } else {
          now.lines[i].decision == line.decision
        }
      }
  }

  (owner_id, saved, day_at) = open_unchanged(db, user, seen)
  day = saved.budgeted(saved.days[day_at])
  decisions = day.saved.lines.map(line => {
    if not day.needs_manager(line) { return none }
    some(Decision { manager_id: user.id, approved: line.expense.amount, reason: "", at: tx.now })
  })

  save(edit db, edit tx, owner_id, seen.value.report_id, saved.with_decisions(day_at, decisions))
}

spec fn saved_day(db: State, which: SeenDay) -> Day? {
  saved = try inside(db.reports.row(which.report_id))
  saved.days[try saved.days.find_where(day => day.date == which.date)]
}

// This is none unless the day waits for this user, and is as they saw it.
spec fn day_to_decide(db: State, user_id: Str, which: SeenDay) -> Referral? {
  it = try waiting_day(db, user_id, which.report_id, which.date)
  if it.revision == which.revision { it } else { none }
}

// Whether the reports differ only in this day's decisions.
spec fn changes_only(before: State, after: State, which: SeenDay) -> Bool {
  after.reports.differs_only_at(before.reports, which.report_id)
    and inside(before.reports.row(which.report_id)) is some(was)
    and inside(after.reports.row(which.report_id)) is some(now)
    and is_same_claim(was, now)
    and was.days.find_where(day => day.date == which.date) is some(day_at)
    and every i, day in was.days { i == day_at or now.days[i] == day }
}

fn check_decision(day: BudgetedDay, line: Line, approved: Amount, reason: Str) {
  if not day.needs_manager(line) {
    fail calls.invalid("That expense was approved at once, so it can't be changed.")
  }

  if line.decision is not none { fail calls.invalid("That expense has already been decided.") }
  if approved > line.expense.amount {
    fail calls.invalid("You can't approve more than was claimed.", field: "approved")
  }

  if approved < line.expense.amount and reason.is_blank() {
    fail calls.invalid("Say why you're reducing it.", field: "reason")
  }
}

fn open_unchanged(db: State, user: User, seen: Seen<SeenDay>) -> (Text, Report, Size) {
  claim succeeds == (day_to_decide(db, user.id, seen.value) is not none)

  SeenDay { report_id, date, .. } = seen.value
  (owner_id, saved, day_at) = access.report_to_decide(db, user, report_id, date)
  seen.check_unchanged(SeenDay { report_id, revision: saved.revision, date })
  (owner_id, saved, day_at)
}

fn save(edit db: State, edit tx: Tx, owner_id: Str, id: Str, changed: Report) {
  claim db.reports.differs_only_at((old db).reports, id)
  claim identical(db.reports.row(id), some(Private(owner_id, changed)))
  claim identical(inside(db.reports.row(id)), some(changed))

  db.reports.put(id, Private(owner_id, changed))
  if changed.is_settled() { notices.tell_owner(edit tx, owner_id, id) }
}
