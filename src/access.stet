// Who may see and do what. Queries and mutations get their rows from these functions, and don't
// test the user themselves. An export that takes `Staff` is only for finance officers and admins.
import calls
import time { Date }
import server/backend { Staff, Tx, User }
import server/private_rows { Private }
import ../share/trip { Trip }
import ./names { accounts_of }
import ./report { BudgetedDay, Day, KeptDay, Report }
import ./roles { Role }
import ./routing { approver }
import ./state { inside, State }

pub fn is_finance(user: User) -> Bool { user.role >= Role.finance.rank() }

pub fn is_owner(user: User, owner_id: Str) -> Bool { user.id == owner_id }

// ## Whole reports

// Returns none unless it's the user's own report, or they work in finance and it's been submitted.
pub fn read_whole(user: User, stored: Private<Report>) -> read Report? {
  from stored
  claim if result is some(saved) {
    stored.owner == user.id or (user.role >= Role.finance.rank() and saved.submitted_at is not none)
  }

  saved = try stored.read(private_rows.read_as(stored.owner))
  if stored.owner == user.id or (is_finance(user) and not saved.is_draft()) { saved } else { none }
}

// Returns the owner's id, and their report.
pub fn whole_report(db: State, user: User, id: Str) -> (Text, Report) {
  stored = db.reports.get(id) else fail no_such_report()
  saved = read_whole(user, stored) else fail no_such_report()

  // A draft follows the rates as finance changes them.
  (stored.owner, if saved.is_draft() { saved.with_rates(db.periods()) } else { saved })
}

pub fn own_report(db: State, user: User, id: Str) -> Report {
  (owner_id, saved) = whole_report(db, user, id)
  if owner_id != user.id { fail no_such_report() }
  saved
}

pub fn own_draft(db: State, user: User, id: Str) -> Report {
  saved = own_report(db, user, id)
  if not saved.is_draft() {
    fail calls.invalid("This report has been submitted, so it can't be changed.")
  }

  saved
}

// A stranger gets the same answer whether or not the report exists.
fn no_such_report() -> calls.CallError { calls.not_found("There's no such report.") }

// ## Payments

pub fn is_owner_or_namesake(db: State, user_id: Str, owner_id: Str) -> Bool {
  accounts_of(db.names, user_id).has(owner_id)
}

// Returns the owner's id, and their report. The rules know the officer by `tx.user_id`, and a proof
// can't tell that `staff` is the same person.
pub fn report_to_pay(db: State, staff: Staff, tx: Tx, id: Str) -> (Text, Report) {
  (owner_id, saved) = whole_report(db, User.of_staff(staff), id)
  if is_owner_or_namesake(db, tx.user_id, owner_id) {
    fail calls.forbidden("This is your own report, so someone else has to pay it.")
  }

  (owner_id, saved)
}

// ## A manager's days

// All that a manager sees of someone else's report. `date` repeats the day's, since the proof of
// `approvals.waiting` can't follow it through `Report.budgeted`.
pub data Referral {
  report_id: Text,
  owner_id: Text,
  revision: Int,
  trip: Trip,
  date: Date,
  kept: KeptDay,
  is_waiting: Bool,  // for this manager. Otherwise they see it because they've decided a line.
}

pub fn Referral.day(self) -> BudgetedDay { @kept.budgeted() }

fn waits_for(db: State, user: User, owner_id: Str, day: BudgetedDay) -> Bool {
  db.pending_route(owner_id, day)?.approver_id == user.id
}

// This is none unless the day is submitted and pending, and this user is its approver.
pub spec fn waiting_day(db: State, user_id: Str, report_id: Str, date: Date) -> Referral? {
  row = try db.reports.row(report_id)
  saved = try inside(row)
  day = saved.budgeted(saved.days[try saved.days.find_where(it => it.date == date)])
  if saved.is_draft() or not day.is_pending() { return none }
  if approver(db.names, db.positions, row.owner, day) != user_id { return none }
  Referral {
    report_id,
    owner_id: row.owner,
    revision: saved.revision,
    trip: saved.trip,
    date,
    kept: day.kept(),
    is_waiting: true,
  }
}

// Returns this report's days that wait for the user, or in which they've decided a line.
pub fn referrals(db: State, user: User, report_id: Str) -> List<Referral> {
  claim every it in result {
    it.is_waiting or any line in it.day().saved.lines { line.decision?.manager_id == user.id }
  }

  claim every it in result {
    it.is_waiting
      == (it.day().is_pending()
        and approver(db.names, db.positions, it.owner_id, it.day()) == user.id)
  }

  // No day that waits for them is left out.
  claim every date: Date {
    if waiting_day(db, user.id, report_id, date) is some(it) { result.has(it) }
  }

  stored = db.reports.get(report_id) else return []
  saved = stored.read(private_rows.read_as(stored.owner)) else never
  if saved.is_draft() { return [] }

  saved.days.filter_map(day => {
    budgeted = saved.budgeted(day)
    is_waiting = waits_for(db, user, stored.owner, budgeted)
    if not is_waiting and not day.lines.any(line => line.decision?.manager_id == user.id) {
      return none
    }

    some(Referral {
      report_id,
      owner_id: stored.owner,
      revision: saved.revision,
      trip: saved.trip,
      date: day.date,
      kept: budgeted.kept(),
      is_waiting,
    })
  })
}

// Returns the days of this report that the user may see, for whatever reason.
pub fn visible_days(db: State, user: User, id: Str) -> List<Day> {
  stored = db.reports.get(id) else return []
  read_whole(user, stored)?.days else referrals(db, user, id).map(it => it.day().saved)
}

// Returns the owner's id, the report, and the position of the day that waits for the user. The rest
// of the report is only for saving again, and mustn't be shown.
pub fn report_to_decide(db: State, user: User, id: Str, date: Date) -> (Text, Report, Size) {
  claim if succeeds {
    (owner_id, found, at) = result
    db.reports.row(id) is some(row)
      and identical(row, Private(owner_id, found))
      and identical(inside(row), some(found))
      and found.days.find_where(day => day.date == date) == at
      and not found.is_draft()
      and found.budgeted(found.days[at]).is_pending()
      and approver(db.names, db.positions, owner_id, found.budgeted(found.days[at])) == user.id
  }

  stored = db.reports.get(id) else fail not_waiting()
  if stored.owner == user.id { fail calls.forbidden("You can't decide your own claim.") }
  saved = stored.read(private_rows.read_as(stored.owner)) else never
  day_at = saved.days.find_where(day => day.date == date) else fail not_waiting()
  day = saved.days[day_at]
  if saved.is_draft() or not waits_for(db, user, stored.owner, saved.budgeted(day)) {
    fail not_waiting()
  }

  (stored.owner, saved, day_at)
}

fn not_waiting() -> calls.CallError {
  calls.not_found(
    "That day isn't waiting for you. It may have been decided, taken back, or moved to another manager."
  )
}
