// Who may see and do what. Queries and mutations get their rows from these functions, and don't
// test the user themselves. An export that takes `Staff` is only for finance officers and admins.
import calls
import server/backend { User }
import server/private_rows { Private }
import ../share/allowance { period_on }
import ./report { Day, Report }
import ./state { State }
import ./roles { Role }

pub fn is_finance(user: User) -> Bool { user.role >= Role.finance.rank() }

pub fn is_owner(user: User, owner_id: Str) -> Bool { user.id == owner_id }

// Returns none unless it's the user's own report, or they work in finance and it's been submitted.
pub fn read_whole(user: User, stored: Private<Report>) -> read Report? {
  from stored
  claim if result is some(saved) {
    stored.owner == user.id or (user.role >= Role.finance.rank() and saved.submitted_at is not none)
  }

  saved = try stored.read(private_rows.read_as(stored.owner))
  if stored.owner == user.id or (is_finance(user) and not saved.is_draft()) { saved } else { none }
}

// Returns the owner's id, and their report.
pub fn whole_report(db: State, user: User, id: Str) -> (Text, Report) {
  stored = db.reports.get(id) else fail no_such_report()
  saved = read_whole(user, stored) else fail no_such_report()
  (stored.owner, if saved.is_draft() { with_current_rates(db, saved) } else { saved })
}

pub fn own_report(db: State, user: User, id: Str) -> Report {
  (owner_id, saved) = whole_report(db, user, id)
  if owner_id != user.id { fail no_such_report() }
  saved
}

pub fn own_draft(db: State, user: User, id: Str) -> Report {
  saved = own_report(db, user, id)
  if not saved.is_draft() {
    fail calls.invalid("This report has been submitted, so it can't be changed.")
  }

  saved
}

// A draft follows the rates as finance changes them.
fn with_current_rates(db: State, saved: Report) -> Report {
  periods = db.periods()
  Report {
    ..saved,
    days: saved.days.map(day => Day { ..day, rates: period_on(periods, day.date)?.rates }),
  }
}

// A stranger gets the same answer whether or not the report exists.
fn no_such_report() -> calls.CallError { calls.not_found("There's no such report.") }
