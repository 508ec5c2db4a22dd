// Who may see and do what. Queries and mutations get their rows from these functions, and don't
// test the user themselves. An export that takes `Staff` is only for finance officers and admins.
import calls
import server/backend { User }
import server/private_rows { Private }
import ../share/allowance { period_on }
import ./report { Day, Report }
import ./state { State }
import ./roles { Role }

pub fn is_finance(user: User) -> Bool { user.role >= Role.finance.rank() }

// Returns none if the user may not read this report.
pub fn read_whole(user: User, stored: Private<Report>) -> read Report? {
  from stored
  claim (result is not none) == (stored.owner == user.id)

  stored.read(private_rows.read_as(user.id))
}

pub fn own_report(db: State, user: User, id: Str) -> Report {
  stored = db.reports.get(id) else fail no_such_report()
  with_current_rates(db, read_whole(user, stored) else fail no_such_report())
}

// A draft follows the rates as finance changes them.
fn with_current_rates(db: State, saved: Report) -> Report {
  periods = db.periods()
  Report {
    ..saved,
    days: saved.days.map(day => Day { ..day, rates: period_on(periods, day.date)?.rates }),
  }
}

// A stranger gets the same answer whether or not the report exists.
fn no_such_report() -> calls.CallError { calls.not_found("There's no such report.") }
