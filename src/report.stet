// A report as it's saved. The parts in report/ edit one, and work out what it claims and is owed.
import calls
import time { Date }
import server/backend_uploads { SavedFile }
import ../share/allowance { Budget, Meal, Period, period_on, Rates }
import ../share/money { Amount, Money, Totals }
import ../share/trip { Expense, Pool, Reason, Trip }
import ./report_rules { stays_fit, has_trip_dates, is_same_claim }
import ./stay { Stay }

part report/budgets, report/claimed_dates, report/editing, report/totals

pub data Decision { manager_id: Text, approved: Amount, reason: Reason, at: Moment }

// A manager never approves more than was claimed, and gives a reason for approving less.
pub data Line { id: Text, expense: Expense, receipt: SavedFile? = none, decision: Decision? = none }
  where if decision is some(made) {
    made.approved == expense.amount
      or (made.approved < expense.amount and not made.reason.is_blank())
  }

// `decide` refuses those first, so nothing else would notice if that `where` were weakened.
pub proof fn decisions_are_fair(line: Line) {
  claim if line.decision is some(made) {
    made.approved <= line.expense.amount
      and (line.totals(true).refused == 0 or not made.reason.is_blank())
  }
}

// `rates` is none if finance has set none for that date.
pub data Day { date: Date, rates: Rates? = none, provided: List<Meal> = [], lines: List<Line> = [] }

// Who started paying a report, and when.
pub data Payment { officer_id: Text, started_at: Moment }

// `revision` goes up with each change that the owner makes and each step of a payment, so nobody
// acts on a report that isn't the one that they saw. Nothing in a draft has been decided or paid.
pub data Report {
  trip: Trip,
  days: List<Day>,
  revision: Int = 1,
  submitted_at: Moment? = none,
  repaid_at: Moment? = none,
  payment: Payment? = none,  // A report that an earlier release repaid has none.
}
  where submitted_at is not none
    or (repaid_at is none and payment is none and not days.any(day => day.has_decisions()))

pub fn Report.is_draft(self) -> Bool { @submitted_at is none }

pub fn Report.is_outstanding(self) -> Bool { not @is_draft() and @repaid_at is none }

pub fn Report.unfinished_payment(self) -> Payment? {
  if @repaid_at is none { @payment } else { none }
}

pub fn Report.dates(self) -> List<Date> { @days.map(day => day.date) }

pub fn Day.has_decisions(self) -> Bool { @lines.any(line => line.decision is not none) }
