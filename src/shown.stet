// A report as the page is sent it. The callers have already asked access.stet for what they pass.
import fields
import time { Date }
import ../share/allowance { Budget, Meal, Rates }
import ../share/money { Money, Totals }
import ../share/status { Status }
import ../share/trip { Expense, Trip }
import ./account { name_of }
import ./report { BudgetedDay, Line, Report }
import ./routing { Obstacle, Route }
import ./state { State }

pub data ShownPayment { officer: Text, started_at: Moment }

pub data Summary {
  key id: Text,
  revision: Int,
  employee: Text,
  trip: Trip,
  status: Status,
  payment: ShownPayment?,  // This is none unless it's being paid.
  repaid_at: Moment?,
  totals: Totals,
}

pub Summary is fields.Fields

pub data Colleague { key id: Text, name: Text }

pub data ShownDecision { manager: Text, reason: Text, at: Moment }

pub data ShownLine {
  key id: Text,
  expense: Expense,
  shared_with: List<Colleague>,
  receipt_hash: Text?,
  budget: Budget,  // For a fare, this has the total of all the report's fares.
  needs_manager: Bool,
  totals: Totals,
  decision: ShownDecision?,
}

// `name` is the manager's, even if the obstacle is their stand-in's.
pub data ShownSkip { name: Text, obstacle: Obstacle, is_stand_in: Bool = false }

// The name of whoever is to decide a day, and the people below them who were passed over.
pub data ShownRoute { approver: Text?, standing_in_for: Text?, skipped: List<ShownSkip> }

pub data ShownDay {
  key date: Date,
  rates: Rates?,
  provided: List<Meal>,
  allowance: Money,
  spent_from_allowance: Money,
  totals: Totals,
  lines: List<ShownLine>,
  route: ShownRoute?,  // This is none if nothing is pending.
}

pub fn Summary.new(db: State, id: Str, owner_id: Str, saved: Report) -> Summary {
  claim result.totals == saved.totals()

  // Finance is only told that a report is ready to repay if it's all decided, and nobody has begun
  // to pay it.
  claim (result.status is :settled)
    == (not saved.is_draft()
      and saved.payment is none
      and saved.repaid_at is none
      and result.totals.pending == 0)

  Summary {
    id,
    revision: saved.revision,
    employee: name_of(db, owner_id),
    trip: saved.trip,
    status: status_of(db, owner_id, saved),
    payment: saved.unfinished_payment()
      .map(it => ShownPayment { officer: name_of(db, it.officer_id), started_at: it.started_at }),
    repaid_at: saved.repaid_at,
    totals: saved.totals(),
  }
}

fn status_of(db: State, owner_id: Str, saved: Report) -> Status {
  if saved.is_draft() { return :draft }
  if saved.repaid_at is not none { return :repaid }
  if saved.payment is not none { return :being_paid }
  if saved.is_settled() { return :settled }
  is_stuck = saved.days.any(day => {
    db.pending_route(owner_id, saved.budgeted(day)) is some(route) and route.approver_id is none
  })

  if is_stuck { :stuck } else { :waiting }
}

pub fn ShownDay.new(db: State, owner_id: Str, day: BudgetedDay) -> ShownDay {
  claim result.allowance == day.saved.allowance() and result.totals == day.totals()
  claim result.spent_from_allowance == day.budgets.allowance.spent
  claim result.lines.size == day.saved.lines.size
  claim every i, line in day.saved.lines {
    sent = result.lines[i]
    sent.id == line.id
      and sent.expense == line.expense
      and sent.budget == day.budgets.of(line.expense.pool())
      and sent.needs_manager == day.needs_manager(line)
      and sent.totals == line.totals(sent.needs_manager)
  }

  // The lines that someone is shown add up to the day that they're shown, in every column.
  claim result.lines.sum(line => line.totals.claimed) == result.totals.claimed
  claim result.lines.sum(line => line.totals.approved) == result.totals.approved
  claim result.lines.sum(line => line.totals.refused) == result.totals.refused
  claim result.lines.sum(line => line.totals.pending) == result.totals.pending

  ShownDay {
    date: day.saved.date,
    rates: day.saved.rates,
    provided: day.saved.provided,
    allowance: day.saved.allowance(),
    spent_from_allowance: day.budgets.allowance.spent,
    totals: day.totals(),
    lines: day.saved.lines.map(line => ShownLine(db, day, line)),
    route: db.pending_route(owner_id, day).map(route => ShownRoute(db, route)),
  }
}

fn ShownLine.new(db: State, day: BudgetedDay, line: Line) -> ShownLine {
  needs_manager = day.needs_manager(line)
  ShownLine {
    id: line.id,
    expense: line.expense,
    shared_with: line.expense.shared_with.map(id => Colleague { id, name: name_of(db, id) }),
    receipt_hash: line.receipt?.file.sha256,
    budget: day.budgets.of(line.expense.pool()),
    needs_manager,
    totals: line.totals(needs_manager),
    decision: line.decision.map(made => ShownDecision {
      manager: name_of(db, made.manager_id),
      reason: made.reason,
      at: made.at,
    }),
  }
}

fn ShownRoute.new(db: State, route: Route) -> ShownRoute {
  ShownRoute {
    approver: route.approver_id.map(id => name_of(db, id)),
    standing_in_for: route.standing_in_for_id.map(id => name_of(db, id)),
    skipped: route.skipped.map(skip => ShownSkip {
      name: name_of(db, skip.manager_id),
      obstacle: skip.obstacle,
      is_stand_in: skip.is_stand_in,
    }),
  }
}
