// A report as the page is sent it. The callers have already asked access.stet for what they pass.
import fields
import time { Date }
import ../share/allowance { Meal, Rates }
import ../share/money { Money, Totals }
import ../share/trip { Expense, Trip }
import ./account { name_of }
import ./report { Day, Line, Report }
import ./state { State }

pub data Summary { key id: Text, revision: Int, employee: Text, trip: Trip, totals: Totals }

pub Summary is fields.Fields

pub data Colleague { key id: Text, name: Text }

pub data ShownLine { key id: Text, expense: Expense, shared_with: List<Colleague>, totals: Totals }

pub data ShownDay {
  key date: Date,
  rates: Rates?,
  provided: List<Meal>,
  allowance: Money,
  is_exception: Bool,
  totals: Totals,
  lines: List<ShownLine>,
}

pub fn Summary.new(db: State, id: Str, owner_id: Str, saved: Report) -> Summary {
  Summary {
    id,
    revision: saved.revision,
    employee: name_of(db, owner_id),
    trip: saved.trip,
    totals: saved.totals(),
  }
}

pub fn ShownDay.new(db: State, day: Day) -> ShownDay {
  is_exception = day.is_exception()
  ShownDay {
    date: day.date,
    rates: day.rates,
    provided: day.provided,
    allowance: day.allowance(),
    is_exception,
    totals: day.totals(),
    lines: day.lines.map(line => ShownLine(db, line, is_exception)),
  }
}

fn ShownLine.new(db: State, line: Line, is_exception: Bool) -> ShownLine {
  ShownLine {
    id: line.id,
    expense: line.expense,
    shared_with: line.expense.shared_with.map(id => Colleague { id, name: name_of(db, id) }),
    totals: line.totals(is_exception),
  }
}
