import ../share/allowance { march, usual_rates }
import ../share/trip { Cost, Nights }

pub fn trip_on(first: Int, last: Int, purpose: Str = "Trade fair") -> Trip {
  Trip { purpose, destination: "Chicago", first_day: march(first), last_day: march(last) }
}

pub fn dinner(amount: Cost, shared_with: List<Text> = []) -> Expense {
  Expense { category: :dinner, description: "Steakhouse", amount, shared_with }
}

pub fn taxi(amount: Cost) -> Expense {
  Expense { category: :transport, description: "Taxi", amount }
}

pub fn hotel(amount: Cost, nights: Nights?) -> Expense {
  Expense { category: :lodging, description: "Hotel", amount, nights }
}

pub fn ticket(amount: Cost) -> Expense {
  Expense { category: :fare, description: "Flight", amount }
}

// Its allowance is $200.
pub fn day_of(expenses: [Expense]) -> Day {
  lines = List.filled_by(expenses.size, i => Line { id: "{i}", expense: expenses[i] })
  Day { date: march(1), rates: usual_rates, lines }
}

// Budgets a day in a report that has no other.
pub fn on_its_own(day: Day) -> BudgetedDay {
  Report { trip: trip_on(1, 1), days: [day] }.budgeted(day)
}

fn totals_of(day: Day) -> Totals { on_its_own(day).totals() }

pub fn decision_of(manager_id: Str, approved: Amount) -> Decision {
  Decision { manager_id, approved, reason: "No wine", at: Moment.epoch() }
}

test "a day passes at exactly its allowance, and one more cent holds all of it back" {
  expect totals_of(day_of([])) == Totals { claimed: 0 }
  expect totals_of(day_of([dinner(150), taxi(50)])) == Totals { claimed: 200, approved: 200 }
  expect totals_of(day_of([dinner(150), taxi(50.01)]))
    == Totals { claimed: 200.01, pending: 200.01 }
}

test "a provided meal can make a day an exception" {
  day = Day { ..day_of([taxi(190)]), provided: [:breakfast] }
  expect on_its_own(day).is_pending()
}

test "a report adds up its days, and a cheap day doesn't pay for a dear one" {
  var dear = day_of([dinner(180.10), taxi(30.05)])
  dear.lines[0].decision = decision_of("bo", 120.03)
  report = Report {
    trip: trip_on(1, 2),
    days: [day_of([taxi(10.50)]), dear],
    submitted_at: Moment.epoch(),
  }

  expect report.totals()
    == Totals { claimed: 220.65, approved: 130.53, refused: 60.07, pending: 30.05 }
}
