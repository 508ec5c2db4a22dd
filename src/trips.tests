// Trips of several days in March 2026, for the scenes about stays and fares.
import ../share/allowance { march, Period, Rates }
import ../share/trip { Expense }
import ./company { Person }
import ./expenses { Entry }
import ./rates
import ./receipts { bill }
import ./report { trip_on }
import ./reports

pub fn set_rates(officer: Person, day: Int, amounts: Rates) {
  officer.client.send(Server.rates.add(Period { starts: march(day), rates: amounts }))
}

// Returns the line's id. A stay or a fare gets a receipt.
pub fn spend(who: Person, id: Str, day: Int, expense: Expense, has_receipt: Bool = true) -> Text {
  line_id = who.client.send(Server.expenses.add(id, Entry { date: march(day), expense }))
  if has_receipt and expense.category is :lodging | :fare {
    who.client.send(Server.receipts.attach(id, line_id, bill("%PDF-1.4")))
  }

  line_id
}

// Writes a draft with each expense on its day, and returns its id.
pub fn trip_draft(who: Person, spent: [(Int, Expense)], first: Int = 2, last: Int = 5) -> Text {
  id = who.client.send(Server.reports.start(trip_on(first, last)))
  for (day, expense) in spent { _ = spend(who, id, day, expense) }
  id
}

// Writes a report from March 2 to 5, and submits it.
pub fn trip_claim(who: Person, spent: [(Int, Expense)]) -> Text {
  id = trip_draft(who, spent)
  who.submit(id)
  id
}
