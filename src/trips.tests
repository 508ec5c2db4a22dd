// Trips of several days in March 2026, for the scenes about stays and fares.
import ../share/allowance { march, Period, Rates, usual_rates }
import ../share/trip { Expense, Trip }
import ./company { Company, Person, usual_company }
import ./expenses { Entry }
import ./rates
import ./receipts { bill }
import ./reports

// The usual rates, with a nightly cap of $150 and a fare cap of $500, apply from March 1.
pub fn travelling_company() -> Company {
  company = usual_company()
  set_rates(company.fay, 1, usual_rates)
  company
}

pub fn set_rates(officer: Person, day: Int, amounts: Rates) {
  officer.client.send(Server.rates.add(Period { starts: march(day), rates: amounts }))
}

pub fn march_trip(first: Int, last: Int) -> Trip {
  Trip {
    purpose: "Trade fair",
    destination: "Chicago",
    first_day: march(first),
    last_day: march(last),
  }
}

// Returns the line's id. A stay or a fare gets a receipt.
pub fn spend(who: Person, id: Str, day: Int, expense: Expense, has_receipt: Bool = true) -> Text {
  line_id = who.client.send(Server.expenses.add(id, Entry { date: march(day), expense }))
  if has_receipt and expense.category is :lodging | :fare {
    who.client.send(Server.receipts.attach(id, line_id, bill("%PDF-1.4")))
  }

  line_id
}

// Writes a draft with each expense on its day, and returns its id.
pub fn trip_draft(who: Person, spent: [(Int, Expense)], first: Int = 2, last: Int = 5) -> Text {
  id = who.client.send(Server.reports.start(march_trip(first, last)))
  for (day, expense) in spent { _ = spend(who, id, day, expense) }
  id
}

// Writes a report from March 2 to 5, and submits it.
pub fn trip_claim(who: Person, spent: [(Int, Expense)]) -> Text {
  id = trip_draft(who, spent)
  who.submit(id)
  id
}
