// The people in most scenes.
import calls { Edit, Seen }
import server/scenarios { TestClient }
import ../share/allowance { march, Period, Rates, usual_rates }
import ../share/money { Amount }
import ../share/trip { Expense }
import ./account { signed_in }
import ./approvals { Exception }
import ./chain { Authority, Cover }
import ./expenses { Entry }
import ./people { invited }
import ./rates
import ./repayments
import ./report { trip_on }
import ./reports { ShownReport }
import ./roles { Role }
import ./submitting

pub data Person { client: TestClient, id: Text }

// Ann reports to Bo, who signs for $300. Above him is Cy, with $1,000. Fay works in finance, and
// has set the usual rates from March 1: $200 a day, $150 a night and $500 for fares.
pub data Company { ann: Person, bo: Person, cy: Person, fay: Person }

pub fn hire(name: Str, role: Role = :employee) -> Person {
  (client, id) = invited(name, role)
  Person { client, id }
}

// Invites them again under the same name. Both accounts can then sign in.
pub fn Person.second_account(edit self, role: Role) -> Person {
  (admin, name) = (signed_in("admin"), @client.send(Server.account.my_name()))
  admin.send(Server.people.set_disabled(@id, true))
  (client, id) = invited("{name}2", role, known_as: " {name.upper_ascii()}")
  admin.send(Server.people.set_disabled(@id, false))
  @client = signed_in(name)
  Person { client, id }
}

pub fn usual_company() -> Company {
  (ann, bo, cy, fay) = (hire("ann"), hire("bo"), hire("cy"), hire("fay", :finance))
  fay.client.send(Server.rates.add(Period { starts: march(1), rates: usual_rates }))
  fay.place(ann, boss_id: bo.id)
  fay.place(bo, boss_id: cy.id, limit: 300)
  fay.place(cy, limit: 1_000)
  Company { ann, bo, cy, fay }
}

pub fn Person.place(self, other: Person, boss_id: Text? = none, limit: Amount? = none) {
  saved = @client.send(Server.chain.everyone()).first_where(it => it.id == other.id)?.authority
  change = Edit.of(saved else panic("they aren't listed"), Authority { boss_id, limit })
  _ = @client.send(Server.chain.set_authority(other.id, change))
}

pub fn Person.set_stand_in(self, manager: Person, stand_in_id: Text?) {
  saved = @client.send(Server.chain.everyone()).first_where(it => it.id == manager.id)?.cover
  change = Edit.of(saved else panic("they aren't listed"), Cover { stand_in_id })
  _ = @client.send(Server.chain.set_stand_in(manager.id, change))
}

// Adds a daily rate from that day of March, with the usual deductions.
pub fn Person.add_rate(self, day: Int, daily: Amount) -> Period {
  period = Period { starts: march(day), rates: Rates { ..usual_rates, daily } }
  @client.send(Server.rates.add(period))
  period
}

// Writes a report for one day of March, and returns its id.
pub fn Person.draft(self, day: Int, spent: [Expense], purpose: Str = "Trade fair") -> Text {
  id = @client.send(Server.reports.start(trip_on(day, day, purpose)))
  for expense in spent {
    _ = @client.send(Server.expenses.add(id, Entry { date: march(day), expense }))
  }

  id
}

pub fn Person.open(self, id: Str) -> ShownReport { @client.send(Server.reports.one(id)) }

pub fn Person.submit(self, id: Str) {
  @client.send(Server.submitting.submit(Seen.of(@open(id).summary)))
}

// Writes a report and submits it.
pub fn Person.claim_for(self, day: Int, spent: [Expense], purpose: Str = "Trade fair") -> Text {
  id = @draft(day, spent, purpose)
  @submit(id)
  id
}

pub fn Person.take_back(self, id: Str) {
  @client.send(Server.submitting.take_back(Seen.of(@open(id).summary)))
}

pub fn Person.start_payment(self, id: Str) {
  @client.send(Server.repayments.start_payment(Seen.of(@open(id).summary)))
}

pub fn Person.cancel_payment(self, id: Str) {
  @client.send(Server.repayments.cancel_payment(Seen.of(@open(id).summary)))
}

pub fn Person.mark_repaid(self, id: Str) {
  @client.send(Server.repayments.mark_repaid(Seen.of(@open(id).summary)))
}

pub fn Person.inbox(self) -> List<Exception> { @client.send(Server.approvals.waiting()) }
