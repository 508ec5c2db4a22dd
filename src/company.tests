// The people in most scenes, and the steps that they take. Each step is sent as the page would send
// it, and fails if it's refused. A day is a number, which means that day of March 2026.
//
// `Server.FILE.NAME(…)` makes the call that the page would. A client's `send` sends it and
// returns the result, and `post_call` returns the whole reply.
import calls { Edit, Seen }
import server/scenarios { TestClient }
import ../share/allowance { march, Meal, Period, Rates, usual_rates }
import ../share/money { Amount }
import ../share/trip { Expense }
import ./account { signed_in }
import ./approvals { Exception }
import ./chain { Authority, Cover }
import ./expenses { Entry }
import ./people { id_of, invited }
import ./rates
import ./receipts { bill }
import ./repayments
import ./report { trip_on }
import ./reports { ShownReport }
import ./roles { Role }
import ./submitting

pub data Person { client: TestClient, id: Text }

// Ann reports to Bo, who signs for $300. Above him is Cy, with $1,000. Fay works in finance, and
// has set the usual rates from March 1: $200 a day, $150 a night and $500 for fares.
pub data Company { ann: Person, bo: Person, cy: Person, fay: Person }

pub fn hire(name: Str, role: Role = :employee) -> Person {
  (client, id) = invited(name, role)
  Person { client, id }
}

// Signs in someone who works in finance, such as "admin".
pub fn signed_in_officer(name: Str) -> Person {
  client = signed_in(name)
  Person { client, id: id_of(client, name) }
}

pub fn usual_company() -> Company {
  (ann, bo, cy, fay) = (hire("ann"), hire("bo"), hire("cy"), hire("fay", :finance))
  fay.add_rates(1, usual_rates)
  fay.place(ann, boss_id: bo.id)
  fay.place(bo, boss_id: cy.id, limit: 300)
  fay.place(cy, limit: 1_000)
  Company { ann, bo, cy, fay }
}

// ## People, the chain and the rates

// Sends an invitation that nobody accepts, and returns the account's id. `mailbox` is the part of
// the address before the @.
pub fn Person.invite(self, name: Str, mailbox: Str, role: Role = :employee) -> Text {
  @client.send(Server.people.invite(name, "{mailbox}@example.com", role))
  id_of(@client, mailbox)
}

pub fn Person.disable(self, id: Str) { @client.send(Server.people.set_disabled(id, true)) }

pub fn Person.enable(self, id: Str) { @client.send(Server.people.set_disabled(id, false)) }

// Invites them again under the same name. Both accounts can then sign in.
pub fn Person.second_account(edit self, role: Role) -> Person {
  (admin, name) = (signed_in_officer("admin"), @client.send(Server.account.my_name()))
  admin.disable(@id)
  (client, id) = invited("{name}2", role, known_as: " {name.upper_ascii()}")
  admin.enable(@id)
  @client = signed_in(name)
  Person { client, id }
}

pub fn Person.place(self, other: Person, boss_id: Text? = none, limit: Amount? = none) {
  saved = @client.send(Server.chain.everyone()).first_where(it => it.id == other.id)?.authority
  change = Edit.of(saved else panic("they aren't listed"), Authority { boss_id, limit })
  _ = @client.send(Server.chain.set_authority(other.id, change))
}

pub fn Person.set_stand_in(self, manager: Person, stand_in_id: Text?) {
  saved = @client.send(Server.chain.everyone()).first_where(it => it.id == manager.id)?.cover
  change = Edit.of(saved else panic("they aren't listed"), Cover { stand_in_id })
  _ = @client.send(Server.chain.set_stand_in(manager.id, change))
}

// These apply from that day on.
pub fn Person.add_rates(self, day: Int, amounts: Rates) {
  @client.send(Server.rates.add(Period { starts: march(day), rates: amounts }))
}

// Removes the rates that start on that day.
pub fn Person.remove_rates(self, day: Int) {
  saved = @client.send(Server.rates.list()).first_where(it => it.starts == march(day))
  @client.send(Server.rates.remove(Seen.of(saved else panic("none start then"))))
}

// ## Reports

// Writes a report for a trip that begins on `day`, and returns its id. `spent` is for that day, and
// `later` has a day for each expense. Without `last`, the trip ends on the same day.
pub fn Person.draft(
  self,
  day: Int,
  spent: [Expense],
  purpose: Str = "Trade fair",
  later: [(Int, Expense)] = [],
  last: Int? = none,
) -> Text {
  id = @client.send(Server.reports.start(trip_on(day, last else day, purpose)))
  for expense in spent { _ = @spend(id, day, expense) }
  for (later_day, expense) in later { _ = @spend(id, later_day, expense) }
  id
}

// Adds a line to a draft, and returns its id. A stay or a fare gets a receipt.
pub fn Person.spend(self, id: Str, day: Int, expense: Expense, has_receipt: Bool = true) -> Text {
  line_id = @client.send(Server.expenses.add(id, Entry { date: march(day), expense }))
  if has_receipt and expense.category is :lodging | :fare {
    @client.send(Server.receipts.attach(id, line_id, bill("%PDF-1.4")))
  }

  line_id
}

// Replaces a line's expense, and puts it on this day.
pub fn Person.correct(self, id: Str, line_id: Str, day: Int, expense: Expense) {
  [was] = @open(id).days.filter_map(shown => {
    line = try shown.lines.first_where(it => it.id == line_id)
    Entry { date: shown.date, expense: line.expense }
  }) else panic("there's no such line")

  change = Edit.of(was, Entry { date: march(day), expense })
  _ = @client.send(Server.expenses.update(id, line_id, change))
}

pub fn Person.tick(self, id: Str, day: Int, meal: Meal, is_provided: Bool = true) {
  @client.send(Server.expenses.set_provided(id, march(day), meal, is_provided))
}

pub fn Person.change_trip(self, id: Str, first: Int, last: Int) {
  was = @open(id).summary.trip
  change = Edit.of(was, trip_on(first, last, was.purpose))
  _ = @client.send(Server.reports.change_trip(id, change))
}

pub fn Person.open(self, id: Str) -> ShownReport { @client.send(Server.reports.one(id)) }

pub fn Person.submit(self, id: Str) {
  @client.send(Server.submitting.submit(Seen.of(@open(id).summary)))
}

// Writes a report as `draft` does, and submits it.
pub fn Person.claim_for(
  self,
  day: Int,
  spent: [Expense],
  purpose: Str = "Trade fair",
  later: [(Int, Expense)] = [],
  last: Int? = none,
) -> Text {
  id = @draft(day, spent, purpose, later, last)
  @submit(id)
  id
}

pub fn Person.take_back(self, id: Str) {
  @client.send(Server.submitting.take_back(Seen.of(@open(id).summary)))
}

// ## Decisions

pub fn Person.inbox(self) -> List<Exception> { @client.send(Server.approvals.waiting()) }

// Decides one of this day's lines, which is the first unless `line_at` says otherwise.
pub fn Person.decide(
  self,
  shown: Exception,
  approved: Amount,
  reason: Str = "No wine",
  line_at: Size = 0,
) {
  @client.send(deciding(shown, approved, reason, line_at))
}

// Makes that call, for a scene that sends it in some other way.
pub fn deciding(
  shown: Exception,
  approved: Amount,
  reason: Str = "No wine",
  line_at: Size = 0,
) -> calls.ExportCall<()> {
  Server.approvals.decide(Seen.of(shown.which), shown.day.lines[line_at].id, approved, reason)
}

pub fn Person.accept_rest(self, shown: Exception) {
  @client.send(Server.approvals.accept_rest(Seen.of(shown.which)))
}

// ## Payments

pub fn Person.start_payment(self, id: Str) {
  @client.send(Server.repayments.start_payment(Seen.of(@open(id).summary)))
}

pub fn Person.cancel_payment(self, id: Str) {
  @client.send(Server.repayments.cancel_payment(Seen.of(@open(id).summary)))
}

pub fn Person.mark_repaid(self, id: Str) {
  @client.send(Server.repayments.mark_repaid(Seen.of(@open(id).summary)))
}
