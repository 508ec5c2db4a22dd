import calls { Edit, Seen }
import time { Date }
import server/access_test { Customer }
import server/scenarios { anonymous }
import server/two_worlds
import ../share/allowance { march, Period, usual_rates }
import ../share/trip { Category, Expense, Nights }
import ./account { signed_in }
import ./approvals { SeenDay }
import ./company { Company, hire, Person, usual_company }
import ./expenses { Entry }
import ./main { play }
import ./people { invited }
import ./rates
import ./receipts { attaching, bill }
import ./report { dinner, hotel, taxi }

// This fails if a user can see or change what's another's, or use what's only for staff. It finds
// each export by itself. What's meant for everyone is listed here. It knows a leak by a name, so it
// can't judge `waiting_count`, which is only a number. sequences.tests checks that for everyone.
test "each route keeps users apart" with scenarios {
  set_time_limit(5m)
  access_test.run(play, set_up_users, [
    :shared("/_calls/account/join"),
    :shared("/_calls/reset/*"),
    :shared("/_calls/rates/list"),
    :shared("/_calls/expenses/colleagues"),

    // Any colleague may be listed at a meal.
    :shared_input("POST /_calls/expenses/add", "shared_with"),
    :shared_input("POST /_calls/expenses/update", "shared_with"),
  ])
}

// The test above lets a `:shared` route send anything. This one plays a scene twice, changing only
// a secret, and fails if any route then sends an outsider something different.
test "only finance can tell what someone's email address is" with scenarios {
  set_time_limit(5m)
  two_worlds.run(play, worlds => {
    (admin, bo) = (signed_in("admin"), hire("bo"))
    _ = worlds.secretly_either(
      owner: admin,
      outsiders: [bo.client, anonymous()],
      () => admin.post_call(Server.people.invite("Ann", "ann@example.com", :employee)),
      () => admin.post_call(Server.people.invite("Ann", "amy@example.com", :employee)),
    )

    // two_worlds can't make up these calls.
    admin.send(Server.rates.add(Period { starts: march(1), rates: usual_rates }))
    id = bo.claim_for(2, [taxi(30)])
    bo.take_back(id)
    bo.client.send(Server.receipts.remove(id, bo.open(id).days[0].lines[0].id, Seen.of(none)))
    bo.client.send(attaching(bo, id, "%PDF-1.4"))
  })
}

test "nobody else can tell what's in a draft" with scenarios {
  set_time_limit(5m)
  two_worlds.run(play, worlds => {
    Company { ann, bo, fay, .. } = usual_company()
    id = ann.draft(2, [])
    _ = worlds.secretly_either(
      owner: ann.client,
      outsiders: [bo.client, fay.client],
      () => ann.client.post_call(Server.expenses.add(id, Entry {
        date: march(2),
        expense: dinner(250),
      })),
      () => ann.client.post_call(Server.expenses.add(id, Entry {
        date: march(2),
        expense: taxi(30),
      })),
    )
    for outsider in [bo, fay] { pry(outsider, ann, id, march(2), guess: dinner(250)) }
  })
}

test "a manager can't tell what's in the days that didn't come to them" with scenarios {
  set_time_limit(5m)
  two_worlds.run(play, worlds => {
    Company { ann, bo, cy, .. } = usual_company()
    id = ann.draft(2, [dinner(250)])
    ann.change_trip(id, 2, 3)
    _ = worlds.secretly_either(
      owner: ann.client,
      outsiders: [bo.client, cy.client],
      () => ann.client.post_call(Server.expenses.add(id, Entry {
        date: march(3),
        expense: dinner(80),
      })),
      () => ann.client.post_call(Server.expenses.add(id, Entry {
        date: march(3),
        expense: taxi(30),
      })),
    )
    ann.submit(id)
    for outsider in [bo, cy] { pry(outsider, ann, id, march(3), guess: dinner(80)) }
  })
}

// Sends the calls whose arguments have to agree, which two_worlds can't make up. The outsider knows
// every id, and their guess at the day's expense is right in one world.
fn pry(outsider: Person, owner: Person, id: Str, date: Date, guess: Expense) {
  opened = owner.open(id)
  line_id = opened.days.first_where(day => day.date == date)?.lines[0].id else panic("no such day")
  day = Seen.of(SeenDay { report_id: id, revision: opened.summary.revision, date })
  (client, entry) = (outsider.client, Entry { date, expense: guess })
  replies = [
    client.post_call(Server.receipts.attach(id, line_id, bill("%PDF-1.4"))),
    client.post_call(Server.receipts.remove(id, line_id, Seen.of(none))),
    client.get("/receipts/{id}/{line_id}"),
    client.post_call(Server.expenses.update(id, line_id, Edit.of(entry, entry))),
    client.post_call(Server.expenses.remove(id, line_id, Seen.of(guess))),
    client.post_call(Server.approvals.decide(day, line_id, guess.amount, "")),
    client.post_call(Server.approvals.accept_rest(day)),
  ]
  expect replies.all(reply => reply.status() == 404)
}

// What finance may use comes after `except`, so that any other route there has to refuse them.
const only_for_admins = """
  /_calls/people/* except /_calls/people/list /_calls/people/invite /_calls/people/withdraw
  /_calls/people/set_disabled
  """

// This is called for each of two users, on one server. It gives each export something to work on.
fn set_up_users(name: Str) -> Customer {
  (user, signed_out, admin) = (hire(name), hire("old-{name}").client, signed_in("admin"))
  expect signed_out.post("/_calls/sign_out", "").status() == 204
  ((clerk, clerk_id), (leaver, leaver_id)) =
    (invited("clerk-{name}", :finance), invited("left-{name}", :finance))
  boss = hire("boss-{name}")
  office = Person { client: admin, id: "" }

  // This changes nothing, so the test can send it again as anyone.
  office.place(Person { client: clerk, id: clerk_id })
  office.place(boss, limit: 300)
  office.place(user, boss_id: boss.id)
  office.add_rates(name.size, usual_rates)
  write_reports(user, name, guests: [clerk_id, leaver_id])
  boss.decide(boss.inbox()[0], 100, "{name} had wine")
  boss.accept_rest(boss.inbox()[0])
  expect boss.client.send(Server.approvals.decided()).size == 2
  Customer {
    people: [user.client, boss.client],
    staff: [copy admin, copy clerk],  // They may see every user's data.
    staff_only: [
      "/_calls/people/*", "/_calls/rates/add", "/_calls/rates/remove", "/_calls/chain/everyone",
      "/_calls/chain/above", "/_calls/chain/set_authority", "/_calls/chain/set_stand_in",
      "/_calls/repayments/*", "/repayments.csv",
    ],
    refused: [(signed_out, "/_calls/account/my_name"), (clerk, only_for_admins)],
    leavers: [(leaver, admin.new_call(Server.people.set_disabled(leaver_id, true)))],
  }
}

fn write_reports(user: Person, name: Str, guests: List<Text>) {
  id = user.draft(20, [taxi(30), taxi(40)], "{name}'s draft")
  user.change_trip(id, 20, 21)
  lines = user.open(id).days[0].lines
  for category in Category.all {
    shared_with = if category.meal is none { [] } else { guests }
    nights: Nights? = if category is :lodging { 1 } else { none }
    user.correct(id, lines[0].id, 20, Expense { ..taxi(30), category, shared_with, nights })
  }

  _ = user.spend(id, 20, dinner(30, guests))
  _ = user.spend(id, 20, hotel(30, 1), has_receipt: false)
  user.client.send(Server.expenses.remove(id, lines[1].id, Seen.of(taxi(40))))
  user.client.send(Server.receipts.remove(id, lines[0].id, Seen.of(none)))
  user.client.send(attaching(user, id, "%PDF-1.4 {name}"))
  _ = user.client.get("/receipts/{id}/{lines[0].id}")
  user.submit(id)
  user.take_back(id)
  for day in 21..=24 { _ = user.claim_for(day, [dinner(250)], "{name}'s trip") }
}
