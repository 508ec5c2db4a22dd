import test_tabs { css }
import server/scenarios { kill, start }
import ../share/allowance { march }
import ./company { Company, hire, usual_company }
import ./main { play }
import ./report { day_of, dinner, taxi, trip_on }

with scenarios

test "an expense is added once, even if it's sent again after a restart" {
  play(() => {
    ann = hire("ann")
    id = ann.draft(2, [])
    same_call = ann.client.with_header("idempotency-key", "k1")
    adding = Server.expenses.add(id, Entry { date: march(2), expense: taxi(30) })
    _ = same_call.send(adding)
    kill()
    start([])
    _ = same_call.send(adding)
    expect ann.open(id).summary.totals.claimed == 30
  })
}

test "an expense has to be on the trip, and only a meal is shared, with real colleagues" {
  play(() => {
    Company { ann, bo, .. } = usual_company()
    expect ann.spend(ann.draft(2, []), 3, taxi(30)) fails e
      and e.message == "That day isn't part of this trip."
    expect ann.draft(2, [Expense { ..taxi(30), shared_with: [bo.id] }]) fails e
      and e.message == "Only a meal can be shared."
    for meal in [dinner(30, ["nobody"]), dinner(30, [ann.id]), dinner(30, [bo.id, bo.id])] {
      expect ann.draft(2, [meal]) fails e and e.message.contains("Choose each colleague once")
    }
  })
}

test "a report has at most 500 expenses" {
  var draft = Report { trip: trip_on(1, 1), days: [day_of(List.filled(499, taxi(1)))] }
  line = Line { id: "another", expense: taxi(1) }
  add_line(edit draft, march(1), line)
  expect add_line(edit draft, march(1), line) fails e and e.message.contains("at most 500")
}

test "an employee adds a shared meal, corrects it, and removes it" with test_tabs {
  play(() => {
    ann = usual_company().ann
    tab = ann.client.open_tab("/reports/{ann.draft(2, [taxi(30)])}")
    tab.click("Add an expense on Monday, Mar 2")
    tab.type("Description", "Pizzeria")
    tab.type("Kind", "dinner")
    tab.type("Shared with", "bo")
    tab.click(css("[role=option]", text: "bo"))
    tab.type("Amount", "0")
    tab.click("Save expense")
    expect tab.is_visible("Enter an amount from 0.01 to 1,000,000.")
    tab.type("Amount", "64.10")
    tab.click("Save expense")
    expect tab.texts(css(".lines .detail")) == ["Transport", "Dinner with bo"]
    expect tab.texts(css(".amount")) == ["$30.00", "$64.10"]

    tab.click("Edit Pizzeria")
    tab.type("Kind", "other")
    tab.type("Amount", "46.10")
    tab.click("Save expense")
    expect tab.texts(css(".lines .detail")) == ["Transport", "Other"]
    expect tab.texts(css(".spent strong")) == ["$76.10"]

    tab.click("Remove Pizzeria")
    tab.click("Remove expense")
    expect tab.texts(css(".what strong")) == ["Taxi"]
  })
}

test "an expense can be moved to another day of the trip" with test_tabs {
  play(() => {
    ann = usual_company().ann
    id = ann.draft(2, [taxi(30), dinner(50)])
    ann.change_trip(id, 2, 3)
    tab = ann.client.open_tab("/reports/{id}")
    tab.click("Edit Taxi")
    tab.type("Day", "2026-03-03")
    tab.click("Save expense")
    expect tab.texts(css(".spent strong")) == ["$50.00", "$30.00"]
  })
}
