import test_tabs { css }
import server/scenarios { anonymous }
import ../share/allowance { february }
import ./account { signed_in }
import ./approvals { deciding }
import ./company { Company, hire, Person, usual_company }
import ./expenses
import ./main { play }
import ./rates
import ./report { dinner, taxi }

with scenarios

test "finance sees what's ready to repay, and marks it as repaid" with test_tabs {
  play(() => {
    Company { ann, bo, cy, fay } = usual_company()
    _ = ann.claim_for(2, [dinner(250)], "Audit")
    bo.client.send(deciding(bo.inbox()[0], 210.10))
    _ = ann.claim_for(3, [dinner(220), taxi(30)])
    bo.client.send(deciding(bo.inbox()[0], 220))
    _ = (bo.claim_for(4, [taxi(40)]), cy.claim_for(5, [dinner(500)]), ann.draft(6, [taxi(7)]))

    tab = fay.client.open_tab("/repayments")
    expect tab.texts(css(".stats dd")) == ["$250.10", "2", "$530.00"]
    expect tab.texts(css("tbody .badge"))
      == ["Needs an approver", "Decided", "With a manager", "Decided"]
    expect tab.has_text(css(".alert"), "1 report has a day that no manager can decide.")

    tab.click("Audit")
    tab.click("Start payment")
    tab.click("Mark as repaid")
    expect tab.is_visible("Have you repaid $210.10 to ann?")
    tab.click("Yes, it's repaid")
    expect tab.is_visible("$210.10 was repaid on Mar 1, 2027.")
    tab.visit("/repayments")
    expect tab.count(css("tbody tr")) == 3
    tab.click("Show repaid")
    expect tab.count(css("tbody tr")) == 4
    expect tab.texts(css(".stats dd")) == ["$40.00", "1", "$530.00"]
  })
}

test "only finance repays a report, once, and when nothing in it is pending" {
  play(() => {
    Company { ann, fay, .. } = usual_company()
    (passed, pending) = (ann.claim_for(2, [taxi(40)]), ann.claim_for(3, [dinner(250)]))
    expect fay.start_payment(pending) fails e and e.message.contains("until all of it is decided")
    expect fay.mark_repaid(pending) fails e and e.message.contains("until all of it is decided")

    expect ann.start_payment(passed) fails e and e.kind is :forbidden
    fay.start_payment(passed)
    expect ann.cancel_payment(passed) fails e and e.kind is :forbidden
    repaying = Server.repayments.mark_repaid(Seen.of(fay.open(passed).summary))
    expect ann.client.send(repaying) fails e and e.kind is :forbidden
    fay.client.send(repaying)
    expect fay.client.send(repaying) fails e and e.message.contains("already been repaid")
    expect ann.take_back(passed) fails e and e.message.contains("already been repaid")
  })
}

test "the spreadsheet is only for finance, and has each submitted report's totals" {
  play(() => {
    Company { ann, bo, fay, .. } = usual_company()
    _ = (ann.claim_for(2, [dinner(220), taxi(30)]), ann.draft(3, [taxi(7)]))
    bo.client.send(deciding(bo.inbox()[0], 150.55))
    expect fay.client.get("/repayments.csv").body.lines()[1..]
      == ["ann,Trade fair,2027-02-02,2027-02-02,250.00,150.55,69.45,30.00,"]
    expect bo.client.get("/repayments.csv").status() == 403
    expect anonymous().get("/repayments.csv").status() == 401
  })
}

// Submits $4,800 for a day with lunch provided, under a rate that's there for just that long.
fn claim_at_a_raised_rate(officer: Person) -> Text {
  raised = officer.add_rate(3, 5_000)
  id = officer.draft(3, [taxi(4_800)])
  officer.client.send(Server.expenses.set_provided(id, february(3), :lunch, true))
  officer.submit(id)
  officer.client.send(Server.rates.remove(Seen.of(raised)))
  id
}

test "an officer who passed her own claim can't repay it, and can still take it back" {
  play(() => {
    fay = usual_company().fay
    id = claim_at_a_raised_rate(fay)
    expect fay.start_payment(id) fails e and e.kind is :forbidden
    expect fay.mark_repaid(id) fails e and e.kind is :forbidden
    expect fay.open(id).summary.totals.approved == 4_800
    fay.take_back(id)
  })
}

test "an officer can't repay what she claimed from her other account" {
  play(() => {
    var fay = usual_company().fay
    id = fay.second_account(:employee).claim_for(2, [taxi(90)])
    expect fay.start_payment(id) fails e and e.kind is :forbidden
    hire("gil", :finance).start_payment(id)
    expect fay.open(id).offer is :left_to_others
    expect fay.cancel_payment(id) fails e and e.kind is :forbidden
    expect fay.mark_repaid(id) fails e and e.kind is :forbidden
  })
}

test "an admin is told that someone else has to pay their report, and an officer can"
    with test_tabs {
  play(() => {
    (fay, admin) = (usual_company().fay, Person { client: signed_in("admin"), id: "" })
    id = admin.claim_for(2, [taxi(60)])
    tab = admin.client.open_tab("/reports/{id}")
    expect tab.texts(css(".alert"))
      == ["This is your own report, so someone else in finance has to pay it."]
    expect tab.texts(css("main button")) == ["Take back to edit"]
    expect admin.start_payment(id) fails e and e.kind is :forbidden
    fay.start_payment(id)
    expect admin.mark_repaid(id) fails e and e.kind is :forbidden
    fay.mark_repaid(id)
  })
}

test "finance isn't asked to record a payment while the report can be taken back" with test_tabs {
  play(() => {
    Company { ann, fay, .. } = usual_company()
    id = ann.claim_for(2, [taxi(150)])
    expect ann.open(id).may_take_back
    expect not fay.client.open_tab("/reports/{id}").is_visible("Mark as repaid")
    expect fay.mark_repaid(id) fails e and e.kind is :invalid
  })
}
