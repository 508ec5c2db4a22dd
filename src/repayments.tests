import tasks
import test_tabs { css }
import server/scenarios { anonymous, becomes_true, kill, start, wait }
import ../share/allowance { Rates, usual_rates }
import ../share/money { Totals }
import ./company { Company, hire, Person, signed_in_officer, usual_company }
import ./main { play }
import ./report { dinner, taxi }
import ./submitting

with scenarios

test "finance sees what's ready to repay, and marks it as repaid" with test_tabs {
  play(() => {
    Company { ann, bo, cy, fay } = usual_company()
    _ = ann.claim_for(2, [dinner(250)], "Audit")
    bo.decide(bo.inbox()[0], 210.10)
    _ = ann.claim_for(3, [dinner(220), taxi(30)])
    bo.decide(bo.inbox()[0], 220)
    _ = (bo.claim_for(4, [taxi(40)]), cy.claim_for(5, [dinner(500)]), ann.draft(6, [taxi(7)]))

    tab = fay.client.open_tab("/repayments")
    expect tab.texts(css(".stats dd")) == ["$250.10", "2", "$0.00", "$530.00"]
    expect tab.texts(css("tbody .badge"))
      == ["Needs an approver", "Decided", "With a manager", "Decided"]
    expect tab.has_text(css(".alert"), "1 report has a day that no manager can decide.")

    tab.click("Audit")
    tab.click("Start payment")
    tab.click("Mark as repaid")
    expect tab.is_visible("Have you repaid $210.10 to ann?")
    tab.click("Yes, it's repaid")
    expect tab.is_visible("$210.10 was repaid on Mar 1, 2027.")
    tab.visit("/repayments")
    expect tab.count(css("tbody tr")) == 3
    tab.click("Show repaid")
    expect tab.count(css("tbody tr")) == 4
    expect tab.texts(css(".stats dd")) == ["$40.00", "1", "$0.00", "$530.00"]
  })
}

test "only finance repays a report, once, and when nothing in it is pending" {
  play(() => {
    Company { ann, fay, .. } = usual_company()
    (passed, pending) = (ann.claim_for(2, [taxi(40)]), ann.claim_for(3, [dinner(250)]))
    expect fay.start_payment(pending) fails e and e.message.contains("until all of it is decided")
    expect fay.mark_repaid(pending) fails e and e.message.contains("until all of it is decided")

    expect ann.start_payment(passed) fails e and e.kind is :forbidden
    fay.start_payment(passed)
    expect ann.cancel_payment(passed) fails e and e.kind is :forbidden
    repaying = Server.repayments.mark_repaid(Seen.of(fay.open(passed).summary))
    expect ann.client.send(repaying) fails e and e.kind is :forbidden
    fay.client.send(repaying)
    expect fay.client.send(repaying) fails e and e.message.contains("already been repaid")
    expect ann.take_back(passed) fails e and e.message.contains("already been repaid")
  })
}

test "the spreadsheet is only for finance, and has each submitted report's totals" {
  play(() => {
    Company { ann, bo, fay, .. } = usual_company()
    _ = (ann.claim_for(2, [dinner(220), taxi(30)]), ann.draft(3, [taxi(7)]))
    bo.decide(bo.inbox()[0], 150.55)
    expect fay.client.get("/repayments.csv").body.lines()[1..]
      == ["ann,Trade fair,2026-03-02,2026-03-02,250.00,150.55,69.45,30.00,,With a manager"]
    expect bo.client.get("/repayments.csv").status() == 403
    expect anonymous().get("/repayments.csv").status() == 401
  })
}

test "the spreadsheet's last column is the status, in the screen's words" {
  play(() => {
    Company { ann, cy, fay, .. } = usual_company()
    fay.start_payment(ann.claim_for(2, [taxi(150)]))
    _ = (ann.claim_for(3, [taxi(80)]), cy.claim_for(4, [dinner(500)]))
    repaid = ann.claim_for(5, [taxi(7)])
    fay.start_payment(repaid)
    fay.mark_repaid(repaid)
    rows = fay.client.get("/repayments.csv").body
      .lines()
      .map(line => line.split(',').list()[8..].join(","))
    expect rows == [
      "Repaid on (UTC),Status",
      ",Being paid",
      ",Decided",
      ",Needs an approver",
      "2027-03-01,Repaid",
    ]
  })
}

test "a purpose that looks like a formula is one cell of plain text in the spreadsheet" {
  play(() => {
    Company { ann, fay, .. } = usual_company()
    _ = ann.claim_for(2, [taxi(40)], `=1+1, "big"`)
    expect fay.client.get("/repayments.csv").body.lines()[1..] == [
      `"ann","'=1+1, ""big""","2026-03-02","2026-03-02","40.00","40.00","0.00","0.00","","Decided"`,
    ]
  })
}

// Submits $4,800 for a day with lunch provided, under a rate that's there for just that long.
pub fn claim_at_a_raised_rate(officer: Person) -> Text {
  officer.add_rates(3, Rates { ..usual_rates, daily: 5_000 })
  id = officer.draft(3, [taxi(4_800)])
  officer.tick(id, 3, :lunch)
  officer.submit(id)
  officer.remove_rates(3)
  id
}

test "an officer who passed her own claim can't repay it, and can still take it back" {
  play(() => {
    fay = usual_company().fay
    id = claim_at_a_raised_rate(fay)
    expect fay.start_payment(id) fails e and e.kind is :forbidden
    expect fay.mark_repaid(id) fails e and e.kind is :forbidden
    expect fay.open(id).summary.totals.approved == 4_800
    fay.take_back(id)
  })
}

test "an officer can't repay what she claimed from her other account" {
  play(() => {
    var fay = usual_company().fay
    id = fay.second_account(:employee).claim_for(2, [taxi(90)])
    expect fay.start_payment(id) fails e and e.kind is :forbidden
    hire("gil", :finance).start_payment(id)
    expect fay.open(id).offer is :left_to_others
    expect fay.cancel_payment(id) fails e and e.kind is :forbidden
    expect fay.mark_repaid(id) fails e and e.kind is :forbidden
  })
}

test "an admin is told that someone else has to pay their report, and an officer can"
    with test_tabs {
  play(() => {
    (fay, admin) = (usual_company().fay, signed_in_officer("admin"))
    id = admin.claim_for(2, [taxi(60)])
    tab = admin.client.open_tab("/reports/{id}")
    expect tab.texts(css(".alert"))
      == ["This is your own report, so someone else in finance has to pay it."]
    expect tab.texts(css("main button")) == ["Take back to edit"]
    expect admin.start_payment(id) fails e and e.kind is :forbidden
    fay.start_payment(id)
    expect admin.mark_repaid(id) fails e and e.kind is :forbidden
    fay.mark_repaid(id)
  })
}

test "finance isn't asked to record a payment while the report can be taken back" with test_tabs {
  play(() => {
    Company { ann, fay, .. } = usual_company()
    id = ann.claim_for(2, [taxi(150)])
    expect ann.open(id).may_take_back
    expect not fay.client.open_tab("/reports/{id}").is_visible("Mark as repaid")
    expect fay.mark_repaid(id) fails e and e.kind is :invalid
  })
}

test "an officer can't cancel or record her own payment that another has started" with test_tabs {
  play(() => {
    (fay, gil) = (usual_company().fay, hire("gil", :finance))
    id = fay.claim_for(2, [taxi(90)])
    gil.start_payment(id)
    expect gil.open(id).warnings == []
    expect fay.client.open_tab("/reports/{id}").texts(css("main button")) == []
    expect fay.cancel_payment(id) fails e and e.kind is :forbidden
    expect fay.mark_repaid(id) fails e and e.kind is :forbidden
    gil.mark_repaid(id)
    expect fay.open(id).summary.status is :repaid
  })
}

test "a report that's being paid is held through a restart, and its owner is told why"
    with test_tabs {
  play(() => {
    Company { ann, fay, .. } = usual_company()
    id = ann.claim_for(2, [taxi(150)])
    wait(2h)
    fay.start_payment(id)
    wait(1h)
    if each(false, true) {
      kill()
      start([])
    }

    tab = ann.client.open_tab("/reports/{id}")
    expect tab.is_visible("Being paid") and tab.texts(css("main button")) == []
    expect tab.texts(css(".alert"))
      == ["fay started paying this report on Mar 1, 2027, 11:00 AM, so it can't be taken back."]
    expect ann.take_back(id) fails e and e.message.contains("Finance is paying this report")

    fay.mark_repaid(id)
    expect fay.start_payment(id) fails e and e.message.contains("already been repaid")
    expect fay.cancel_payment(id) fails e and e.message.contains("already been repaid")
    expect fay.mark_repaid(id) fails e and e.message.contains("already been repaid")
  })
}

test "a cancelled payment frees the report, and the next is for what it then claims"
    with test_tabs {
  play(() => {
    Company { ann, fay, .. } = usual_company()
    id = ann.claim_for(2, [taxi(150)])
    tab = fay.client.open_tab("/reports/{id}")
    tab.click("Start payment")
    tab.click("Cancel payment")
    tab.click("Keep the payment")
    expect tab.is_visible("Being paid")
    tab.click("Cancel payment")
    expect tab.is_visible("Cancel the payment of $150.00 to ann?")
    tab.click("Yes, no money went out")
    expect tab.is_visible("Decided") and tab.count(css(".alert")) == 0

    stale = Server.repayments.start_payment(Seen.of(fay.open(id).summary))
    ann.take_back(id)
    _ = ann.spend(id, 2, taxi(12))
    ann.submit(id)
    expect fay.client.send(stale) fails e and e.code == "changed_elsewhere"
    expect fay.open(id).summary.totals.approved == 162
    fay.start_payment(id)
  })
}

test "no step of a payment changes a reduced report's amounts" {
  play(() => {
    Company { ann, bo, fay, .. } = usual_company()
    id = ann.claim_for(2, [dinner(250)])
    expect fay.start_payment(id) fails e and e.message.contains("until all of it is decided")
    bo.decide(bo.inbox()[0], 220)
    expect fay.mark_repaid(id) fails e and e.message.contains("hasn't been started")

    reduced = Totals { claimed: 250, approved: 220, refused: 30, pending: 0 }
    expect ann.open(id).summary.totals == reduced
    for is_sent in [false, true] {
      fay.start_payment(id)
      expect ann.open(id).summary.totals == reduced
      if is_sent { fay.mark_repaid(id) } else { fay.cancel_payment(id) }
      expect ann.open(id).summary.totals == reduced
    }
  })
}

test "a second start names who is paying, and another officer finishes once they've left" {
  play(() => {
    Company { ann, fay, .. } = usual_company()
    (gil, id) = (hire("gil", :finance), ann.claim_for(2, [taxi(150)]))
    stale = Server.repayments.start_payment(Seen.of(gil.open(id).summary))
    fay.start_payment(id)
    expect gil.client.send(stale) fails e and e.message == "fay is already paying this report."
    signed_in_officer("admin").disable(fay.id)
    expect gil.open(id).summary.payment?.officer == "fay"
    if each(true, false) { gil.mark_repaid(id) } else { gil.cancel_payment(id) }
    expect gil.open(id).summary.payment is none
  })
}

test "a late step is refused, though the report has come back to the status that was seen" {
  play(() => {
    Company { ann, fay, .. } = usual_company()
    id = ann.claim_for(2, [taxi(150)])
    decided = Seen.of(fay.open(id).summary)
    fay.start_payment(id)
    started = Seen.of(fay.open(id).summary)
    fay.cancel_payment(id)
    expect fay.client.send(Server.repayments.start_payment(decided)) fails e
      and e.code == "changed_elsewhere"

    fay.start_payment(id)
    for late in [
      Server.repayments.cancel_payment(started),
      Server.repayments.mark_repaid(started),
    ] {
      expect fay.client.send(late) fails e and e.code == "changed_elsewhere"
    }
  })
}

test "a question that's been left open doesn't cancel a newer payment" with test_tabs {
  play(() => {
    Company { ann, fay, .. } = usual_company()
    (gil, id) = (hire("gil", :finance), ann.claim_for(2, [taxi(150)]))
    fay.start_payment(id)
    tab = fay.client.open_tab("/reports/{id}")
    tab.click("Cancel payment")
    tab.set_network(:offline)
    gil.cancel_payment(id)
    gil.start_payment(id)
    tab.set_network(:ok)
    wait(1m)
    tab.click("Yes, no money went out")
    expect gil.open(id).summary.payment?.officer == "gil"

    // A page that hears of the cancellation drops the question.
    tab.click("Cancel payment")
    expect tab.is_visible("Yes, no money went out")
    gil.cancel_payment(id)
    expect becomes_true(15s, () => not tab.is_visible("Yes, no money went out"))
  })
}

test "of two starts and a taking back that are sent at once, only one is taken" {
  play(() => {
    Company { ann, fay, .. } = usual_company()
    (gil, id) = (hire("gil", :finance), ann.claim_for(2, [taxi(150)]))
    seen = Seen.of(ann.open(id).summary)
    replies = simulate(only: [], () => {
      tasks.map_index(3, i => match i {
        0 => fay.client.post_call(Server.repayments.start_payment(seen))
        1 => gil.client.post_call(Server.repayments.start_payment(seen))
        else => ann.client.post_call(Server.submitting.take_back(seen))
      })
    })

    Summary { payment, status, .. } = ann.open(id).summary
    expect replies.map(reply => reply.status() == 200)
      == [payment?.officer == "fay", payment?.officer == "gil", status is :draft]
    expect replies.count(reply => reply.status() == if status is :draft { 404 } else { 400 }) == 2
  })
}

test "an officer is shown that their payment has started, whatever the network does"
    with test_tabs {
  play(() => {
    Company { ann, fay, .. } = usual_company()
    tab = fay.client.open_tab("/reports/{ann.claim_for(2, [taxi(150)])}")
    tab.set_network(each(:lost_request(1), :lost_reply(1), :repeat(5s)))
    tab.click("Start payment")
    wait(45s)
    expect tab.is_visible("Being paid") and not tab.screen().contains("already paying")
  })
}

test "a pay run is done from the list, which has a total for what's being paid" with test_tabs {
  play(() => {
    Company { ann, fay, .. } = usual_company()
    (first, second) = (ann.claim_for(2, [taxi(150)]), ann.claim_for(3, [taxi(80)]))
    tab = fay.client.open_tab("/repayments")
    expect tab.has_text(css("hgroup"), "Start a report's payment before you send the money")
    tab.click("Start payment: $150.00 to ann")
    expect tab.texts(css(".stats dt"))
      == ["Ready to repay", "Reports ready", "Being paid", "Still pending"]
    expect tab.texts(css(".stats dd")) == ["$80.00", "1", "$150.00", "$0.00"]
    expect tab.texts(css("tbody .badge")) == ["Decided", "Being paid"]
    expect tab.is_visible("by fay, since Mar 1, 2027, 9:00 AM")

    tab.click("Start payment: $80.00 to ann")
    expect tab.texts(css(".stats dd")) == ["$0.00", "0", "$230.00", "$0.00"]
    tab.click("Mark as repaid: $150.00 to ann")
    tab.click("Yes, it's repaid")
    tab.click("Cancel payment: $80.00 to ann")
    tab.click("Yes, no money went out")
    expect tab.address() == "/repayments"
    expect [first, second].map(id => ann.open(id).summary.status) == [:repaid, :settled]
  })
}

test "a row's buttons have the last column, and cancelling comes second" with test_tabs {
  play(() => {
    Company { ann, fay, .. } = usual_company()
    _ = ann.claim_for(2, [taxi(80)])
    fay.start_payment(ann.claim_for(3, [taxi(150)]))
    fay.add_rates(3, Rates { ..usual_rates, daily: 100 })
    tab = fay.client.open_tab("/repayments")
    expect tab.texts(css("td:last-child button"))
      == ["Mark as repaid", "Cancel payment", "Start payment"]
    expect tab.count(css("tbody button")) == 3 and tab.count(css("td:last-child .badge")) == 0
    expect tab.texts(css("tbody .badge")) == ["Being paid", "Check the rates", "Decided"]
  })
}

test "the list offers no step for an officer's own report, or a pending one" with test_tabs {
  play(() => {
    Company { ann, fay, .. } = usual_company()
    _ = (fay.claim_for(2, [taxi(90)]), ann.claim_for(2, [dinner(250)]))
    tab = fay.client.open_tab("/repayments")
    expect tab.count(css("tbody tr")) == 2 and tab.count(css("tbody button")) == 0
    expect tab.is_visible("Someone else has to pay yours.")
  })
}

test "a row's question stays with its report, though the row above it goes" with test_tabs {
  play(() => {
    Company { ann, fay, .. } = usual_company()
    ids = [4, 3, 2].map(day => ann.claim_for(day, [taxi(if day == 3 { 150 } else { 80 })]))
    for id in ids { fay.start_payment(id) }
    tab = fay.client.open_tab("/repayments")
    tab.click("Mark as repaid: $150.00 to ann")
    fay.mark_repaid(ids[0])
    wait(15s)
    tab.click("Yes, it's repaid")
    expect ids.map(id => ann.open(id).summary.status) == [:repaid, :repaid, :being_paid]
  })
}
