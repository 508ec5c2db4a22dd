// The scenes about a report's own screen: its days, their lines, and what became of each.
import test_tabs { css }
import server/scenarios { becomes_true }
import ../share/allowance { Rates, usual_rates }
import ./company { Company, hire, usual_company }
import ./main { play }
import ./report { dinner, hotel, taxi }

with scenarios

test "ticking a provided meal lowers the allowance, and can put the day over it" with test_tabs {
  play(() => {
    ann = usual_company().ann
    _ = ann.draft(2, [dinner(140.25), taxi(30)])
    tab = ann.client.open_tab("/")
    tab.click("Trade fair")
    tab.click("Breakfast provided on Monday, Mar 2")
    expect tab.texts(css(".sum span")) == ["Allowance", "$185.00"]
    expect tab.texts(css(".stats dd")) == ["$170.25", "$170.25", "$0.00"]

    tab.click("Lunch provided on Monday, Mar 2")
    expect tab.texts(css(".allowance span"))
      == ["Daily rate", "$200.00", "−$15.00", "−$20.00", "Allowance", "$165.00"]
    expect tab.texts(css(".spent > *")) == ["$5.25 over", "$170.25"]
    expect tab.texts(css(".stats dd")) == ["$170.25", "$0.00", "$170.25"]

    tab.click("Breakfast provided on Monday, Mar 2")
    expect tab.texts(css(".sum span")) == ["Allowance", "$180.00"]
  })
}

test "an employee is told who gets a day, and why anyone nearer is skipped" with test_tabs {
  play(() => {
    Company { ann, bo, cy, fay } = usual_company()
    tab = ann.client.open_tab("/reports/{ann.draft(2, [dinner(220, [bo.id]), taxi(30)])}")
    expect tab.texts(css(".route")) == ["This day will go to cy. bo shared a meal."]
    tab.click("Submit")
    expect tab.texts(css(".route")) == ["Waiting for cy. bo shared a meal."]
    expect tab.texts(css(".stats dd")) == ["$250.00", "$0.00", "$0.00", "$250.00"]
    expect tab.is_visible("With a manager") and not tab.is_visible("Edit Taxi")

    fay.place(cy, limit: 249.99)
    expect becomes_true(15s, () => tab.is_visible("Needs an approver"))
    expect tab.has_text(css(".route"), "bo shared a meal. cy only signs up to $249.99.")

    tab.reload()
    tab.click("Take back to edit")
    expect tab.is_visible("Draft") and tab.is_visible("Edit Taxi")
  })
}

test "each day of a trip has the rates that applied on it" with test_tabs {
  play(() => {
    Company { ann, fay, .. } = usual_company()
    fay.add_rates(3, Rates { ..usual_rates, daily: 230 })
    id = ann.draft(3, [taxi(220)])
    ann.change_trip(id, 2, 3)
    ann.submit(id)
    tab = ann.client.open_tab("/reports/{id}")
    expect tab.texts(css(".sum span")) == ["Allowance", "$200.00", "Allowance", "$230.00"]
    expect tab.texts(css(".stats dd")) == ["$220.00", "$220.00", "$0.00", "$0.00"]
  })
}

test "the employee sees a manager's reason, even if nothing was taken off" with test_tabs {
  play(() => {
    Company { ann, bo, .. } = usual_company()
    id = ann.claim_for(2, [dinner(250)])
    bo.decide(bo.inbox()[0], 250, "Just this once")
    expect ann.client.open_tab("/reports/{id}").texts(css(".decision"))
      == ["bo accepted this on Mar 1, 2027: Just this once"]
  })
}

test "whatever was approved, every screen that has the line gives the reason" with test_tabs {
  play(() => {
    Company { ann, bo, fay, .. } = usual_company()
    address: Text = "/reports/{ann.claim_for(2, [dinner(250)])}"
    bo.decide(bo.inbox()[0], each(0, 0.01, 249.99, 250), "Ask first")
    tabs = [
      ann.client.open_tab(address),
      fay.client.open_tab(address),
      bo.client.open_tab("/approvals?show=decided"),
    ]
    for tab in tabs { expect tab.has_text(css(".decision"), ": Ask first") }
  })
}

test "everyone sees a stay's nights, check-out and cap, and why it needs a manager" with test_tabs {
  play(() => {
    Company { ann, cy, fay, .. } = usual_company()
    id = ann.draft(2, [dinner(40), hotel(450.01, 3)], last: 5)
    cap = "3 nights · Check-out Thursday, Mar 5 · Cap $450.00"
    why = "Needs a manager: it's $0.01 over its cap of $450.00."
    anns = ann.client.open_tab("/reports/{id}")
    expect anns.texts(css(".cap, .why")) == ["Needs no manager.", cap, why]
    anns.click("Submit")

    cys = cy.client.open_tab("/approvals")
    for tab in [anns, fay.client.open_tab("/reports/{id}"), copy cys] {
      expect tab.texts(css(".cap, .why")) == ["Approved at once.", cap, why]
      expect tab.texts(css(".spent > *")) == ["$40.00 counts against the allowance", "$490.01"]
    }

    expect cys.texts(css(".day button")) == ["Accept", "Reduce"]
    cys.click("Reduce Hotel")
    cys.type("Amount to approve", "450")
    cys.type("Reason", "Over the cap")
    cys.click("Save decision")
    tab = ann.client.open_tab("/reports/{id}")
    expect tab.texts(css(".stats dd")) == ["$490.01", "$490.00", "$0.01", "$0.00"]
    expect tab.texts(css(".why, .decision")) == [
      "Approved at once.",
      "Needed a manager: it's $0.01 over its cap of $450.00.",
      "cy refused $0.01 on Mar 1, 2027: Over the cap",
    ]
  })
}

test "a day is only called within its allowance if none of it needs a manager" with test_tabs {
  play(() => {
    Company { ann, cy, .. } = usual_company()
    is_over = each(true, false)
    id = ann.claim_for(2, [dinner(28), hotel(if is_over { 470 } else { 450 }, 3)], last: 5)
    tab = ann.client.open_tab("/reports/{id}")
    if is_over {
      expect tab.texts(css(".stats dd")) == ["$498.00", "$28.00", "$0.00", "$470.00"]
      expect tab.has_text(css(".route"), "Waiting for cy.")
      expect tab.texts(css(".spent .badge")) == []
      cy.accept_rest(cy.inbox()[0])
      tab.reload()
      expect tab.is_visible("Decided") and tab.texts(css(".spent .badge")) == []
    } else {
      expect tab.texts(css(".spent .badge")) == ["Within allowance"]
    }
  })
}

test "a day that nobody can decide marks its report, and doesn't hold up the others"
    with test_tabs {
  play(() => {
    Company { ann, bo, cy, fay } = usual_company()
    id = ann.claim_for(2, [taxi(250)], later: [(3, taxi(1_000.01)), (4, taxi(20))], last: 4)
    tab = ann.client.open_tab("/reports/{id}")
    expect tab.is_visible("Needs an approver")
    expect tab.texts(css(".stats dd")) == ["$1,270.01", "$20.00", "$0.00", "$1,250.01"]

    expect bo.inbox().map(it => it.day.date.day) == [2] and cy.inbox().is_empty()
    bo.accept_rest(bo.inbox()[0])
    tab.reload()
    expect tab.is_visible("Needs an approver")
    expect tab.texts(css(".stats dd")) == ["$1,270.01", "$270.00", "$0.00", "$1,000.01"]

    fay.place(cy, limit: 1_000.01)
    tab.reload()
    expect tab.is_visible("With a manager") and cy.inbox().map(it => it.day.date.day) == [3]
  })
}

test "a day gives each skipped boss's own reason, with the nearest first" with test_tabs {
  play(() => {
    (Company { ann, bo, cy, fay }, di) = (usual_company(), hire("di"))
    fay.place(di, boss_id: bo.id)
    fay.place(ann, boss_id: di.id)
    id = ann.claim_for(2, [taxi(250)])
    fay.disable(bo.id)
    expect ann.client.open_tab("/reports/{id}").texts(css(".route"))
      == ["Waiting for cy. di has no signing limit. bo has left."]
    expect cy.client.open_tab("/approvals").texts(css(".route"))
      == ["Skipped: di has no signing limit. bo has left."]
  })
}
