// The scenes about "My reports": the list, and starting a report from it.
import test_tabs { css }
import server/scenarios
import ../share/allowance { Rates, usual_rates }
import ./company { Company, usual_company }
import ./main { play }
import ./report { taxi }

with scenarios

test "an employee starts a report, changes its trip, and deletes it" with test_tabs {
  play(() => {
    tab = usual_company().ann.client.open_tab("/")
    expect tab.texts(css(".signers strong")) == ["bo", "cy"]
    tab.click("New report")
    tab.type("Purpose", "Audit")
    tab.type("Destination", "Denver")
    tab.type("First day", "2026-02-28")
    tab.type("Last day", "2026-02-27")
    tab.click("Start report")
    expect tab.is_visible("A trip can't end before it begins.")
    tab.type("Last day", "2026-02-28")
    tab.click("Start report")
    expect tab.is_visible("Finance hasn't set an allowance for this day.")

    tab.click("Edit trip")
    tab.type("Last day", "2026-03-01")
    tab.click("Save")
    expect tab.texts(css(".day h3")) == ["Saturday, Feb 28", "Sunday, Mar 1"]

    tab.click("Delete")
    tab.click("Delete report")
    expect tab.address() == "/" and tab.has_text(css("main"), "Back from a trip?")
  })
}

test "the list has each of the employee's own reports, with the latest trip first" with test_tabs {
  play(() => {
    Company { ann, bo, .. } = usual_company()
    _ = (ann.claim_for(4, [taxi(200)]), ann.draft(9, [taxi(12)]), ann.claim_for(2, [taxi(200.01)]))
    _ = bo.claim_for(3, [taxi(5)])
    tab = ann.client.open_tab("/")
    expect tab.texts(css("tbody td")).chunks(7).map(row => row[1..].join(" | ")) == [
      "Mar 9, 2026 | Draft | $12.00 | – | – | –",
      "Mar 4, 2026 | Decided | $200.00 | $200.00 | – | –",
      "Mar 2, 2026 | With a manager | $200.01 | – | – | $200.01",
    ]
  })
}

test "an officer's own list has none of what Repayments adds to the same row" with test_tabs {
  play(() => {
    fay = usual_company().fay
    _ = fay.claim_for(2, [taxi(90)])
    fay.add_rates(2, Rates { ..usual_rates, daily: 100 })

    tab = fay.client.open_tab("/")
    expect tab.texts(css("thead th"))
      == ["Trip", "Dates", "Status", "Claimed", "Approved", "Refused", "Pending"]
    expect tab.texts(css("tbody td"))[1..]
      == ["Mar 2, 2026", "Decided", "$90.00", "$90.00", "–", "–"]
    expect not tab.is_visible("Search") and tab.count(css("tbody button")) == 0

    tab.visit("/repayments")
    expect tab.texts(css("thead th")) == [
      "Trip", "Employee", "Dates", "Status", "Claimed", "Approved", "Refused", "Pending", "Payment",
    ]
    expect tab.texts(css("tbody .badge")) == ["Decided", "Check the rates"]
    expect tab.texts(css("tbody td:last-child")) == ["Someone else has to pay yours."]
    expect tab.is_visible("Search") and tab.count(css("tbody button")) == 0
  })
}
