import calls { Seen }
import test_tabs { css }
import server/scenarios
import ../share/allowance { march, Rates, usual_rates }
import ./company { Company, hire, usual_company }
import ./main { play }
import ./repayments { claim_at_a_raised_rate }
import ./report { dinner, hotel, taxi, ticket }

with scenarios

test "a day that passed under a rate that's gone is pointed out until it's repaid" with test_tabs {
  play(() => {
    Company { ann, fay, .. } = usual_company()
    (gil, id) = (hire("gil", :finance), claim_at_a_raised_rate(fay))
    _ = ann.claim_for(2, [taxi(90)], "Audit")
    tab = gil.client.open_tab("/repayments")
    expect tab.texts(css("tbody .badge")) == ["Decided", "Check the rates", "Decided"]

    tab.visit("/reports/{id}")
    warning = "This day's allowance was $4,980.00, and would now be $180.00."
    expect tab.texts(css(".day .alert")) == [warning]
    expect tab.texts(css(".stats dd")) == ["$4,800.00", "$4,800.00", "$0.00", "$0.00"]
    tab.click("Start payment")
    expect tab.is_visible(warning)
    tab.click("Mark as repaid")
    tab.click("Yes, it's repaid")
    expect not tab.is_visible(warning)
    tab.visit("/repayments")
    tab.click("Show repaid")
    expect tab.texts(css("tbody .badge")) == ["Repaid", "Decided"]
  })
}

test "only finance is warned, only of a lower rate, and it blocks nothing" {
  play(() => {
    Company { ann, fay, .. } = usual_company()
    id = ann.claim_for(10, [taxi(150)])
    seen = Seen.of(fay.open(id).summary)
    fay.add_rates(2, Rates { ..usual_rates, daily: 250 })
    expect fay.open(id).warnings == []
    fay.add_rates(5, Rates { ..usual_rates, daily: 120 })
    expect fay.open(id).warnings
      == [RateWarning { date: march(10), pool: :allowance, was: 200, now: 120 }]
    expect ann.open(id).warnings == []

    fay.client.send(Server.repayments.start_payment(seen))
    fay.mark_repaid(id)
    expect ann.open(id).summary.totals.approved == 150
  })
}

test "a warning says if the date now has no rates" with test_tabs {
  play(() => {
    Company { ann, fay, .. } = usual_company()
    id = ann.claim_for(2, [taxi(150)])
    fay.remove_rates(1)

    expect fay.client.open_tab("/reports/{id}").texts(css(".day .alert"))
      == ["This day's allowance was $200.00, and its date now has no rates."]
    expect fay.open(fay.draft(2, [taxi(30)])).warnings == []
  })
}

test "a larger deduction counts too, on a day that has both that meal and expenses" with test_tabs {
  play(() => {
    Company { ann, fay, .. } = usual_company()
    id = ann.draft(2, [taxi(30)])
    ann.change_trip(id, 2, 4)
    _ = ann.spend(id, 3, taxi(30))
    for day in [3, 4] { ann.tick(id, day, :lunch) }

    ann.submit(id)
    fay.add_rates(2, Rates { ..usual_rates, lunch: 20.01 })

    tab = fay.client.open_tab("/reports/{id}")
    expect tab.texts(css(".day")).map(day => day.contains("allowance was")) == [false, true, false]
    expect tab.is_visible("This day's allowance was $180.00, and would now be $179.99.")
  })
}

test "a stay keeps its cap when a night's is lowered, and finance is warned" with test_tabs {
  play(() => {
    Company { ann, cy, fay, .. } = usual_company()
    id = ann.claim_for(2, [hotel(447, 3)], last: 5)
    fay.add_rates(4, Rates { ..usual_rates, nightly_cap: 100 })
    expect ann.open(id).summary.totals.approved == 447 and ann.open(id).warnings == []
    tab = fay.client.open_tab("/repayments")
    expect tab.texts(css("tbody .badge")) == ["Decided", "Check the rates"]
    tab.click("Trade fair")
    expect tab.texts(css(".day .alert"))
      == ["This stay's cap was $450.00, and would now be $400.00."]

    ann.take_back(id)
    ann.submit(id)
    expect cy.inbox().map(it => it.day.totals.pending) == [447]
    expect fay.open(id).warnings == []
  })
}

test "fares are warned of once, by the cap on the date of the earliest" with test_tabs {
  play(() => {
    Company { ann, fay, .. } = usual_company()
    id = ann.claim_for(2, [], later: [(3, ticket(280)), (5, ticket(220))], last: 5)
    fay.add_rates(4, Rates { ..usual_rates, fare_cap: 100 })
    fay.add_rates(2, Rates { ..usual_rates, fare_cap: 500.01 })
    expect fay.open(id).warnings == []

    fay.add_rates(3, Rates { ..usual_rates, fare_cap: 499.99 })
    expect fay.client.open_tab("/reports/{id}").texts(css(".day .alert"))
      == ["This report's fare cap was $500.00, and would now be $499.99."]
    fay.start_payment(id)
    fay.mark_repaid(id)
    expect fay.open(id).warnings == []
  })
}

test "a stay is warned of by the sum of its nights, and one that has no rates counts as $0" {
  play(() => {
    Company { ann, fay, .. } = usual_company()
    id = ann.claim_for(2, [hotel(447, 3), ticket(412)], last: 5)
    fay.add_rates(3, Rates { ..usual_rates, nightly_cap: 100 })
    fay.add_rates(4, Rates { ..usual_rates, nightly_cap: 200 })
    expect fay.open(id).warnings == []

    fay.remove_rates(1)
    expect fay.open(id).warnings == [
      RateWarning { date: march(2), pool: :stay, was: 450, now: 300 },
      RateWarning { date: march(2), pool: :fares, was: 500, now: 0 },
    ]
  })
}

test "a day with only a stay or a fare gets no warning about its allowance" with test_tabs {
  play(() => {
    Company { ann, fay, .. } = usual_company()
    id = ann.draft(2, [each(hotel(140, 1), ticket(140))], last: 3)
    has_dinner = each(false, true)
    if has_dinner { _ = ann.spend(id, 2, dinner(40)) }
    ann.submit(id)
    fay.add_rates(2, Rates { ..usual_rates, daily: 100 })

    tab = fay.client.open_tab("/repayments")
    marks = tab.texts(css("tbody .badge"))
    tab.click("Trade fair")
    warnings = tab.texts(css(".day .alert"))
    if has_dinner {
      expect marks == ["Decided", "Check the rates"]
      expect warnings == ["This day's allowance was $200.00, and would now be $100.00."]
    } else {
      expect marks == ["Decided"] and warnings == []
    }
  })
}
