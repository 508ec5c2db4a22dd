import calls { Edit, Seen }
import test_tabs { css }
import server/scenarios
import ../share/allowance { february, Rates, usual_rates }
import ./company { Company, hire, usual_company }
import ./expenses { Entry }
import ./main { play }
import ./rates
import ./repayments { claim_at_a_raised_rate }
import ./report { taxi, trip_on }
import ./reports

with scenarios

test "a day that passed under a rate that's gone is pointed out until it's repaid" with test_tabs {
  play(() => {
    Company { ann, fay, .. } = usual_company()
    (gil, id) = (hire("gil", :finance), claim_at_a_raised_rate(fay))
    _ = ann.claim_for(2, [taxi(90)], "Audit")
    tab = gil.client.open_tab("/repayments")
    expect tab.texts(css("tbody .badge")) == ["Decided", "Check the allowance", "Decided"]

    tab.visit("/reports/{id}")
    warning = "This day's allowance was $4,980.00, and would now be $180.00."
    expect tab.texts(css(".day .alert")) == [warning]
    expect tab.texts(css(".stats dd")) == ["$4,800.00", "$4,800.00", "$0.00", "$0.00"]
    tab.click("Start payment")
    expect tab.is_visible(warning)
    tab.click("Mark as repaid")
    tab.click("Yes, it's repaid")
    expect not tab.is_visible(warning)
    tab.visit("/repayments")
    tab.click("Show repaid")
    expect tab.texts(css("tbody .badge")) == ["Repaid", "Decided"]
  })
}

test "only finance is warned, only of a lower rate, and it blocks nothing" {
  play(() => {
    Company { ann, fay, .. } = usual_company()
    id = ann.claim_for(10, [taxi(150)])
    seen = Seen.of(fay.open(id).summary)
    _ = fay.add_rate(2, 250)
    expect fay.open(id).warnings == []
    _ = fay.add_rate(5, 120)
    expect fay.open(id).warnings
      == [RateWarning { date: february(10), allowance: 200, allowance_now: 120 }]
    expect ann.open(id).warnings == []

    fay.client.send(Server.repayments.start_payment(seen))
    fay.mark_repaid(id)
    expect ann.open(id).summary.totals.approved == 150
  })
}

test "a warning says if the date now has no rates" with test_tabs {
  play(() => {
    Company { ann, fay, .. } = usual_company()
    id = ann.claim_for(2, [taxi(150)])
    fay.client.send(Server.rates.remove(Seen.of(Period {
      starts: february(1),
      rates: usual_rates,
    })))

    expect fay.client.open_tab("/reports/{id}").texts(css(".day .alert"))
      == ["This day's allowance was $200.00, and its date now has no rates."]
    expect fay.open(fay.draft(2, [taxi(30)])).warnings == []
  })
}

test "a larger deduction counts too, on a day that has both that meal and expenses" with test_tabs {
  play(() => {
    Company { ann, fay, .. } = usual_company()
    id = ann.draft(2, [taxi(30)])
    _ = ann.client.send(Server.reports.change_trip(id, Edit.of(trip_on(2, 2), trip_on(2, 4))))
    _ = ann.client.send(Server.expenses.add(id, Entry { date: february(3), expense: taxi(30) }))
    for day in [3, 4] {
      ann.client.send(Server.expenses.set_provided(id, february(day), :lunch, true))
    }

    ann.submit(id)
    dearer_lunch = Period { starts: february(2), rates: Rates { ..usual_rates, lunch: 20.01 } }
    fay.client.send(Server.rates.add(dearer_lunch))

    tab = fay.client.open_tab("/reports/{id}")
    expect tab.texts(css(".day")).map(day => day.contains("allowance was")) == [false, true, false]
    expect tab.is_visible("This day's allowance was $180.00, and would now be $179.99.")
  })
}
