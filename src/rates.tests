import test_tabs { css }
import server/scenarios { anonymous }
import ../share/allowance { march, usual_rates }
import ./account { signed_in }
import ./company { hire }
import ./main { play }

with scenarios

test "finance sets rates, and an employee sees today's" with test_tabs {
  play(() => {
    (office, ann) = (signed_in("admin").open_tab("/allowance"), hire("ann").client)
    expect office.is_visible("Finance hasn't set an allowance for today.")
    for (starts, daily) in [("2027-06-01", "230"), ("2027-01-01", "200.50")] {
      office.click("Set new rates")
      office.type("For travel from", starts)
      office.type("Daily allowance", daily)
      office.type("For breakfast", "15")
      office.type("For lunch", "20")
      office.type("For dinner", "40")
      office.type("Nightly cap", "1000000.01")
      office.type("Fare cap per trip", "0")
      office.click("Save rates")
      expect office.is_visible("Enter an amount from 0 to 1,000,000.")
      office.type("Nightly cap", "1000000")
      office.click("Save rates")
    }

    tab = ann.open_tab("/allowance")
    expect tab.texts(css(".stats dd"))
      == ["$200.50", "−$15.00", "−$20.00", "−$40.00", "$1,000,000.00", "$0.00"]
    expect tab.texts(css("tbody td")) == [
      "Jun 1, 2027", "$230.00", "−$15.00", "−$20.00", "−$40.00", "$1,000,000.00", "$0.00",
      "Jan 1, 2027 Current", "$200.50", "−$15.00", "−$20.00", "−$40.00", "$1,000,000.00", "$0.00",
    ]
    expect not tab.is_visible("Set new rates")

    office.click("Remove the rates from Jun 1, 2027")
    office.click("Remove")
    expect ann.send(Server.rates.list()).map(period => period.starts.month) == [1]
  })
}

test "only finance changes the rates, and new ones never overwrite a colleague's" {
  play(() => {
    (admin, ann) = (signed_in("admin"), hire("ann").client)
    period = Period { starts: march(1), rates: usual_rates }
    expect ann.send(Server.rates.add(period)) fails e and e.kind is :forbidden
    admin.send(Server.rates.add(period))
    expect admin.send(Server.rates.add(period)) fails e and e.message.contains("already start")
    expect ann.send(Server.rates.remove(Seen.of(period))) fails e and e.kind is :forbidden
    expect anonymous().send(Server.rates.list()) fails e and e.kind is :signed_out
  })
}

test "new rates start from the latest caps" with test_tabs {
  play(() => {
    admin = signed_in("admin")
    admin.send(Server.rates.add(Period { starts: march(1), rates: usual_rates }))
    tab = admin.open_tab("/allowance")
    tab.click("Set new rates")
    tab.click("Save rates")
    expect admin.send(Server.rates.list()).map(period => period.rates) == [usual_rates, usual_rates]
  })
}
