// These read back what the screens say about a report.
import test_tabs { css }
import server/scenarios
import ./company { usual_company }
import ./main { play }
import ./report { dinner, taxi }

with scenarios

test "an employee starts a report, changes its trip, and deletes it" with test_tabs {
  play(() => {
    tab = usual_company().ann.client.open_tab("/")
    expect tab.texts(css(".signers strong")) == ["bo", "cy"]
    tab.click("New report")
    tab.type("Purpose", "Audit")
    tab.type("Destination", "Denver")
    tab.type("First day", "2027-01-31")
    tab.type("Last day", "2027-01-30")
    tab.click("Start report")
    expect tab.is_visible("A trip can't end before it begins.")
    tab.type("Last day", "2027-01-31")
    tab.click("Start report")
    expect tab.is_visible("Finance hasn't set an allowance for this day.")

    tab.click("Edit trip")
    tab.type("Last day", "2027-02-01")
    tab.click("Save")
    expect tab.texts(css(".day h3")) == ["Sunday, Jan 31", "Monday, Feb 1"]

    tab.click("Delete")
    tab.click("Delete report")
    expect tab.address() == "/" and tab.has_text(css("main"), "Back from a trip?")
  })
}

test "ticking a provided meal lowers the allowance, and can put the day over it" with test_tabs {
  play(() => {
    ann = usual_company().ann
    _ = ann.draft(2, [dinner(140.25), taxi(30)])
    tab = ann.client.open_tab("/")
    tab.click("Trade fair")
    tab.click("Breakfast provided on Tuesday, Feb 2")
    expect tab.texts(css(".sum span")) == ["Allowance", "$185.00"]
    expect tab.texts(css(".stats dd")) == ["$170.25", "$170.25", "$0.00"]

    tab.click("Lunch provided on Tuesday, Feb 2")
    expect tab.texts(css(".allowance span"))
      == ["Daily rate", "$200.00", "−$15.00", "−$20.00", "Allowance", "$165.00"]
    expect tab.texts(css(".spent > *")) == ["$5.25 over", "$170.25"]
    expect tab.texts(css(".stats dd")) == ["$170.25", "$0.00", "$170.25"]

    tab.click("Breakfast provided on Tuesday, Feb 2")
    expect tab.texts(css(".sum span")) == ["Allowance", "$180.00"]
  })
}
