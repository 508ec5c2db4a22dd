// The scenes about Search, in Repayments and in People.
import test_tabs { BrowserTab, css }
import server/scenarios
import ./account { signed_in }
import ./company { Company, usual_company }
import ./main { play }
import ./people
import ./report { taxi }

with scenarios

// Returns the text of `part` in each row that's found.
fn found(tab: BrowserTab, words: Str, part: Str) -> Text {
  tab.type("Search", words)
  tab.texts(css("tbody {part}")).join(", ")
}

test "Repayments finds a report by its status, its mark or its amount" with test_tabs {
  play(() => {
    Company { ann, fay, .. } = usual_company()
    _ = ann.claim_for(2, [taxi(25.50)], "First")
    _ = ann.claim_for(3, [taxi(250)], "Second")
    _ = ann.claim_for(4, [taxi(1_250)], "Third")
    _ = fay.add_rate(4, 100)
    tab = fay.client.open_tab("/repayments")
    for (words, trips) in [
      ("Decided", "First"),
      ("$25.50", "First"),
      ("25.50", "First"),
      ("With a manager", "Second"),
      ("Needs an approver", "Third"),
      ("$1,250.00", "Third"),
      ("1,250", "Third"),
      ("1250", "Third"),
      ("Check the rates", "Third"),
      ("settled", ""),
      ("stuck", ""),
      ("ann Chicago", "Third, Second, First"),
    ] {
      expect (words, found(tab, words, ".row-link")) == (words, trips)
    }
  })
}

test "People finds someone by their mark, as well as by name, address or role" with test_tabs {
  play(() => {
    (company, admin) = (usual_company(), signed_in("admin"))
    admin.send(Server.people.invite("Gus", "g@example.com", :employee))
    admin.send(Server.people.invite("Hal", "h@example.com", :employee))
    admin.send(Server.people.set_disabled(company.cy.id, true))
    tab = admin.open_tab("/people")
    for (words, names) in [
      ("Invited", "Gus Invited, Hal Invited"),
      ("Disabled", "cy Disabled"),
      ("gus", "Gus Invited"),
      ("h@example.com", "Hal Invited"),
      ("Finance", "fay"),
    ] {
      expect (words, found(tab, words, "tr:has(.role) td:first-child")) == (words, names)
    }
  })
}
