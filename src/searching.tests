// The scenes about Search, in Repayments and in People.
import test_tabs { BrowserTab, css }
import server/scenarios
import ../share/allowance { Rates, usual_rates }
import ../share/status { Status }
import ./company { Company, signed_in_officer, usual_company }
import ./main { play }
import ./report { taxi }
import ./roles { Role }

with scenarios

// Returns the text of `part` in each row that's found.
fn found(tab: BrowserTab, words: Str, part: Str) -> Text {
  tab.type("Search", words)
  tab.texts(css("tbody {part}")).join(", ")
}

test "Repayments finds a report by its status, its mark or its amount" with test_tabs {
  play(() => {
    Company { ann, fay, .. } = usual_company()
    _ = ann.claim_for(2, [taxi(25.50)], "First")
    _ = ann.claim_for(3, [taxi(250)], "Second")
    _ = ann.claim_for(4, [taxi(1_250)], "Third")
    fay.add_rates(4, Rates { ..usual_rates, daily: 100 })
    tab = fay.client.open_tab("/repayments")
    for (words, trips) in [
      ("Decided", "First"),
      ("$25.50", "First"),
      ("25.50", "First"),
      ("With a manager", "Second"),
      ("Needs an approver", "Third"),
      ("$1,250.00", "Third"),
      ("1,250", "Third"),
      ("1250", "Third"),
      ("Check the rates", "Third"),
      ("settled", ""),
      ("stuck", ""),
      ("Mar 4", "Third"),
      ("ann Chicago", "Third, Second, First"),
    ] {
      expect (words, found(tab, words, ".row-link")) == (words, trips)
    }
  })
}

test "People finds someone by their mark, as well as by name, address or role" with test_tabs {
  play(() => {
    (company, admin) = (usual_company(), signed_in_officer("admin"))
    _ = (admin.invite("Gus", "g"), admin.invite("Hal", "h"))
    admin.disable(company.cy.id)
    tab = admin.client.open_tab("/people")
    for (words, names) in [
      ("Invited", "Gus Invited, Hal Invited"),
      ("Disabled", "cy Disabled"),
      ("gus", "Gus Invited"),
      ("h@example.com", "Hal Invited"),
      ("Finance", "fay"),
      ("1", ""),
    ] {
      expect (words, found(tab, words, "tr:has(.role) td:first-child")) == (words, names)
    }
  })
}

// Searches for each badge and amount that the table shows, and for each of `more`. Each has to find
// just the rows that show all of its words, outside their buttons.
fn check_search(tab: BrowserTab, more: List<Text>) {
  shown = rows_without_buttons(tab)
  amounts = tab.texts(css("tbody td")).filter(cell => cell.contains("$"))
  for term in Set.of(tab.texts(css("tbody .badge")) + amounts + more) {
    words = term.lower_ascii().words().list().map(word => Text(word))
    tab.type("Search", term)
    expect (term, rows_without_buttons(tab))
      == (term, shown.filter(row => words.all(word => row.lower_ascii().contains(word))))
  }
}

fn rows_without_buttons(tab: BrowserTab) -> List<Text> {
  cells = tab.texts(css("tbody td:not(:last-child)"))
  cells.chunks(tab.count(css("thead th")) - 1).map(row => row.join(" "))
}

test "any status, mark or amount finds just the reports that show it" with test_tabs {
  play(() => {
    Company { ann, bo, fay, .. } = usual_company()
    _ = (ann.claim_for(2, [taxi(220), taxi(31.07)]), ann.claim_for(3, [taxi(1_000_000)]))
    bo.decide(bo.inbox()[0], 150.55)
    ids = [4, 5, 6].map(day => ann.claim_for(day, [taxi(if day == 5 { 19.99 } else { 80 })]))
    for id in ids[1..] { fay.start_payment(id) }
    fay.mark_repaid(ids[2])
    fay.add_rates(each(3, 5), Rates { ..usual_rates, daily: 100 })

    tab = fay.client.open_tab("/repayments?with_repaid=true")
    expect Status.all.filter(it => not tab.texts(css("tbody .badge")).has(it.label)) == [:draft]
    check_search(tab, Status.all.flat_map(it => [Text(it.name), Text(it.label)]))
  })
}

test "any role or mark finds just the people who show it" with test_tabs {
  play(() => {
    (company, admin) = (usual_company(), signed_in_officer("admin"))
    _ = admin.invite("gus", "gus", :finance)
    for id in [company.cy.id, admin.invite("hal", "hal", :finance)] { admin.disable(id) }
    check_search(
      admin.client.open_tab("/people"),
      Role.all.map(it => Text(it.name)) + ["true", "false"],
    )
  })
}

test "Repayments sorts statuses by how far they've got, and amounts by their value" with test_tabs {
  play(() => {
    Company { ann, fay, .. } = usual_company()
    _ = ann.claim_for(2, [taxi(250)], "Waiting")
    _ = ann.claim_for(3, [taxi(90)], "Settled")
    _ = ann.claim_for(4, [taxi(1_250)], "Stuck")
    tab = fay.client.open_tab("/repayments")
    tab.click("Status")
    expect tab.texts(css(".row-link")) == ["Waiting", "Stuck", "Settled"]
    tab.click("Claimed")
    expect tab.texts(css(".row-link")) == ["Settled", "Waiting", "Stuck"]
  })
}
