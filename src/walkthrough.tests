// Follows README.md's "One trip, from start to finish" on the screens, so change the two together.
import test_tabs { BrowserTab, css, open_tab }
import server/scenarios { checkpoint }
import ./account { mailed_code, sign_in_by_form }
import ./main { play }

test "the README's trip goes from an empty server to its repayment" with scenarios, test_tabs {
  set_time_limit(2m)
  play(() => {
    admin = open_tab("/", browser: "admin")
    sign_in_by_form(admin, "admin", "a-password")
    set_the_rates(admin)
    (ann, _, cy) = (invite(admin, "Ann"), invite(admin, "Bo"), invite(admin, "Cy"))
    build_the_chain(admin)

    write_the_report(ann)
    expect ann.texts(css(".sum span")) == ["Allowance", "$200.00", "Allowance", "$180.00"]
    ann.click("Submit")
    expect ann.texts(css(".stats dd")) == ["$384.00", "$170.00", "$0.00", "$214.00"]
    expect ann.texts(css(".route")) == ["Waiting for Cy. Bo shared a meal."]

    cy.click(css("nav a[href='/approvals']"))
    cy.click("Accept Taxi to the airport")
    cy.click("Reduce Steakhouse")
    fill_in(cy, [("Amount to approve", "150"), ("Reason", "No wine")], "Save decision")
    ann.reload()
    expect ann.is_visible("Decided") and ann.screen().contains("No wine")
    expect ann.texts(css(".stats dd")) == ["$384.00", "$344.00", "$40.00", "$0.00"]

    admin.click("Repay")
    expect admin.texts(css(".stats > :first-child > *")) == ["Ready to repay", "$344.00"]
    admin.click("Start payment: $344.00 to Ann")
    admin.click("Mark as repaid: $344.00 to Ann")
    admin.click("Yes, it's repaid")
    ann.reload()
    expect ann.is_visible("Repaid") and ann.is_visible("$344.00 was repaid on Mar 1, 2027.")
  })
}

fn fill_in(tab: BrowserTab, typed: [(Str, Str)], button: Str) {
  for (label, text) in typed { tab.type(label, text) }
  tab.click(button)
}

fn set_the_rates(admin: BrowserTab) {
  admin.click("Allowance")
  admin.click("Set new rates")
  rates: List<(Str, Str)> = [
    ("For travel from", "2026-03-01"),
    ("Daily allowance", "200"),
    ("For breakfast", "15"),
    ("For lunch", "20"),
    ("For dinner", "40"),
    ("Nightly cap", "150"),
    ("Fare cap per trip", "500"),
  ]
  fill_in(admin, rates, "Save rates")
}

// Returns a tab in which they've accepted and signed in.
fn invite(admin: BrowserTab, name: Str) -> BrowserTab {
  (since, mailbox) = (checkpoint(), name.lower_ascii())
  admin.click("People")
  admin.click("Invite someone")
  fill_in(admin, [("Their name", name), ("Their email", "{mailbox}@example.com")], "Invite")

  tab = open_tab("/reset#{mailed_code(mailbox, since)}", browser: name)
  fill_in(tab, [("Password", "a-password")], "Set password")
  tab.click("Sign in with it")
  sign_in_by_form(tab, mailbox, "a-password")
  tab
}

fn build_the_chain(admin: BrowserTab) {
  admin.click("Chain")
  admin.click("Ann")
  fill_in(admin, [("Boss", "Bo")], "Save")
  admin.click("Bo")
  fill_in(admin, [("Boss", "Cy"), ("Signing limit", "300")], "Save")
  admin.click("Cy")
  fill_in(admin, [("Signing limit", "1000")], "Save")
}

fn write_the_report(ann: BrowserTab) {
  ann.click("New report")
  for (label, text) in [("Purpose", "Trade fair"), ("Destination", "Chicago")] {
    ann.type(label, text)
  }

  fill_in(ann, [("First day", "2026-03-02"), ("Last day", "2026-03-03")], "Start report")

  add_expense(ann, "Monday, Mar 2", "Hotel", "140", [("Kind", "lodging"), ("Nights", "1")])
  ann.add_file("bill.pdf", "application/pdf", "%PDF-1.4")
  ann.type(css("input[type=file]"), "bill.pdf")
  add_expense(ann, "Monday, Mar 2", "Taxi to the hotel", "30", [("Kind", "transport")])
  add_expense(ann, "Tuesday, Mar 3", "Steakhouse", "190", [
    ("Kind", "dinner"), ("Shared with", "Bo"),
  ])
  add_expense(ann, "Tuesday, Mar 3", "Taxi to the airport", "24", [("Kind", "transport")])
  ann.click("Lunch provided on Tuesday, Mar 3")
}

fn add_expense(tab: BrowserTab, day: Str, description: Str, amount: Str, more: [(Str, Str)]) {
  tab.click("Add an expense on {day}")
  tab.type("Description", description)
  tab.type("Amount", amount)
  fill_in(tab, more, "Save expense")
}
