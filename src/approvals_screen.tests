// The scenes about Approvals, where a manager reads and decides the days that wait.
import test_tabs { css }
import server/scenarios { becomes_true, wait }
import ./company { Company, usual_company }
import ./main { play }
import ./report { dinner, hotel, taxi, ticket }

with scenarios

test "a manager decides line by line, and the employee sees what's repaid and why" with test_tabs {
  play(() => {
    Company { ann, bo, .. } = usual_company()
    anns = ann.client.open_tab("/reports/{ann.claim_for(2, [dinner(220), taxi(30)])}")
    bos = bo.client.open_tab("/approvals")
    expect bos.texts(css(".count")) == ["1"] and not anns.is_visible("Approvals")
    bos.click("Reduce Steakhouse")
    bos.type("Amount to approve", "221")
    bos.type("Reason", "No wine")
    bos.click("Save decision")
    expect bos.is_visible("You can't approve more than was claimed.")
    bos.type("Amount to approve", "150.55")
    bos.click("Save decision")

    expect becomes_true(15s, () => anns.is_visible("bo refused $69.45 on Mar 1, 2027: No wine"))
    expect anns.texts(css(".stats dd")) == ["$250.00", "$150.55", "$69.45", "$30.00"]
    expect anns.texts(css(".amount > *")) == ["$220.00", "$150.55"]
    for (share, cents) in [("approved", "15055"), ("refused", "6945"), ("pending", "3000")] {
      expect anns.attribute(css(".bar .{share}"), "style")?.contains(cents) == true
    }

    expect not anns.is_visible("Take back to edit")

    bos.click("Accept Taxi")
    expect bos.is_visible("Nothing is waiting for you.") and bos.count(css(".count")) == 0
    bos.click("Recently decided")
    expect bos.is_visible("bo accepted this on Mar 1, 2027")
    anns.visit("/")
    expect anns.texts(css("tbody td"))[2..] == ["Decided", "$250.00", "$180.55", "$69.45", "–"]
  })
}

test "a whole day is accepted once, whatever the network does" with test_tabs {
  play(() => {
    Company { ann, bo, .. } = usual_company()
    id = ann.claim_for(2, [dinner(220), taxi(30)])
    tab = bo.client.open_tab("/approvals")
    tab.set_network(each(:lost_request(1), :lost_reply(1), :repeat(5s)))
    tab.click("Accept all $250.00")
    wait(45s)
    expect tab.is_visible("Nothing is waiting for you.")
      and not tab.screen().contains("isn't waiting")
    expect ann.open(id).summary.totals.approved == 250
  })
}

test "a manager sees the oldest day first, with its provided meals and what's left to decide"
    with test_tabs {
  play(() => {
    Company { ann, bo, .. } = usual_company()
    id = ann.draft(9, [dinner(120), taxi(30), taxi(15)])
    ann.tick(id, 9, :dinner)
    ann.submit(id)
    wait(1m)
    _ = ann.claim_for(2, [taxi(201)])

    tab = bo.client.open_tab("/approvals")
    expect tab.texts(css(".day h3")) == ["Monday, Mar 9", "Monday, Mar 2"]
    expect tab.texts(css(".allowance span"))[..5]
      == ["Daily rate", "$200.00", "−$40.00", "Allowance", "$160.00"]
    expect tab.texts(css(".spent .badge")) == ["$5.00 over", "$1.00 over"]
    expect tab.texts(css(".caution")) == ["This meal is also ticked as provided."]
    tab.click("Accept Steakhouse")
    expect tab.is_visible("Accept all $45.00")
    expect tab.texts(css(".decision"))[1..] == ["Not decided yet", "Not decided yet"]
  })
}

test "a manager sees the whole day, and accepts all of just the lines that wait" with test_tabs {
  play(() => {
    Company { ann, cy, .. } = usual_company()
    _ = ann.claim_for(2, [ticket(412), hotel(160, 1), taxi(210)], later: [(3, dinner(20))], last: 5)
    tab = cy.client.open_tab("/approvals")
    expect tab.texts(css(".what strong")) == ["Flight", "Hotel", "Taxi"]
    expect tab.texts(css(".cap, .why")) == [
      "This report's fares total $412.00 · Cap $500.00",
      "Approved at once.",
      "1 night · Check-out Tuesday, Mar 3 · Cap $150.00",
      "Needs a manager: it's $10.00 over its cap of $150.00.",
      "Needs a manager: the day is $10.00 over its allowance of $200.00.",
    ]
    expect tab.texts(css(".spent > *"))
      == ["$210.00 counts against the allowance", "$10.00 over", "$782.00"]
    expect tab.is_visible("Accept all $370.00")
    tab.click("Accept Taxi")
    expect tab.texts(css(".day button")) == ["Accept", "Reduce"]
    expect tab.texts(css(".decision")) == ["Not decided yet", "cy accepted this on Mar 1, 2027"]
  })
}

test "a fare says what the report's fares total, and if its receipt is missing" with test_tabs {
  play(() => {
    Company { ann, bo, .. } = usual_company()
    id = ann.draft(2, [ticket(280)], last: 5)
    is_over = each(true, false)
    _ = ann.spend(id, 5, ticket(if is_over { 220.01 } else { 220 }), has_receipt: false)
    ann.submit(id)
    tab = bo.client.open_tab("/approvals")
    if is_over {
      total = "This report's fares total $500.01 · Cap $500.00"
      expect tab.texts(css(".cap, .why")) == [
        total,
        "Needs a manager: the fares are $0.01 over their cap of $500.00.",
        total,
        "Needs a manager: the fares are $0.01 over their cap of $500.00, and the receipt is missing.",
      ]
    } else {
      expect tab.texts(css(".cap, .why")) == [
        "This report's fares total $500.00 · Cap $500.00",
        "Needs a manager: the receipt is missing.",
      ]
      expect tab.texts(css(".spent > *")) == ["$220.00"]
    }
  })
}

test "approvals names each trip once, and tells its manager only who was skipped" with test_tabs {
  play(() => {
    Company { ann, bo, cy, fay } = usual_company()
    _ = ann.claim_for(
      2,
      [dinner(250, [bo.id])],
      later: [(3, taxi(210)), (4, taxi(400)), (4, taxi(5))],
      last: 5,
    )
    wait(1m)
    _ = (ann.claim_for(9, [taxi(500)], "Audit"), bo.claim_for(9, [taxi(250)]))
    tab = cy.client.open_tab("/approvals")
    expect tab.texts(css(".claimant h2, .claimant small, .day h3, .route")) == [
      "ann",
      "Trade fair · Chicago · Mar 2 – Mar 5, 2026",
      "Monday, Mar 2",
      "Skipped: bo shared a meal.",
      "Wednesday, Mar 4",
      "Skipped: bo only signs up to $300.00.",
      "ann",
      "Audit · Chicago · Mar 9, 2026",
      "Monday, Mar 9",
      "Skipped: bo only signs up to $300.00.",
      "bo",
      "Trade fair · Chicago · Mar 9, 2026",
      "Monday, Mar 9",
    ]

    // A half-decided day that has moved on still says who has it.
    cy.decide(cy.inbox()[0], 250)
    cy.decide(cy.inbox()[0], 400)
    fay.place(bo, boss_id: cy.id, limit: 405)
    tab.visit("/approvals?show=decided")
    expect tab.texts(css(".claimant h2, .day h3, .route"))
      == ["ann", "Monday, Mar 2", "Wednesday, Mar 4", "Waiting for bo."]
  })
}
