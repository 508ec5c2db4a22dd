// Which of a trip's lines need a manager, and who gets them.
import server/scenarios
import ../share/allowance { Rates, usual_rates }
import ../share/money { Money, Totals }
import ../share/trip { Cost, Expense }
import ./company { Company, Person, usual_company }
import ./main { play }
import ./report { dinner, hotel, taxi, ticket }

with scenarios

// Gives each day of March that waits for this manager, with what's pending on it.
fn pending_with(manager: Person) -> List<(Int, Money)> {
  manager.inbox().map(it => (Int(it.day.date.day), it.day.totals.pending))
}

test "of an ordinary trip, only the day that's over its allowance goes to a manager" {
  play(() => {
    Company { ann, bo, cy, .. } = usual_company()
    id = ann.draft(
      2,
      [ticket(412), dinner(28), hotel(447, 3)],
      later: [
        (3, dinner(190, [bo.id])),
        (3, taxi(24)),
        (4, Expense { category: :lunch, description: "Sandwich", amount: 14 }),
      ],
      last: 5,
    )
    ann.tick(id, 3, :lunch)
    ann.submit(id)
    expect ann.open(id).summary.totals == Totals { claimed: 1_115, approved: 901, pending: 214 }
    expect pending_with(cy) == [(3, 214)] and pending_with(bo) == []
  })
}

test "a stay passes at exactly its cap, which provided meals don't lower" {
  play(() => {
    ann = usual_company().ann
    id = ann.draft(2, [dinner(40), hotel(450, 3)], last: 5)
    is_provided = each(false, true)
    for day in 2..=5 { ann.tick(id, day, :lunch, is_provided) }
    ann.submit(id)
    expect ann.open(id).summary.totals == Totals { claimed: 490, approved: 490 }
  })
}

test "a stay that's a cent over its cap waits, and the same day's dinner can't be reduced" {
  play(() => {
    Company { ann, cy, .. } = usual_company()
    id = ann.claim_for(2, [dinner(40), hotel(450.01, 3)], last: 5)
    expect pending_with(cy) == [(2, 450.01)]
    shown = cy.inbox()[0]
    expect cy.decide(shown, each(0, 40)) fails e
      and e.message == "That expense was approved at once, so it can't be changed."
    cy.decide(shown, 450, "Over the cap", line_at: 1)
    expect ann.open(id).summary.totals == Totals { claimed: 490.01, approved: 490, refused: 0.01 }
    expect ann.open(id).summary.status is :settled
  })
}

test "a limit has to cover all of a day's lines that need a manager, even those already decided" {
  play(() => {
    Company { ann, bo, cy, .. } = usual_company()
    id = ann.claim_for(2, [ticket(412), hotel(160, 1), taxi(210)], last: 5)
    expect ann.open(id).summary.totals == Totals { claimed: 782, approved: 412, pending: 370 }
    shown = cy.inbox()[0]
    cy.decide(shown, 210, "", line_at: 2)
    expect pending_with(cy) == [(2, 160)] and pending_with(bo) == []

    cy.accept_rest(shown)
    expect ann.open(id).days[0].lines.map(it => it.decision is none) == [true, false, false]
  })
}

test "a line that's approved at once needs no limit, but whoever shared it is skipped" {
  play(() => {
    Company { ann, bo, cy, .. } = usual_company()
    (other, manager) = if each(true, false) { (taxi(200), bo) } else { (dinner(200, [bo.id]), cy) }
    _ = ann.claim_for(2, [ticket(412), hotel(160, 1), other], last: 5)
    expect pending_with(manager) == [(2, 160)]
  })
}

test "a report's fares are compared with the cap together, whether or not they have receipts" {
  cases: List<(Cost, Bool, List<(Int, Money)>)> = [
    (220, true, []),
    (220.01, true, [(2, 280), (5, 220.01)]),
    (220, false, [(5, 220)]),
    (220.01, false, [(2, 280), (5, 220.01)]),
  ]
  (amount, has_receipt, waiting) = cases[each(0..4)]
  play(() => {
    Company { ann, bo, .. } = usual_company()
    id = ann.draft(2, [ticket(280)], last: 5)
    _ = ann.spend(id, 5, ticket(amount), has_receipt)
    ann.submit(id)
    expect pending_with(bo) == waiting
    expect ann.open(id).summary.totals.approved == 280 + amount - waiting.sum(it => it.1)
  })
}

test "a stay that has no receipt waits, though it's within its cap" {
  play(() => {
    Company { ann, bo, .. } = usual_company()
    id = ann.draft(2, [], last: 5)
    _ = ann.spend(id, 2, hotel(140, 1), has_receipt: false)
    ann.submit(id)
    expect pending_with(bo) == [(2, 140)]
  })
}

test "each night has its own date's cap, and fares have that of the earliest" {
  play(() => {
    Company { ann, fay, .. } = usual_company()
    fay.add_rates(3, Rates { ..usual_rates, nightly_cap: 110, fare_cap: 300 })
    fay.add_rates(4, Rates { ..usual_rates, nightly_cap: 120, fare_cap: 400 })
    fay.add_rates(5, Rates { ..usual_rates, nightly_cap: 130, fare_cap: 600 })
    id = ann.claim_for(2, [], later: [(5, ticket(10)), (3, ticket(20)), (3, hotel(30, 2))], last: 5)
    expect ann.open(id).days.flat_map(day => day.lines.map(it => (it.budget.spent, it.budget.cap)))
      == [(30, 300), (30, 230), (30, 300)]
  })
}
