import tasks
import server/scenarios { anonymous }
import ../share/money { Totals }
import ./company { Company, deciding, hire, usual_company }
import ./main { play }
import ./people
import ./report { dinner, taxi }
import ./submitting

with scenarios

test "a manager reduces one line and accepts the rest, and that's final" {
  play(() => {
    Company { ann, bo, .. } = usual_company()
    id = ann.claim_for(2, [dinner(220), taxi(30)])
    shown = bo.inbox()[0]
    expect bo.decide(shown, 220.01) fails e and e.message.contains("more than")
    expect bo.decide(shown, 100, " ") fails e and e.message.contains("Say why")
    bo.decide(shown, 150.55)
    expect ann.open(id).summary.totals
      == Totals { claimed: 250, approved: 150.55, refused: 69.45, pending: 30 }

    expect bo.decide(shown, 220) fails e and e.message.contains("already been decided")
    expect ann.take_back(id) fails e and e.message.contains("can't be taken back")
    bo.accept_rest(shown)
    expect ann.open(id).summary.totals == Totals { claimed: 250, approved: 180.55, refused: 69.45 }
    expect bo.inbox().is_empty()
  })
}

test "only the nearest manager who may sign can see a day or decide it" {
  play(() => {
    Company { ann, bo, cy, fay } = usual_company()
    _ = (ann.claim_for(2, [dinner(250)]), ann.claim_for(3, [dinner(250, [bo.id])]))
    _ = (ann.claim_for(4, [dinner(200)]), ann.draft(5, [dinner(250)]))
    expect [bo, cy, fay, ann].map(it => it.inbox().map(shown => shown.day.date.day))
      == [[2], [3], [], []]

    (bos, cys) = (bo.inbox()[0], cy.inbox()[0])
    expect cy.decide(bos, 250) fails e and e.kind is :not_found
    expect fay.decide(bos, 250) fails e and e.kind is :not_found
    expect bo.decide(cys, 250) fails e and e.kind is :not_found
    expect bo.decide(Exception { ..cys, which: bos.which }, 250) fails e and e.kind is :not_found
    expect anonymous().send(deciding(bos, 250)) fails e and e.kind is :signed_out
    expect bo.open(bos.which.report_id) fails e and e.kind is :not_found
  })
}

test "a manager can't decide their own claim, though their limit covers it" {
  play(() => {
    Company { bo, cy, .. } = usual_company()
    _ = bo.claim_for(2, [dinner(250)])
    expect bo.decide(cy.inbox()[0], 250) fails e and e.message == "You can't decide your own claim."
  })
}

test "a manager who saw $210 doesn't accept the $290 that replaced it" {
  play(() => {
    Company { ann, bo, .. } = usual_company()
    id = ann.claim_for(2, [dinner(210)])
    shown = bo.inbox()[0]
    ann.take_back(id)
    ann.correct(id, shown.day.lines[0].id, 2, dinner(290))
    ann.submit(id)
    expect bo.accept_rest(shown) fails e and e.code == "changed_elsewhere"
  })
}

test "a half-decided day moves up when its manager's limit is cut, or they leave" {
  play(() => {
    Company { ann, bo, cy, fay } = usual_company()
    id = ann.claim_for(2, [dinner(220), taxi(30)])
    bo.decide(bo.inbox()[0], 0)
    shown = bo.inbox()[0]
    if each(true, false) {
      fay.place(bo, boss_id: cy.id, limit: 100)
      expect bo.accept_rest(shown) fails e and e.message.contains("isn't waiting for you")
    } else {
      fay.disable(bo.id)
    }

    cy.accept_rest(shown)
    expect ann.open(id).summary.totals == Totals { claimed: 250, approved: 30, refused: 220 }
  })
}

test "if a report is taken back just as it's decided, only one of the two happens" {
  play(() => {
    Company { ann, bo, .. } = usual_company()
    id = ann.claim_for(2, [dinner(250)])
    (clients, racing) = (
      [ann.client, bo.client],
      [Server.submitting.take_back(Seen.of(ann.open(id).summary)), deciding(bo.inbox()[0], 250)],
    )
    worked = simulate(
      only: [],
      () => tasks.map_index(2, i => clients[i].post_call(racing[i]).status() == 200),
    )
    expect worked[0] != worked[1]
    expect ann.open(id).summary.status == if worked[0] { :draft } else { :settled }
  })
}

test "a decision is saved once, even if the server crashes or its disk fails" {
  play(() => {
    Company { ann, bo, .. } = usual_company()
    id = ann.claim_for(2, [dinner(250)])
    (same_call, reducing) =
      (bo.client.with_header("idempotency-key", "k1"), deciding(bo.inbox()[0], 99.99))
    _ = simulate(() => same_call.post_call(reducing))
    same_call.send(reducing)
    expect ann.open(id).summary.totals == Totals { claimed: 250, approved: 99.99, refused: 150.01 }
  })
}

test "a manager who is invited again still can't decide a meal that they shared" {
  play(() => {
    Company { ann, cy, fay, .. } = usual_company()
    first_id = fay.invite("di", "typo")
    _ = ann.claim_for(2, [dinner(250, [first_id])])
    fay.client.send(Server.people.withdraw(first_id))

    di = hire("di")
    fay.place(di, boss_id: cy.id, limit: 500)
    fay.place(ann, boss_id: di.id)
    expect [di, cy].map(it => it.inbox().size) == [0, 1]
    expect di.decide(cy.inbox()[0], 250) fails e and e.kind is :not_found
  })
}

test "a boss who has two accounts is skipped, whichever of them is listed at the meal" {
  play(() => {
    Company { ann, bo, fay, .. } = usual_company()
    fay.disable(bo.id)
    second_id = fay.invite("bo", "bo2")
    fay.enable(bo.id)
    id = ann.claim_for(2, [dinner(250, [second_id])])
    expect ann.open(id).days[0].route?.approver == "cy"
  })
}

test "a day that was just decided is listed, though 30 newer reports were decided before it" {
  set_time_limit(2m)
  play(() => {
    Company { ann, bo, fay, .. } = usual_company()
    fay.place(fay, boss_id: bo.id)
    oldest = ann.claim_for(1, [dinner(250)])
    for claimant in [ann, fay] {
      for day in 2..=16 { _ = claimant.claim_for(day, [dinner(250)]) }
    }

    for shown in bo.inbox().reversed() { bo.decide(shown, 250) }
    recent = bo.client.send(Server.approvals.decided())
    expect recent.size == 30 and recent[0].which.report_id == oldest
  })
}
