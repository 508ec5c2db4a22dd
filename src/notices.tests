import server/scenarios { Checkpoint, checkpoint, last_as_reply, wait }
import ./company { Company, usual_company }
import ./main { play }
import ./report { dinner, taxi }

with scenarios

// Returns how many mails Ann, Bo and Cy have been sent, once any that are held have gone.
fn mail_counts(since: Checkpoint) -> List<Size> {
  wait(5m + 20s)
  ["ann", "bo", "cy"].map(name => since.outgoing_calls("MAIL {name}@example.com").size)
}

test "a manager is mailed about an exception, and the employee once it's decided" {
  play(() => {
    (Company { ann, bo, cy, .. }, since) = (usual_company(), checkpoint())
    _ = ann.claim_for(1, [taxi(30)])
    expect mail_counts(since) == [0, 0, 0]
    id = ann.claim_for(2, [dinner(250, [bo.id])])
    expect mail_counts(since) == [0, 0, 1]
    cy.decide(cy.inbox()[0], 250)
    expect mail_counts(since) == [1, 0, 1]
    expect last_as_reply(since.outgoing_calls("MAIL ann@example.com")).contains("/reports/{id}")
  })
}

test "a manager is mailed when a change to the chain brings them a day" {
  play(() => {
    (Company { ann, bo, cy, fay }, since) = (usual_company(), checkpoint())
    _ = ann.claim_for(2, [dinner(250)])
    expect mail_counts(since) == [0, 1, 0]
    fay.place(bo, boss_id: cy.id, limit: 400)
    expect mail_counts(since) == [0, 1, 0]
    if each(true, false) { fay.place(bo, boss_id: cy.id, limit: 100) } else { fay.disable(bo.id) }

    expect mail_counts(since) == [0, 1, 1]
  })
}

test "a manager is mailed when a guest turns out not to be them" {
  play(() => {
    (Company { ann, bo, fay, .. }, since) = (usual_company(), checkpoint())
    fay.disable(bo.id)
    guest_id = fay.invite("bo", "bob")
    fay.enable(bo.id)
    _ = ann.claim_for(2, [dinner(250, [guest_id])])
    expect mail_counts(since) == [0, 0, 1]
    _ = fay.invite("bob", "bob")
    expect mail_counts(since) == [0, 1, 1]
  })
}

test "submitting a report again and again doesn't flood its manager's mailbox" {
  play(() => {
    (ann, since) = (usual_company().ann, checkpoint())
    id = ann.claim_for(2, [dinner(250)])
    for _ in 0..10 {
      wait(1s)
      ann.take_back(id)
      ann.submit(id)
    }

    expect mail_counts(since) == [0, 1, 0]
  })
}

test "however fast days come, a manager gets one mail in five minutes, and hears of the last" {
  play(() => {
    (Company { ann, bo, cy, fay }, since) = (usual_company(), checkpoint())
    (gap, is_rerouted) = (each(1s, 70s, 4m), each(false, true))
    for day in 1..=8 {
      wait(gap)
      if is_rerouted { fay.place(ann, boss_id: cy.id) }
      _ = ann.claim_for(day, [dinner(250)])
      if is_rerouted { fay.place(ann, boss_id: bo.id) }
    }

    after_last = checkpoint()
    wait(10m)
    times = since.outgoing_calls("MAIL bo@example.com").map(it => it.at)
    expect every i in 1..times.size { Duration.from_ms(times[i] - times[i - 1]) >= 5m }
    expect after_last.outgoing_calls("MAIL bo@example.com").size == 1
  })
}
