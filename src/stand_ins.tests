// Scenes in which a colleague stands in for a manager who is away.
import calls { Edit }
import tasks
import test_tabs { css }
import server/scenarios { becomes_true, checkpoint, kill, start, wait }
import ../share/money { Totals }
import ./chain { Cover }
import ./company { Company, deciding, hire, Person, usual_company }
import ./main { play }
import ./report { dinner, hotel, taxi }
import ./approvals

with scenarios

fn first_cover(stand_in_id: Str) -> Edit<Cover> {
  Edit.of(Cover { stand_in_id: none }, Cover { stand_in_id })
}

// Returns the days of the month that wait for each of these people.
fn inbox_days(readers: [Person]) -> List<List<Int>> {
  readers.map(reader => reader.inbox().map(it => Int(it.day.date.day)))
}

test "a waiting day moves to a stand-in, who is mailed and decides it in her own name" {
  play(() => {
    (Company { ann, bo, fay, .. }, di) = (usual_company(), hire("di"))
    id = ann.claim_for(2, [taxi(250)])
    wait(6m)
    (bos, since) = (bo.inbox()[0], checkpoint())
    expect di.client.send(Server.approvals.waiting_count()) is none
    fay.set_stand_in(bo, di.id)
    expect inbox_days([bo, di]) == [[], [2]]

    kill()
    start([])
    wait(6m)
    expect inbox_days([bo, di]) == [[], [2]]
    expect di.client.send(Server.approvals.waiting_count()) == 1
    expect ["bo", "di"].map(name => since.outgoing_calls("MAIL {name}@example.com").size) == [0, 1]

    expect bo.decide(bos, 250) fails e and e.message.contains("isn't waiting for you")
    expect bo.accept_rest(bos) fails e and e.kind is :not_found
    di.decide(di.inbox()[0], 220, "Take the train")
    opened = ann.open(id)
    expect opened.summary.totals == Totals { claimed: 250, approved: 220, refused: 30 }
    expect opened.days[0].lines[0].decision?.manager == "di"
  })
}

test "a stand-in is mailed about a new day, and the manager only once they're back" {
  play(() => {
    (Company { ann, bo, fay, .. }, di) = (usual_company(), hire("di"))
    fay.set_stand_in(bo, di.id)
    since = checkpoint()
    _ = ann.claim_for(2, [taxi(250)])
    for expected in [[0, 1], [1, 1]] {
      wait(6m)
      expect ["bo", "di"].map(name => since.outgoing_calls("MAIL {name}@example.com").size)
        == expected
      fay.set_stand_in(bo, none)
    }
  })
}

test "a stand-in sees only the days within their manager's limit, whatever their own" {
  play(() => {
    (Company { ann, bo, cy, fay }, di) = (usual_company(), hire("di"))
    fay.set_stand_in(bo, di.id)
    fay.place(di, limit: each(none, some(100), some(5_000)))
    id = ann.claim_for(2, [taxi(300)], later: [(3, taxi(300.01)), (4, taxi(20))], last: 5)
    expect inbox_days([bo, di, cy]) == [[], [2], [3]]
    expect di.open(id) fails e and e.kind is :not_found
    expect di.decide(cy.inbox()[0], 300) fails e and e.kind is :not_found
    di.decide(di.inbox()[0], 300)
  })
}

test "a stand-in can read a receipt only while its day is theirs" {
  play(() => {
    (Company { ann, bo, fay, .. }, di) = (usual_company(), hire("di"))
    id = ann.claim_for(2, [hotel(250, 1)], last: 5)
    address = "/receipts/{id}/{bo.inbox()[0].day.lines[0].id}"
    fay.set_stand_in(bo, di.id)
    expect [bo, di].map(it => it.client.get(address).status()) == [404, 200]
    fay.set_stand_in(bo, none)
    expect [bo, di].map(it => it.client.get(address).status()) == [200, 404]
  })
}

test "the rest of a day goes back to the manager, and the stand-in's decision stands" {
  play(() => {
    (Company { ann, bo, fay, .. }, di) = (usual_company(), hire("di"))
    fay.set_stand_in(bo, di.id)
    id = ann.claim_for(2, [taxi(150), taxi(100)])
    shown = di.inbox()[0]
    di.decide(shown, 150)
    fay.set_stand_in(bo, none)

    expect inbox_days([bo, di]) == [[2], []]
    expect di.decide(shown, 100, "", line_at: 1) fails e and e.kind is :not_found
    expect ann.open(id).summary.totals == Totals { claimed: 250, approved: 150, pending: 100 }
    expect di.client.send(Server.approvals.decided()).map(it => it.which) == [shown.which]
    expect di.client.send(Server.approvals.waiting_count()) == 0
  })
}

test "only finance names a stand-in, who is another current colleague, and only for a manager" {
  play(() => {
    (Company { ann, bo, fay, .. }, di, ed) = (usual_company(), hire("di"), hire("ed"))
    fay.disable(ed.id)
    _ = ann.claim_for(2, [taxi(250)])
    before = fay.client.send(Server.chain.everyone())

    expect bo.client.send(Server.chain.set_stand_in(bo.id, first_cover(di.id))) fails e
      and e.kind is :forbidden
    expect fay.set_stand_in(bo, bo.id) fails e and e.message == "Nobody can be their own stand-in."
    expect fay.set_stand_in(bo, ed.id) fails e and e.message == "ed has left."
    expect fay.set_stand_in(bo, "nobody") fails e
      and e.message == "Choose a stand-in from the list."
    expect fay.set_stand_in(ann, di.id) fails e and e.message.contains("ann has no signing limit")
    expect fay.client.send(Server.chain.everyone()) == before and inbox_days([bo]) == [[2]]
  })
}

test "a manager's second account can't stand in for them" {
  play(() => {
    company = usual_company()
    var bo = company.bo
    second = bo.second_account(:employee)
    expect company.fay.set_stand_in(bo, second.id) fails e and e.message.contains("their own")
  })
}

test "a stand-in stays named while their manager has no limit or has left, and takes nothing" {
  play(() => {
    (Company { ann, bo, cy, fay }, di) = (usual_company(), hire("di"))
    fay.set_stand_in(bo, di.id)
    _ = ann.claim_for(2, [taxi(250)])
    if each(true, false) { fay.place(bo, boss_id: cy.id) } else { fay.disable(bo.id) }

    expect inbox_days([di, cy]) == [[], [2]]
    fay.place(bo, boss_id: cy.id, limit: 300)
    fay.enable(bo.id)
    expect inbox_days([di, cy]) == [[2], []]
  })
}

test "of two officers who name a stand-in at once, one is told of the other's choice" {
  play(() => {
    Company { ann, bo, cy, fay } = usual_company()
    (officers, chosen) = ([fay, hire("gil", :finance)], [ann.id, cy.id])
    worked = simulate(only: [], () => tasks.map_index(2, i => {
      officers[i].client.post_call(Server.chain.set_stand_in(bo.id, first_cover(chosen[i])))
          .status()
        == 200
    }))

    expect worked[0] != worked[1]
    expect ann.client.send(Server.chain.above_me())[0].cover.stand_in_id
      == chosen[if worked[0] { 0 } else { 1 }]
  })
}

test "if a stand-in is named just as both decide, the day is decided once or waits for her" {
  play(() => {
    (Company { ann, bo, fay, .. }, di) = (usual_company(), hire("di"))
    id = ann.claim_for(2, [taxi(250)])
    shown = bo.inbox()[0]
    replies = simulate(only: [], () => tasks.map_index(3, i => match i {
      0 => fay.client.post_call(Server.chain.set_stand_in(bo.id, first_cover(di.id))).status()
      1 => bo.client.post_call(deciding(shown, 100)).status()
      else => di.client.post_call(deciding(shown, 200)).status()
    }))

    outcome = (replies, ann.open(id).summary.totals.approved, di.inbox().size)
    expect outcome == ([200, 200, 404], 100, 0)
      or outcome == ([200, 404, 200], 200, 0)
      or outcome == ([200, 404, 404], 0, 1)
  })
}

// ## What a day says

fn route_note(reader: Person, id: Str) -> List<Text> {
  reader.client.open_tab("/reports/{id}").texts(css(".route"))
}

test "a day leaves its manager's open screen, and everyone is told who stands in" with test_tabs {
  play(() => {
    (Company { ann, bo, fay, .. }, di) = (usual_company(), hire("di"))
    id = ann.claim_for(2, [taxi(250)])
    bos = bo.client.open_tab("/approvals")
    expect bos.is_visible("Accept Taxi")
    fay.set_stand_in(bo, di.id)
    expect becomes_true(15s, () => bos.is_visible("Nothing is waiting for you."))
    for reader in [ann, fay] {
      expect route_note(reader, id) == ["Waiting for di, standing in for bo."]
    }

    expect route_note(ann, ann.draft(3, [taxi(250)]))
      == ["This day will go to di, standing in for bo."]

    dis = di.client.open_tab("/")
    dis.click(css("nav a[href='/approvals']"))
    expect dis.texts(css(".count, .route")) == ["1", "You're standing in for bo."]
    dis.click("Reduce Taxi")
    dis.type("Amount to approve", "220")
    dis.type("Reason", "Take the train")
    dis.click("Save decision")
    anns = ann.client.open_tab("/reports/{id}")
    expect anns.texts(css(".stats dd")) == ["$250.00", "$220.00", "$30.00", "$0.00"]
    expect anns.texts(css(".decision, .route"))
      == ["di refused $30.00 on Mar 1, 2027: Take the train"]
  })
}

test "a day goes on up if its stand-in leaves, or has a stand-in too" with test_tabs {
  play(() => {
    (Company { ann, bo, cy, fay }, di, ed) = (usual_company(), hire("di"), hire("ed"))
    fay.set_stand_in(bo, di.id)
    id = ann.claim_for(2, [taxi(250)])
    (has_left, since) = (each(true, false), checkpoint())
    if has_left {
      fay.disable(di.id)
    } else {
      fay.place(di, limit: 100)
      fay.set_stand_in(di, ed.id)
      expect di.inbox().is_empty()
    }

    why = if has_left { "bo's stand-in has left." } else { "bo's stand-in has a stand-in too." }
    expect inbox_days([bo, ed, cy]) == [[], [], [2]]
    expect route_note(ann, id) == ["Waiting for cy. {why}"]
    expect cy.client.open_tab("/approvals").texts(css(".route")) == ["Skipped: {why}"]
    wait(6m)
    expect since.outgoing_calls("MAIL cy@example.com").size == 1
  })
}

test "a day says if its stand-in is the claimant, or shared a meal" with test_tabs {
  play(() => {
    (Company { ann, bo, fay, .. }, di) = (usual_company(), hire("di"))
    id = ann.claim_for(2, [dinner(250, [di.id])])
    fay.set_stand_in(bo, di.id)
    expect route_note(ann, id) == ["Waiting for cy. bo's stand-in shared a meal."]
    fay.set_stand_in(bo, ann.id)
    expect route_note(ann, id) == ["Waiting for cy. bo's stand-in can't decide their own claim."]
  })
}

test "a day needs an approver if the last stand-in leaves, until she's removed" with test_tabs {
  play(() => {
    (Company { ann, cy, fay, .. }, di) = (usual_company(), hire("di"))
    fay.set_stand_in(cy, di.id)
    id = ann.claim_for(2, [taxi(400)])
    expect di.client.open_tab("/approvals").texts(css(".route"))
      == ["You're standing in for cy. Skipped: bo only signs up to $300.00."]

    fay.disable(di.id)
    tab = ann.client.open_tab("/reports/{id}")
    expect tab.is_visible("Needs an approver") and cy.inbox().is_empty()
    expect tab.has_text(
      css(".route"),
      "or a stand-in. bo only signs up to $300.00. cy's stand-in has left.",
    )

    fay.set_stand_in(cy, none)
    expect route_note(ann, id) == ["Waiting for cy. bo only signs up to $300.00."]
  })
}

test "a manager who stands in for their boss isn't said to be skipped" with test_tabs {
  play(() => {
    Company { ann, bo, cy, fay } = usual_company()
    fay.set_stand_in(cy, bo.id)
    expect route_note(ann, ann.claim_for(2, [taxi(400)])) == ["Waiting for bo, standing in for cy."]
    expect route_note(ann, ann.claim_for(3, [taxi(250)])) == ["Waiting for bo."]
  })
}
