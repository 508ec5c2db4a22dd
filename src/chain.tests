import tasks
import test_tabs { css }
import server/scenarios
import ./company { Company, hire, usual_company }
import ./main { play }
import ./report { dinner }

with scenarios

fn first_boss(boss_id: Str) -> Edit<Authority> {
  Edit.of(Authority { boss_id: none, limit: none }, Authority { boss_id, limit: none })
}

test "finance gives someone a boss and a limit, but can't make a circle" with test_tabs {
  play(() => {
    Company { ann, cy, fay, .. } = usual_company()
    tab = fay.client.open_tab("/chain?person={ann.id}")
    expect tab.texts(css(".signers strong")) == ["bo", "cy"]
    expect tab.texts(css(".signers small")) == ["Signs up to $300.00", "Signs up to $1,000.00"]

    tab.type("Boss", "cy")
    tab.type("Signing limit", "75.50")
    tab.click("Save")
    expect tab.texts(css(".signers strong")) == ["cy"] and tab.is_visible("Signs up to $75.50")

    tab.visit("/chain?person={cy.id}")
    tab.type("Boss", "ann")
    tab.click("Save")
    expect tab.is_visible("That would put cy above themselves.")
    expect cy.client.send(Server.chain.above_me()).is_empty()
  })
}

test "a manager can't read or change the chain, and a boss has to exist" {
  play(() => {
    Company { bo, fay, .. } = usual_company()
    expect bo.client.send(Server.chain.everyone()) fails e and e.kind is :forbidden
    expect bo.client.send(Server.chain.set_authority(fay.id, first_boss(bo.id))) fails e
      and e.kind is :forbidden
    expect fay.client.send(Server.chain.set_authority(fay.id, first_boss("nobody"))) fails e
      and e.message == "Choose a boss from the list."
  })
}

test "of two changes at once that would make a circle, one is refused" {
  play(() => simulate(only: [], () => {
    (fay, pair) = (hire("fay", :finance), [hire("ann"), hire("bo")])
    replies = tasks.map_index(2, i => {
      fay.client.post_call(Server.chain.set_authority(pair[i].id, first_boss(pair[1 - i].id)))
    })

    expect replies.count(reply => reply.status() == 200) == 1
    expect replies.count(reply => reply.contains("above themselves")) == 1
  }))
}

test "a disabled boss has left until they're enabled, even if their limit is edited" {
  play(() => {
    Company { ann, bo, cy, fay } = usual_company()
    fay.disable(bo.id)
    fay.place(bo, boss_id: cy.id, limit: 400)
    expect ann.client.send(Server.chain.above_me()).map(it => it.has_left) == [true, false]
    fay.enable(bo.id)
    expect ann.client.send(Server.chain.above_me()).map(it => it.has_left) == [false, false]
  })
}

test "finance gives a boss to someone who left with a day that nobody can decide" with test_tabs {
  play(() => {
    (Company { bo, fay, .. }, di) = (usual_company(), hire("di"))
    _ = di.claim_for(2, [dinner(250)])
    fay.disable(di.id)
    tab = fay.client.open_tab("/chain?person={di.id}")
    tab.type("Boss", "bo")
    tab.click("Save")

    bo.decide(bo.inbox()[0], 250)
    expect fay.client.send(Server.chain.everyone()).all(it => it.id != di.id)
  })
}

test "finance names, changes and removes a stand-in, and the chain shows who it is" with test_tabs {
  play(() => {
    (Company { ann, bo, fay, .. }, di, ed) = (usual_company(), hire("di"), hire("ed"))
    _ = ann.claim_for(2, [dinner(250)])
    tab = fay.client.open_tab("/chain?person={bo.id}")
    tab.type("Stand-in", "di")
    tab.click("Save stand-in")
    expect tab.texts(css(".stand-ins li")) == ["di stands in for bo"]
    expect [bo, di, ed].map(it => it.inbox().size) == [0, 1, 0]
    expect ann.client.open_tab("/").texts(css(".signers small"))
      == ["Signs up to $300.00", "Stand-in: di", "Signs up to $1,000.00"]

    tab.visit("/chain?person={di.id}")
    expect not tab.is_visible("Save stand-in")

    tab.click(css(".stand-ins a"))
    tab.type("Stand-in", "ed")
    tab.click("Save stand-in")
    expect [bo, di, ed].map(it => it.inbox().size) == [0, 0, 1]

    tab.click("Remove stand-in")
    expect not tab.is_visible("Stand-ins") and tab.value("Stand-in") == ""
    expect [bo, di, ed].map(it => it.inbox().size) == [1, 0, 0]
  })
}

test "a stand-in who has left is pointed out, and can be removed after the limit" with test_tabs {
  play(() => {
    (Company { ann, bo, cy, fay }, di) = (usual_company(), hire("di"))
    fay.set_stand_in(bo, di.id)
    fay.disable(di.id)
    fay.place(bo, boss_id: cy.id)
    tab = fay.client.open_tab("/chain?person={bo.id}")
    expect tab.texts(css(".stand-ins li")) == ["di stands in for bo, but has left"]
    expect tab.value("Stand-in") == "di"
    expect ann.client.open_tab("/").is_visible("Stand-in: di, who has left")
    expect tab.is_visible("No days go to bo, so none go to their stand-in.")

    tab.click("Remove stand-in")
    expect fay.client.send(Server.chain.everyone()).all(it => it.id != di.id)
    expect not tab.is_visible("Save stand-in")
  })
}
