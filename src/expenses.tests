import server/scenarios { kill, start }
import ../share/allowance { february }
import ./company { Company, hire, usual_company }
import ./main { play }
import ./report { dinner, taxi }

with scenarios

test "an expense is added once, even if it's sent again after a restart" {
  play(() => {
    ann = hire("ann")
    id = ann.draft(2, [])
    same_call = ann.client.with_header("idempotency-key", "k1")
    adding = Server.expenses.add(id, Entry { date: february(2), expense: taxi(30) })
    _ = same_call.send(adding)
    kill()
    start([])
    _ = same_call.send(adding)
    expect ann.open(id).summary.totals.claimed == 30
  })
}

test "an expense has to be on the trip, and only a meal is shared, with real colleagues" {
  play(() => {
    Company { ann, bo, .. } = usual_company()
    outside = Entry { date: february(3), expense: taxi(30) }
    expect ann.client.send(Server.expenses.add(ann.draft(2, []), outside)) fails e
      and e.message == "That day isn't part of this trip."
    expect ann.draft(2, [Expense { ..taxi(30), shared_with: [bo.id] }]) fails e
      and e.message == "Only a meal can be shared."
    for meal in [dinner(30, ["nobody"]), dinner(30, [ann.id]), dinner(30, [bo.id, bo.id])] {
      expect ann.draft(2, [meal]) fails e and e.message.contains("Choose each colleague once")
    }

    expect ann.draft(2, List.filled(51, taxi(1))) fails e and e.message.contains("at most 50")
  })
}
