import calls { Edit }
import tasks
import server/scenarios { wait }
import ../share/allowance { march, Rates, usual_rates }
import ../share/trip { Trip }
import ./company { Company, usual_company }
import ./expenses { Entry }
import ./main { play }
import ./report { taxi, trip_on }
import ./reports

with scenarios

test "a report isn't submitted if it's empty, has no rates, or has changed since it was seen" {
  play(() => {
    Company { ann, fay, .. } = usual_company()
    expect ann.submit(ann.draft(2, [])) fails e and e.message.contains("at least one expense")

    id = ann.draft(2, [taxi(30)])
    seen = Seen.of(ann.open(id).summary)
    ann.tick(id, 2, :lunch)
    expect ann.client.send(Server.submitting.submit(seen)) fails e and e.code == "changed_elsewhere"

    fay.remove_rates(1)
    expect ann.submit(id) fails e and e.message.contains("set an allowance for 2026-03-02")
  })
}

test "a trip can be claimed once its last day has begun somewhere" {
  play(() => {
    ann = usual_company().ann
    (yesterday, tomorrow) = (time.date(Clock.now() - 24h), time.date(Clock.now() + 24h))
    trip = Trip { ..trip_on(2, 2), first_day: yesterday, last_day: tomorrow }
    id = ann.client.send(Server.reports.start(trip))
    _ = ann.client.send(Server.expenses.add(id, Entry { date: yesterday, expense: taxi(30) }))
    expect ann.submit(id) fails e and e.message.contains("last day of the trip")
    wait(1h)
    ann.submit(id)
  })
}

test "a submitted report keeps its rates and its lines until it's taken back" {
  play(() => {
    Company { ann, fay, .. } = usual_company()
    id = ann.claim_for(2, [taxi(150)])
    fay.add_rates(2, Rates { ..usual_rates, daily: 100 })
    expect fay.open(id).summary.totals.approved == 150

    (line_id, entry) =
      (ann.open(id).days[0].lines[0].id, Entry { date: march(2), expense: taxi(150) })
    replies = [
      ann.client.post_call(Server.expenses.add(id, entry)),
      ann.client.post_call(Server.expenses.update(id, line_id, Edit.of(entry, entry))),
      ann.client.post_call(Server.expenses.remove(id, line_id, Seen.of(entry.expense))),
      ann.client.post_call(Server.expenses.set_provided(id, march(2), :lunch, true)),
      ann.client.post_call(Server.reports.change_trip(id, Edit.of(trip_on(2, 2), trip_on(2, 3)))),
      ann.client.post_call(Server.reports.delete(Seen.of(ann.open(id).summary))),
    ]
    expect replies.all(reply => reply.contains("has been submitted"))

    taking_back = Server.submitting.take_back(Seen.of(ann.open(id).summary))
    expect fay.client.send(taking_back) fails e and e.kind is :not_found
    ann.client.send(taking_back)
    expect ann.open(id).summary.totals.pending == 150
    expect fay.open(id) fails e and e.kind is :not_found
    ann.submit(id)
  })
}

test "of two reports for one day that are submitted at once, only one is taken" {
  play(() => {
    Company { ann, bo, .. } = usual_company()
    _ = bo.claim_for(2, [taxi(150)])
    drafts = [taxi(150), taxi(160)].map(fare => ann.open(ann.draft(2, [fare])).summary)
    replies = simulate(only: [], () => {
      tasks.map_index(2, i => ann.client.post_call(Server.submitting.submit(Seen.of(drafts[i]))))
    })

    expect replies.count(reply => reply.status() == 200) == 1
    expect replies.count(reply => reply.contains("already claimed 2026-03-02")) == 1
  })
}

test "a meal that's ticked in one report can't be left out of another for that day" {
  play(() => {
    ann = usual_company().ann
    (ticking, claiming) = (ann.draft(2, [taxi(30)]), ann.draft(3, [taxi(195)]))
    ann.change_trip(ticking, 2, 3)
    ann.tick(ticking, 3, :breakfast)

    (first, second) = if each(true, false) { (ticking, claiming) } else { (claiming, ticking) }
    ann.submit(first)
    expect ann.submit(second) fails e and e.message.contains("2026-03-03")

    ann.take_back(first)
    ann.tick(claiming, 3, :breakfast)
    for id in [first, second] { ann.submit(id) }
    expect ann.open(claiming).summary.totals.pending == 195
  })
}
