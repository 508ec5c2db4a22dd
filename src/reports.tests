import server/scenarios
import ./company { hire, usual_company }
import ./main { play }
import ./report { taxi, trip_on }

with scenarios

test "a trip has to end after it begins, and within 92 days" {
  expect days_of(trip_on(3, 3), []).size == 1
  expect days_of(trip_on(3, 2), []) fails e and e.message.contains("before it begins")
  long = Trip { ..trip_on(1, 1), last_day: time.Date.of(2026, 5, 31) else never }
  expect days_of(long, []).size == 92
  expect days_of(Trip { ..long, last_day: time.Date.of(2026, 6, 1) else never }, []) fails _
}

test "changing a trip's dates never loses an expense" {
  play(() => {
    ann = hire("ann")
    id = ann.draft(2, [taxi(30)])
    ann.change_trip(id, 1, 3)
    expect ann.open(id).days.map(day => day.lines.size) == [0, 1, 0]
    expect ann.change_trip(id, 3, 3) fails e
      and e.message == "You have expenses on 2026-03-02. Move or remove them first."
  })
}

test "nobody else can open or delete a draft, not even finance" {
  play(() => {
    (ann, other) = (hire("ann"), hire("fay", each(:employee, :finance)))
    id = ann.draft(2, [taxi(30)])
    deleting = Server.reports.delete(Seen.of(ann.open(id).summary))
    expect other.open(id) fails e and e.kind is :not_found
    expect other.client.send(deleting) fails e and e.kind is :not_found
    ann.client.send(deleting)
    expect ann.client.send(Server.reports.mine()).is_empty()
  })
}

test "a day that's left out of a trip comes back with no ticks, and the others keep theirs" {
  play(() => {
    ann = usual_company().ann
    id = ann.draft(2, [], last: 5)
    for day in [4, 5] { ann.tick(id, day, :lunch) }
    ann.change_trip(id, 2, 4)
    ann.change_trip(id, 2, 5)
    expect ann.open(id).days.map(day => day.allowance) == [200, 200, 180, 200]
  })
}
