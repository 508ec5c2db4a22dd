import calls { Edit, Seen }
import tasks
import test_tabs { css }
import server/scenarios { kill, start }
import ../share/money { Totals }
import ../share/trip { Expense }
import ./company { Company, Person, usual_company }
import ./main { play }
import ./report { dinner, hotel, taxi, ticket }
import ./submitting

with scenarios

test "a stay has a night or more, checks out within the trip, and shares no night" {
  play(() => {
    ann = usual_company().ann
    id = ann.draft(2, [hotel(447, 3)], last: 5)
    before = ann.open(id)
    line_id = before.days[0].lines[0].id
    late = "The stay from 2026-03-02 would check out after the trip ends on 2026-03-05."
    edits: List<(Int, Nights?, Text)> = [
      (2, none, "A stay has one night or more."),
      (2, 4, late),
      (2, Int.max_value(), late),
      (3, 3, late.replace("03-02", "03-03")),
    ]
    for (day, nights, refusal) in edits {
      expect ann.correct(id, line_id, day, hotel(447, nights)) fails e and e.message == refusal
    }

    expect ann.spend(id, 4, hotel(100, 1)) fails e
      and e.message == "Another stay in this report already has the night of 2026-03-04."
    expect ann.change_trip(id, 2, 4) fails e and e.message == late.replace("03-05", "03-04")
    expect ann.open(id) == before

    ann.correct(id, line_id, 2, hotel(447, 2))
    _ = ann.spend(id, 4, hotel(100, 1))
  })
}

test "a refusal names the first shared night, in whatever order the stays were entered" {
  play(() => {
    ann = usual_company().ann
    id = ann.draft(2, [], later: [(4, hotel(100, 1)), (3, hotel(100, 1))], last: 5)
    expect ann.spend(id, each(2, 3), hotel(100, 2)) fails e and e.message.contains("2026-03-03")
    expect ann.spend(id, 2, hotel(100, 3)) fails e and e.message.contains("2026-03-03")
  })
}

test "new lodging needs nights, and nothing else has any" {
  play(() => {
    ann = usual_company().ann
    id = ann.draft(2, [], last: 5)
    expect ann.spend(id, 2, hotel(100, none)) fails e and e.message.contains("one night or more")
    expect ann.spend(id, 2, Expense { ..taxi(30), nights: 1 }) fails e
      and e.message == "Only lodging has nights."

    expect ann.correct(id, ann.spend(id, 2, taxi(30)), 2, hotel(30, none)) fails e
      and e.message.contains("one night or more")
  })
}

test "an employee enters a stay's nights, which go if it becomes another kind" with test_tabs {
  play(() => {
    ann = usual_company().ann
    id = ann.draft(2, [], last: 5)
    tab = ann.client.open_tab("/reports/{id}")
    tab.click("Add an expense on Monday, Mar 2")
    expect not tab.is_visible("Nights")
    tab.type("Description", "Hotel")
    tab.type("Amount", "447")
    tab.type("Kind", "lodging")
    tab.type("Nights", "0")
    tab.click("Save expense")
    expect tab.is_visible("Enter one night or more.")
    tab.type("Nights", "4")
    tab.click("Save expense")
    expect tab.has_text(css("dialog"), "would check out after the trip ends")
    tab.type("Nights", "3")
    tab.click("Save expense")
    expect ann.open(id).days[0].lines[0].expense == hotel(447, 3)

    tab.click("Edit Hotel")
    expect tab.value("Nights") == "3" and tab.value("First night") == "2026-03-02"
    tab.type("Kind", "other")
    tab.click("Save expense")
    expect ann.open(id).days[0].lines[0].expense == Expense { ..hotel(447, none), category: :other }
  })
}

test "a night that's in one submitted report is refused in another, even after a restart" {
  play(() => {
    Company { ann, bo, .. } = usual_company()
    first = ann.draft(2, [hotel(447, 3)], last: 5)
    ann.submit(first)
    second = ann.draft(4, [hotel(200, 2)], last: 6)
    refusal = "You've already claimed the night of 2026-03-04 in another report."
    expect ann.submit(second) fails e and e.message == refusal
    kill()
    start([])
    expect ann.submit(second) fails e and e.message == refusal
    bo.submit(bo.draft(2, [hotel(447, 3)], last: 5))

    if each(true, false) {
      ann.submit(ann.draft(4, [], later: [(5, hotel(100, 1))], last: 6))
    } else {
      ann.take_back(first)
      ann.submit(second)
      expect ann.submit(first) fails e and e.message == refusal
    }
  })
}

test "the first shared night is named, even if a day is claimed twice too" {
  play(() => {
    ann = usual_company().ann
    ann.submit(ann.draft(2, [taxi(30)], later: [(3, hotel(200, 2))], last: 5))
    expect ann.submit(ann.draft(2, [hotel(447, 3)], last: 5)) fails e
      and e.message.contains("the night of 2026-03-03")
  })
}

test "of two reports for one night that are submitted at once, only one is taken" {
  play(() => {
    ann = usual_company().ann
    drafts =
      [2, 3].map(day => ann.open(ann.draft(2, [], later: [(day, hotel(200, 2))], last: 5)).summary)
    replies = simulate(only: [], () => {
      tasks.map_index(2, i => ann.client.post_call(Server.submitting.submit(Seen.of(drafts[i]))))
    })

    expect replies.count(reply => reply.status() == 200) == 1
    expect replies.count(reply => reply.contains("the night of 2026-03-03")) == 1
  })
}

// Writes a draft for March 10 to 12, whose last day has a $12 breakfast and a provided lunch.
fn ending_with_breakfast(who: Person) -> Text {
  breakfast = Expense { category: :breakfast, description: "Bagel", amount: 12 }
  id = who.draft(10, [], later: [(12, breakfast)], last: 12)
  who.tick(id, 12, :lunch)
  id
}

test "a stay can begin on a day that another report claims, whichever is submitted first" {
  play(() => {
    Company { ann, cy, fay, .. } = usual_company()
    (first, is_over) = (ending_with_breakfast(ann), each(false, true))
    second = ann.draft(12, [hotel(if is_over { 320 } else { 280 }, 2)], last: 14)
    for id in each([first, second], [second, first]) {
      ann.submit(id)
      if id == first {
        fay.start_payment(id)
        fay.mark_repaid(id)
      }
    }

    kill()
    start([])
    expect ann.open(first).summary.totals == Totals { claimed: 12, approved: 12 }
    expect ann.open(second).summary.totals
      == if is_over {
        Totals { claimed: 320, pending: 320 }
      } else {
        Totals { claimed: 280, approved: 280 }
      }

    expect cy.inbox().map(it => it.which.report_id) == if is_over { [second] } else { List<Text>() }
  })
}

test "any other line beside that stay still claims the day, and the stay claims its night" {
  play(() => {
    ann = usual_company().ann
    ann.submit(ending_with_breakfast(ann))
    beside = ann.draft(12, [hotel(280, 2), each(taxi(20), ticket(100))], last: 14)
    expect ann.submit(beside) fails e
      and e.message
        == "You've already claimed 2026-03-12 in another report. A day's expenses go in one report."

    ann.submit(ann.draft(12, [hotel(280, 2)], last: 14))
    expect ann.submit(ann.draft(12, [hotel(100, 1)], last: 13)) fails e
      and e.message == "You've already claimed the night of 2026-03-12 in another report."
  })
}

test "two reports' lines for one date each go to a manager on their own" {
  play(() => {
    Company { ann, bo, cy, .. } = usual_company()
    is_shared = each(false, true)
    meal = if is_shared { dinner(250, [bo.id]) } else { dinner(250) }
    ann.submit(ann.draft(10, [], later: [(12, meal)], last: 12))
    ann.submit(ann.draft(12, [hotel(290, 1)], last: 13))
    expect bo.inbox().map(it => it.day.totals.pending).last() == 290
    expect [bo, cy].map(it => it.inbox().size) == if is_shared { [1, 1] } else { [2, 0] }
  })
}
