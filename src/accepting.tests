// The scenes about an Accept that's pressed just as the list changes. They run in Chromium.
import test_tabs { BoundingBox, BrowserTab, css }
import server/scenarios { wait }
import ../share/trip { Expense }
import ./company { Company, hire, Person, usual_company }
import ./main { play }
import ./report { taxi }
import ./approvals

with scenarios

const list_changed = "The list has changed, so nothing was decided. Check it and try again."

// Di reports to Bo, as Ann does.
fn hire_di(company: Company) -> Person {
  di = hire("di")
  company.fay.place(di, boss_id: company.bo.id)
  di
}

fn point_at_middle(tab: BrowserTab, box: BoundingBox) {
  frame = tab.bounding_box(css("main"))
  (x, y) = (box.x + box.width / 2.0, box.y + box.height / 2.0)
  tab.point_at(css("main"), x - frame.x, y - frame.y)
}

// Clicks whatever is now where that box was.
fn click_where(tab: BrowserTab, box: BoundingBox) {
  point_at_middle(tab, box)
  tab.pointer_down()
  tab.pointer_up()
}

// `becomes_true` looks too seldom to time a click from.
fn wait_for_screen(is_shown: fn() -> Bool) {
  for _ in 0..200 {
    if is_shown() { return }
    wait(20ms)
  }

  panic("the screen didn't change")
}

test "a click that was meant for Ann's claim doesn't accept Di's, which took its place"
    with test_tabs {
  play(() => {
    company = usual_company()
    (ann, di, is_whole_day) = (company.ann, hire_di(company), each(false, true))
    anns = ann.claim_for(2, if is_whole_day { [taxi(200), taxi(50)] } else { [taxi(250)][..] })
    dis = di.claim_for(2, if is_whole_day { [taxi(200), taxi(99)] } else { [taxi(299)][..] })
    tab = company.bo.client.open_tab("/approvals")
    button = if is_whole_day { css(".day footer button") } else { "Accept Taxi" }
    aimed_at = tab.bounding_boxes(button)[0]

    if each(true, false) { point_at_middle(tab, aimed_at) }
    ann.take_back(anns)
    wait_for_screen(() => tab.texts(css(".claimant h2")) == ["di"])
    wait(each(100ms, 800ms))
    click_where(tab, aimed_at)
    expect di.open(dis).summary.totals.pending == 299
    expect tab.is_visible(list_changed)

    wait(2s)
    tab.click(button)
    expect di.open(dis).summary.totals.approved == 299
  })
}

// Submits two taxis that need Bo, and are called "{name} 1" and "{name} 2".
fn two_taxis(who: Person, day: Int, name: Str) -> Text {
  who.claim_for(day, [1, 2].map(n => Expense { ..taxi(120), description: "{name} {n}" }))
}

// Returns the descriptions of the lines that they've decided.
fn lines_decided_by(manager: Person) -> List<Text> {
  days = manager.inbox() + manager.client.send(Server.approvals.decided())
  lines = days.flat_map(it => it.day.lines).filter(line => line.decision is not none)
  lines.map(line => Text(line.expense.description))
}

type Happening = first_goes | second_goes | last_goes | one_comes | all_are_replaced | a_note_comes

test "whatever others do, a click accepts what it was aimed at, or nothing" with test_tabs {
  set_time_limit(2m)
  play(() => {
    company = usual_company()
    (Company { ann, bo, fay, .. }, di) = (copy company, hire_di(company))
    (owners, names) = ([ann, di, di, di], ["A", "B", "C", "D"])
    ids = List.filled_by(4, i => two_taxis(owners[i], 2 + i, names[i]))
    tab = bo.client.open_tab("/approvals")
    is_scrolled = each(false, true)
    if is_scrolled { tab.scroll_by(css("h1"), 0.0, 9_000.0) }
    target = "{if is_scrolled { "C" } else { each("A", "B") }} 2"
    aimed_at = tab.bounding_box("Accept {target}")

    before = tab.screen()
    match each(Happening.all) {
      :first_goes => ann.take_back(ids[0])
      :second_goes => di.take_back(ids[1])
      :last_goes => di.take_back(ids[3])
      :one_comes => _ = two_taxis(ann, 9, "E")
      :all_are_replaced => {
        for i, id in ids { owners[i].take_back(id) }
        for i in 0..4 { _ = two_taxis(di, 10 + i, "New {names[i]}") }
      }
      :a_note_comes => {
        fay.place(fay, boss_id: bo.id)
        fay.place(ann, boss_id: fay.id)
      }
    }

    wait_for_screen(() => tab.screen() != before)
    wait(800ms)
    has_stayed =
      tab.is_visible("Accept {target}") and tab.bounding_box("Accept {target}") == aimed_at
    click_where(tab, aimed_at)
    expect lines_decided_by(bo) == if has_stayed { [target] } else { List<Text>() }
  })
}

test "a manager's own decision doesn't hold up their next, unless more changed with it"
    with test_tabs {
  play(() => {
    company = usual_company()
    (Company { ann, bo, .. }, di) = (copy company, hire_di(company))
    ids = [two_taxis(ann, 2, "A"), two_taxis(ann, 3, "B"), two_taxis(di, 4, "C")]
    tab = bo.client.open_tab("/approvals")
    first = tab.bounding_boxes(css(".day footer button"))[0]

    // His click is still on its way when Ann takes back that report, or the next.
    taken_back: Int? = each(none, some(0), some(1))
    tab.set_network(:late_request(500ms))
    click_where(tab, first)
    if taken_back is some(at) { ann.take_back(ids[at]) }
    wait(1.1s)
    tab.click(css(".exception:first-of-type .day footer button"))
    expect lines_decided_by(bo).sorted().join(", ") == match taken_back {
      none => "A 1, A 2, B 1, B 2"
      some(0) => ""
      else => "A 1, A 2"
    }
  })
}

test "a claim that moves just after Back isn't accepted either" with test_tabs {
  play(() => {
    company = usual_company()
    (Company { ann, bo, .. }, di) = (copy company, hire_di(company))
    (anns, _) = (two_taxis(ann, 2, "A"), two_taxis(di, 2, "B"))
    tab = bo.client.open_tab("/approvals")
    aimed_at = tab.bounding_box("Accept A 1")
    tab.click("Allowance")
    ann.take_back(anns)
    tab.set_network(:offline)
    tab.back()
    expect tab.texts(css(".claimant h2")) == ["ann", "di"]
    tab.set_network(:ok)
    wait_for_screen(() => tab.texts(css(".claimant h2")) == ["di"])
    wait(800ms)
    click_where(tab, aimed_at)
    expect lines_decided_by(bo) == [] and tab.is_visible(list_changed)
  })
}
