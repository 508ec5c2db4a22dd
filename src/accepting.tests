// The scenes about an Accept that's pressed just as the list changes. They run in Chromium.
import test_tabs { BoundingBox, BrowserTab, css }
import server/scenarios { becomes_true, wait }
import ../share/trip { Expense }
import ./company { Company, hire, Person, usual_company }
import ./main { play }
import ./report { taxi }

with scenarios

const list_changed = "The list has changed, so nothing was decided. Check it and try again."

// Di reports to Bo, as Ann does.
fn hire_di(company: Company) -> Person {
  di = hire("di")
  company.fay.place(di, boss_id: company.bo.id)
  di
}

// Clicks whatever is now where that box was.
fn click_where(tab: BrowserTab, box: BoundingBox) {
  frame = tab.bounding_box(css("main"))
  (x, y) = (box.x + box.width / 2.0, box.y + box.height / 2.0)
  tab.point_at(css("main"), x - frame.x, y - frame.y)
  tab.pointer_down()
  tab.pointer_up()
}

test "a click that was meant for Ann's claim doesn't accept Di's, which took its place"
    with test_tabs {
  play(() => {
    company = usual_company()
    (ann, di, is_whole_day) = (company.ann, hire_di(company), each(false, true))
    anns = ann.claim_for(2, if is_whole_day { [taxi(200), taxi(50)] } else { [taxi(250)][..] })
    dis = di.claim_for(2, if is_whole_day { [taxi(200), taxi(99)] } else { [taxi(299)][..] })
    tab = company.bo.client.open_tab("/approvals")
    button = if is_whole_day { css(".day footer button") } else { "Accept Taxi" }
    aimed_at = tab.bounding_boxes(button)[0]

    ann.take_back(anns)
    expect becomes_true(5s, () => tab.texts(css(".claimant h2")) == ["di"])
    wait(each(100ms, 800ms))
    click_where(tab, aimed_at)
    expect di.open(dis).summary.totals.pending == 299 and tab.is_visible(list_changed)

    wait(2s)
    tab.click(button)
    expect di.open(dis).summary.totals.approved == 299
  })
}
