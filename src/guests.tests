// The scenes about "Shared with", where a name may be picked or only typed.
import test_tabs { BrowserTab, css }
import server/scenarios
import ./approvals { deciding }
import ./company { Company, hire, Person, usual_company }
import ./main { play }
import ./report { dinner }

with scenarios

const choose_from_list = "Choose a colleague from the list, or clear this field."

// Opens the form for a $250 dinner that has no guests, in a new draft whose id it returns too.
fn dinner_form(who: Person, is_editing: Bool) -> (BrowserTab, Text) {
  id = if is_editing { who.draft(2, [dinner(250)]) } else { who.draft(2, []) }
  tab = who.client.open_tab("/reports/{id}")
  if is_editing {
    tab.click("Edit Steakhouse")
  } else {
    tab.click("Add an expense on Tuesday, Feb 2")
    tab.type("Description", "Steakhouse")
    tab.type("Amount", "250")
    tab.type("Kind", "dinner")
  }

  (tab, id)
}

fn pick(tab: BrowserTab, name: Str) {
  tab.type("Shared with", name)
  tab.click(css("[role=option]", text: name))
}

test "a manager whose whole name is typed, but not picked, doesn't decide that meal"
    with test_tabs {
  play(() => {
    Company { ann, bo, cy, .. } = usual_company()
    (tab, _) = dinner_form(ann, is_editing: each(false, true))
    tab.type("Shared with", "Bo")
    if each(false, true) { tab.press("tab") }
    tab.click("Save expense")
    expect tab.texts(css(".lines .detail")) == ["Dinner with bo"]
    tab.click("Submit")
    expect tab.has_text(css(".route"), "Waiting for cy.") and bo.inbox().is_empty()
    expect bo.client.send(deciding(cy.inbox()[0], 250)) fails e and e.kind is :not_found
  })
}

test "a typed name is listed after those who were picked" with test_tabs {
  play(() => {
    (ann, _) = (usual_company().ann, hire("di"))
    (tab, _) = dinner_form(ann, is_editing: each(false, true))
    pick(tab, "di")
    tab.type("Shared with", "bo")
    tab.click("Save expense")
    expect tab.texts(css(".lines .detail")) == ["Dinner with di, bo"]
  })
}

test "other text stops the form, which keeps what was entered" with test_tabs {
  play(() => {
    ann = usual_company().ann
    (tab, id) = dinner_form(ann, is_editing: each(false, true))
    (before, typed) = (ann.open(id), each("B", "Zed"))
    tab.type("Shared with", typed)
    tab.click("Save expense")
    expect ann.open(id) == before and tab.is_visible(choose_from_list)
    expect [tab.value("Description"), tab.value("Kind"), tab.value("Shared with")]
      == ["Steakhouse", "dinner", typed]

    tab.type("Shared with", "")
    tab.click("Save expense")
    expect ann.open(id).days[0].lines.map(it => it.expense) == [dinner(250)]
    expect tab.count(css("dialog")) == 0
  })
}
