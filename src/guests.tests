// The scenes about "Shared with", where a name may be picked or only typed.
import test_tabs { BrowserTab, css }
import server/scenarios { wait }
import ./company { Company, hire, Person, usual_company }
import ./main { play }
import ./report { dinner }

with scenarios

const choose_from_list = "Choose a colleague from the list, or clear this field."

// Opens the form for a $250 dinner that has no guests, in a new draft whose id it returns too.
fn dinner_form(who: Person, is_editing: Bool) -> (BrowserTab, Text) {
  id = if is_editing { who.draft(2, [dinner(250)]) } else { who.draft(2, []) }
  tab = who.client.open_tab("/reports/{id}")
  if is_editing {
    tab.click("Edit Steakhouse")
  } else {
    tab.click("Add an expense on Monday, Mar 2")
    tab.type("Description", "Steakhouse")
    tab.type("Amount", "250")
    tab.type("Kind", "dinner")
  }

  (tab, id)
}

fn pick(tab: BrowserTab, name: Str) {
  tab.type("Shared with", name)
  tab.click(css("[role=option]", text: name))
}

test "a manager whose whole name is typed, but not picked, doesn't decide that meal"
    with test_tabs {
  play(() => {
    Company { ann, bo, cy, .. } = usual_company()
    (tab, _) = dinner_form(ann, is_editing: each(false, true))
    tab.type("Shared with", "Bo")
    if each(false, true) { tab.press("tab") }
    tab.click("Save expense")
    expect tab.texts(css(".lines .detail")) == ["Dinner with bo"]
    tab.click("Submit")
    expect tab.has_text(css(".route"), "Waiting for cy.") and bo.inbox().is_empty()
    expect bo.decide(cy.inbox()[0], 250) fails e and e.kind is :not_found
  })
}

test "a typed name is listed after those who were picked" with test_tabs {
  play(() => {
    (ann, _) = (usual_company().ann, hire("di"))
    (tab, _) = dinner_form(ann, is_editing: each(false, true))
    pick(tab, "di")
    tab.type("Shared with", "bo")
    tab.click("Save expense")
    expect tab.texts(css(".lines .detail")) == ["Dinner with di, bo"]
  })
}

test "other text stops the form, which keeps what was entered" with test_tabs {
  play(() => {
    ann = usual_company().ann
    (tab, id) = dinner_form(ann, is_editing: each(false, true))
    (before, typed) = (ann.open(id), each("B", "Zed"))
    tab.type("Shared with", typed)
    tab.click("Save expense")
    expect ann.open(id) == before and tab.is_visible(choose_from_list)
    expect [tab.value("Description"), tab.value("Kind"), tab.value("Shared with")]
      == ["Steakhouse", "dinner", typed]

    tab.type("Shared with", "")
    tab.click("Save expense")
    expect ann.open(id).days[0].lines.map(it => it.expense) == [dinner(250)]
    expect tab.count(css("dialog")) == 0
  })
}

test "a typed name isn't taken for either of two colleagues who have it" with test_tabs {
  play(() => {
    var company = usual_company()
    _ = company.bo.second_account(:employee)
    (tab, id) = dinner_form(company.ann, is_editing: false)
    tab.type("Shared with", "bo")
    tab.press_in("Save expense", "enter")
    expect company.ann.open(id).days[0].lines == [] and tab.is_visible(choose_from_list)
  })
}

test "a typed name is kept, though another tab has changed the guests" with test_tabs {
  play(() => {
    Company { ann, cy, .. } = usual_company()
    (tab, id) = dinner_form(ann, is_editing: true)
    tab.type("Shared with", "bo")
    ann.correct(id, ann.open(id).days[0].lines[0].id, 2, dinner(250, [cy.id]))
    wait(2s)
    tab.press_in("Save expense", "enter")
    tab.click(each("Keep mine", "Use theirs"))
    tab.press_in("Save expense", "enter")
    expect tab.texts(css(".lines .detail")) == ["Dinner with cy, bo"]
  })
}

test "a guest who has left stays on their meal, but can't be added to another" with test_tabs {
  play(() => {
    Company { ann, bo, cy, fay } = usual_company()
    id = ann.draft(2, [dinner(250, [bo.id])])
    fay.disable(bo.id)
    tab = ann.client.open_tab("/reports/{id}")
    tab.click("Edit Steakhouse")
    tab.type("Amount", "240")
    tab.click("Save expense")
    expect tab.texts(css(".lines .detail, .amount")) == ["Dinner with bo", "$240.00"]

    before = ann.open(id)
    tab.click("Add an expense on Monday, Mar 2")
    tab.type("Description", "Sandwich")
    tab.type("Amount", "14")
    tab.type("Kind", "lunch")
    tab.press_in("Shared with", "down")
    expect tab.texts(css("[role=option]")) == ["Admin", "cy", "fay"]
    tab.type("Shared with", "bo")
    tab.press_in("Save expense", "enter")
    expect ann.open(id) == before and tab.is_visible(choose_from_list)

    fay.enable(bo.id)
    ann.submit(id)
    expect cy.inbox().map(it => it.day.totals.pending) == [240]
  })
}

type Guest = bo | cy | di

table Words | text: Str | whole_name_of: Guest? {
  nothing   | ""        | none
  spaces    | "  "      | none
  part      | "b"       | none
  stranger  | "Zed"     | none
  two_names | "bo, cy"  | none
  exact     | "bo"      | :bo
  capitals  | "CY"      | :cy
  padded    | " di "    | :di
}

type Gesture =
  | write(Words)
  | pick(Guest)
  | remove_chip
  | tab_away
  | arrow_and_enter
  | change_kind_and_back
  | save_with_no_amount
  | di_leaves

fn chips(tab: BrowserTab) -> List<Text> {
  tab.texts(css(".chip")).map(chip => chip.replace(" ×", ""))
}

// The answer comes from what's on the screen, and not from the gestures.
test "a meal is saved with just those whom the form shows, or isn't saved" (
  gestures: [Gesture; 4],
  is_editing: Bool,
  saves_from_a_field: Bool,
) with test_tabs {
  set_time_limit(5m)
  play(() => {
    (Company { ann, fay, .. }, di) = (usual_company(), hire("di"))
    (tab, id) = dinner_form(ann, is_editing)
    var offered = Set.of(Guest.all)
    for gesture in gestures {
      match gesture {
        :write(words) => tab.type("Shared with", words.text)
        :pick(guest) => if offered.has(guest) and not chips(tab).has(guest.name) {
          pick(tab, guest.name)
        }
        :remove_chip => if chips(tab).size > 0 {
          tab.click(css(".chip:first-of-type .chip-remove"))
        }
        :tab_away => tab.press_in("Shared with", "tab")
        :arrow_and_enter => {
          tab.press_in("Shared with", "down")
          if tab.count(css("[role=option]")) > 0 { tab.press("enter") }
        }
        :change_kind_and_back => for kind in ["other", "lunch"] { tab.type("Kind", kind) }
        :save_with_no_amount => {
          tab.type("Amount", "")
          tab.press("enter")
          tab.type("Amount", "250")
        }
        :di_leaves => {
          fay.disable(di.id)
          _ = offered.swap_remove(:di)
          wait(1s)
        }
      }
    }

    (before, left) = (ann.open(id), tab.value("Shared with"))
    var shown = Set.of(chips(tab))
    tab.press_in(if saves_from_a_field { "Description" } else { "Save expense" }, "enter")

    named = Words.all.first_where(it => it.text == left)?.whole_name_of
    if named is some(guest) and offered.has(guest) {
      shown.add(guest.name)
    } else if not left.is_blank() {
      expect ann.open(id) == before and tab.is_visible(choose_from_list)
      return
    }

    expect tab.count(css("dialog")) == 0
    expect ann.open(id).days[0].lines[0].shared_with.map(it => it.name).sorted()
      == shown.keys().sorted()
  })
}
