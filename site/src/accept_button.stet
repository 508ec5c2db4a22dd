// The button behind Accept and "Accept all". Someone else's action can move a claim under the
// pointer just before a click, and a decision is final. So for a second after that, its button
// decides nothing. This measures the buttons, since even a change further down can move one, by
// making the page too short for how far it's scrolled.
import browser
import calls
import ../../src/approvals { Exception, SeenDay }

const time_to_notice = 1s

// What one change to the list did to its buttons, each of which is known by its `claim_key`.
data ListChange { removed: List<Text>, added: List<Text>, moved: Set<Text> }

// These outlast the screen, which starts over if Back has shown it with a list that's out of date.
var recent = Deque<ListChange>()
var decided_here = Set<Text>()

// "Accept all" has no `line_id`.
pub view AcceptButton(which: SeenDay, line_id: Str = "", on.accept, children: view(), ...button) {
  live claim_id = claim_key(which, line_id)

  // Stet drops some such clicks itself, and `pointerup` then says that it's the list that changed.
  <button
    data-claim={@claim_id}
    on.pointerup={check_not_moved(@claim_id)}
    on.click={
      check_not_moved(@claim_id)
      await on.accept()
    }
    ...
  >
    children()
  </button>
}

fn claim_key(which: SeenDay, line_id: Str = "") -> Text {
  "{which.report_id} {which.revision} {which.date} {line_id}"
}

pub view WatchAcceptButtons(waiting: List<Exception>) {
  // This task is stopped just before a change is drawn.
  task watch_changes {
    restart on waiting

    on_exit(() => record_change(button_tops()))
    await until false
  }

  // If the screen starts over, it's too late to measure the old one, so every button counts as new.
  task watch_leaving {
    on_exit(() => record_change(Map()))
    await until false
  }
}

action record_change(before: Map<Text, F64>) {
  overlap if running

  await next_draw()
  after = button_tops()
  @recent.push_back(ListChange {
    removed: before.keys().filter(key => not after.has(key)),
    added: after.keys().filter(key => not before.has(key)),
    moved: Set.of(after.keys().filter(key => before.get(key) != after.get(key))),
  })

  // A long list takes a while to show, so the second begins once it has.
  _ = await Window.next_frame()
  await sleep(time_to_notice)
  _ = @recent.pop_front()
}

fn button_tops() -> Map<Text, F64> {
  var tops = Map<Text, F64>()
  for button in document.query_selector_all("[data-claim]") {
    element = button.as<Element>() else continue
    tops[element.get_attribute("data-claim") else ""] = element.get_bounding_client_rect().top
  }

  tops
}

// Call this once a decision is saved. A refused one mustn't count, since it's then someone else
// who has taken those lines away.
pub fn note_decided(which: SeenDay, line_ids: [Text]) {
  @decided_here.add(claim_key(which))
  for id in line_ids { @decided_here.add(claim_key(which, id)) }
}

fn check_not_moved(key: Str) {
  for change in @recent {
    if change.moved.has(key) and not is_own(change) {
      fail calls.invalid("The list has changed, so nothing was decided. Check it and try again.")
    }
  }
}

// Whether all that it did was to take away what the manager had decided.
fn is_own(change: ListChange) -> Bool {
  change.added.is_empty()
    and not change.removed.is_empty()
    and change.removed.all(key => @decided_here.has(key))
}
