// Says who is to decide a day's lines that need a manager, and why anyone nearer was skipped.
import icons { Icon }
import ../../src/shown { ShownRoute, ShownSkip }
import ./format { dollars }

pub view RouteNote(route: ShownRoute, is_draft: Bool, waits_for_reader: Bool) {
  lead = if waits_for_reader { lead_for_approver(route) } else { lead_for_others(route, is_draft) }

  if lead.is_empty() { return }
  <p class="route" class.stuck={route.approver is none}>
    <Icon name={icons.corner_right_up}/>
    <span>
      <strong>{lead}</strong>
      for i, skip in route.skipped key i { " {skip_text(skip)}" }
    </span>
  </p>
}

fn lead_for_approver(route: ShownRoute) -> Text {
  var parts = List<Text>()
  if route.standing_in_for is some(manager) { parts.push("You're standing in for {manager}.") }
  if not route.skipped.is_empty() { parts.push("Skipped:") }
  parts.join(" ")
}

fn lead_for_others(route: ShownRoute, is_draft: Bool) -> Text {
  var who = route.approver
    else return "Nobody up the chain can decide this day until finance changes a boss, a limit or a stand-in."
  if route.standing_in_for is some(manager) { who.add(", standing in for {manager}") }
  if is_draft { "This day will go to {who}." } else { "Waiting for {who}." }
}

fn skip_text(skip: ShownSkip) -> Text {
  who: Text = if skip.is_stand_in { "{skip.name}'s stand-in" } else { skip.name }
  match skip.obstacle {
    :own_claim => "{who} can't decide their own claim."
    :has_left => "{who} has left."
    :shared_meal => "{who} shared a meal."
    :no_limit => "{who} has no signing limit."
    :limit_too_low(limit) => "{who} only signs up to {dollars(limit)}."
    :has_stand_in => "{who} has a stand-in too."
  }
}
