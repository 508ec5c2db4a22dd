// Says who is to decide a day's lines that need a manager, and why anyone nearer was skipped.
import icons { Icon }
import ../../src/shown { Route, Skip }
import ./format { dollars }

pub view RouteNote(route: Route, is_draft: Bool, waits_for_reader: Bool) {
  if waits_for_reader and route.skipped.is_empty() { return }
  <p class="route" class.stuck={route.approver is none}>
    <Icon name={icons.corner_right_up}/>
    <span>
      if waits_for_reader {
        <strong>"Skipped:"</strong>
      } else {
        <strong>
          match route.approver {
            some(name) => if is_draft {
              "This day will go to {name}."
            } else {
              "Waiting for {name}."
            }
            none => "Nobody up the chain can decide this day until finance changes a boss or a limit."
          }
        </strong>
      }
      for i, skip in route.skipped key i { " {skip_text(skip)}" }
    </span>
  </p>
}

fn skip_text(skip: Skip) -> Text {
  match skip.obstacle {
    :own_claim => "{skip.name} can't decide their own claim."
    :has_left => "{skip.name} has left."
    :shared_meal => "{skip.name} shared a meal."
    :no_limit => "{skip.name} has no signing limit."
    :limit_too_low(limit) => "{skip.name} only signs up to {dollars(limit)}."
    :has_stand_in => "{skip.name} has a stand-in too."
  }
}
