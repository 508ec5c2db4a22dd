// Where a report has got to.
import ../../share/status { Status }

pub view StatusBadge(status: Status) { <span class="badge {tone(status)}">{status.label}</span> }

table tone(status: Status) -> Literal {
  :draft      => ""
  :waiting    => "warning"
  :stuck      => "danger"
  :settled    => "success"
  :being_paid => "hue-4"
  :repaid     => "primary"
}
