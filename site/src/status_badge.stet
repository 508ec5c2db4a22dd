// Where a report has got to.
import ../../src/shown { Status }

pub view StatusBadge(status: Status) {
  match status {
    :draft => <span class="badge">"Draft"</span>
    :waiting => <span class="badge warning">"With a manager"</span>
    :stuck => <span class="badge danger">"Needs an approver"</span>
    :settled => <span class="badge success">"Decided"</span>
    :being_paid => <span class="badge hue-4">"Being paid"</span>
    :repaid => <span class="badge primary">"Repaid"</span>
  }
}
