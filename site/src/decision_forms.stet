// How a manager accepts or reduces a line.
import calls
import icons { Icon }
import widgets/dialog
import widgets/toasts
import ../../share/money { Amount }
import ../../share/trip { Expense, Reason }
import ../../src/approvals { Exception, SeenDay }
import ../../src/shown { ShownLine }
import ./accept_button { AcceptButton, note_decided }
import ./format { dollars }
import ./layout { Field, MoneyField }

data Verdict { approved: Amount, reason: Reason }

pub view DecisionButtons(which: SeenDay, line: ShownLine) {
  live decision = calls.deciding_on(which)
  live name = line.expense.description
  var is_reducing = false

  fn decide(verdict: Verdict) {
    notice: Text = "Approved {dollars(verdict.approved)} for “{@name}”."
    await Server.approvals.decide(@decision.seen, line.id, verdict.approved, verdict.reason)
    note_decided(which, [line.id])
    toasts.show(notice)
  }

  <AcceptButton
    which={which}
    line_id={line.id}
    class="small"
    aria-label="Accept {@name}"
    on.accept={await decide(Verdict { approved: line.expense.amount, reason: "" })}
  >
    <Icon name={icons.check}/>"Accept"
  </AcceptButton>
  <button class="small ghost" aria-label="Reduce {@name}" on.click={@is_reducing = true}>
    "Reduce"
  </button>
  if @is_reducing {
    <ReduceDialog
      expense={line.expense}
      on.reduce={await decide(value)}
      on.close={@is_reducing = false}
    />
  }
}

view ReduceDialog(expense: Expense, on.reduce: Verdict, on.close) {
  <dialog.Dialog aria-label="Reduce an expense" on.close={on.close()}>
    <form on.submit={await on.reduce(form)}>
      <hgroup>
        <h2>"Reduce “{expense.description}”"</h2>
        <p>
          "{dollars(expense.amount)} is claimed. To refuse all of it, enter 0. A decision is final."
        </p>
      </hgroup>
      <MoneyField label="Amount to approve" name="approved" required/>
      <Field label="Reason" name="reason" placeholder="The employee will see this" required/>
      <footer>
        <button type="button" on.click={on.close()}>"Cancel"</button>
        <button class="primary">"Save decision"</button>
      </footer>
    </form>
  </dialog.Dialog>
}

pub view AcceptRestButton(exception: Exception) {
  live decision = calls.deciding_on(exception.which)
  live amount = dollars(exception.day.totals.pending)

  <AcceptButton
    which={exception.which}
    class="small primary"
    on.accept={
      notice: Text = "Approved {@amount} for {exception.employee}."
      await Server.approvals.accept_rest(@decision.seen)
      note_decided(exception.which, exception.day.lines.map(line => line.id))
      toasts.show(notice)
    }
  >
    <Icon name={icons.check_check}/>"Accept all {@amount}"
  </AcceptButton>
}
