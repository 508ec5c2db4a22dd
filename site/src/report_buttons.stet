// What can be done to a whole report.
import calls
import icons { Icon }
import router
import widgets/dialog
import ../../src/repayments { Offer }
import ../../src/reports
import ../../src/shown { Summary }
import ../../src/submitting
import ./format { dollars }
import ./trip_forms { TripEditor }

pub view DraftButtons(summary: Summary) {
  live decision = calls.deciding_on(summary)
  var is_editing = false

  <button
    class="ghost"
    on.click={
      if await dialog.confirm(
        "Delete this report and its expenses?",
        accept: "Delete report",
        is_destructive: true,
      ) {
        await Server.reports.delete(@decision.seen)
        router.replace("/")
      }
    }
  >
    <Icon name={icons.trash_2}/>"Delete"
  </button>
  <button class="ghost" on.click={@is_editing = true}>
    <Icon name={icons.pencil}/>"Edit trip"
  </button>
  if @is_editing {
    <TripEditor id={summary.id} trip={summary.trip} on.close={@is_editing = false}/>
  }
}

pub view SubmitButton(summary: Summary) {
  live decision = calls.deciding_on(summary)

  <button class="primary" on.click={await Server.submitting.submit(@decision.seen)}>
    <Icon name={icons.send}/>"Submit"
  </button>
}

pub view TakeBackButton(summary: Summary) {
  live decision = calls.deciding_on(summary)

  <button on.click={await Server.submitting.take_back(@decision.seen)}>
    <Icon name={icons.undo_2}/>"Take back to edit"
  </button>
}

pub view PaymentButtons(summary: Summary, offer: Offer, is_in_row: Bool = false) {
  live decision = calls.deciding_on(summary)
  live payment = payment_text(summary)
  live look: Literal = if is_in_row { "small" } else { "primary" }

  if offer is :start {
    <button
      class={@look}
      aria-label={if is_in_row { "Start payment: {@payment}" }}
      on.click={await Server.repayments.start_payment(@decision.seen)}
    >
      <Icon name={icons.lock}/>"Start payment"
    </button>
  }
  if offer is :finish_or_cancel {
    // The main step comes last in a screen's header, and first in a row.
    if not is_in_row { <CancelButton summary={summary} is_in_row={false}/> }
    <button
      class={@look}
      aria-label={if is_in_row { "Mark as repaid: {@payment}" }}
      on.click={
        if await dialog.confirm(
          "Have you repaid {@payment}?",
          detail: "This can't be undone.",
          accept: "Yes, it's repaid",
        ) {
          await Server.repayments.mark_repaid(@decision.seen)
        }
      }
    >
      <Icon name={icons.banknote}/>"Mark as repaid"
    </button>
    if is_in_row { <CancelButton summary={summary} is_in_row={true}/> }
  }
}

view CancelButton(summary: Summary, is_in_row: Bool) {
  live decision = calls.deciding_on(summary)
  live payment = payment_text(summary)

  <button
    class.small={is_in_row}
    aria-label={if is_in_row { "Cancel payment: {@payment}" }}
    on.click={
      if await dialog.confirm(
        "Cancel the payment of {@payment}?",
        detail: "Only cancel it if no money went out, or the report could be paid twice.",
        accept: "Yes, no money went out",
        decline: "Keep the payment",
        is_destructive: true,
      ) {
        await Server.repayments.cancel_payment(@decision.seen)
      }
    }
  >
    "Cancel payment"
  </button>
}

fn payment_text(summary: Summary) -> Text {
  "{dollars(summary.totals.approved)} to {summary.employee}"
}
