// What finance's list adds to a report's row.
import icons { Icon }
import locale
import ../../src/repayments { Listed }
import ./report_buttons { PaymentButtons }

pub const rates_mark = "Check the rates"

// This goes under the status.
pub view RowNotes(row: Listed) {
  <div class="payment">
    if row.has_warnings {
      <span class="badge warning"><Icon name={icons.triangle_alert}/>{rates_mark}</span>
    }
    if row.summary.payment is some(payment) {
      <small class="detail">
        "by {payment.officer}, since {locale.date_time(payment.started_at)}"
      </small>
    }
  </div>
}

// These have a column of their own.
pub view RowButtons(row: Listed) {
  <div class="payment-steps">
    if row.offer is :left_to_others {
      <small class="detail">"Someone else has to pay yours."</small>
    }
    <PaymentButtons summary={row.summary} offer={row.offer} is_in_row={true}/>
  </div>
}
