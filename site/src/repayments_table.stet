// Finance's table of everyone's submitted reports, with Search and each one's payment.
import fields
import icons { Icon }
import locale
import extra/data_table
import ../../share/money { Totals }
import ../../src/repayments { Listed, Offer }
import ../../src/shown { Summary }
import ./format { dollars }
import ./report_buttons { PaymentButtons }
import ./report_columns { column_with, latest_trip_first, outcome, ReportColumn, SummaryCell }

const rates_mark = "Check the rates"

// Search reads only a row's fields, so the last two have the words that are drawn for its values.
data Row {
  summary: Summary,
  offer: Offer,
  has_warnings: Bool,
  status_words: List<Text>,
  amounts: List<Text>,
}

Row is fields.Fields

fn Row.new(listed: Listed) -> Row {
  Listed { summary, offer, has_warnings } = listed
  Totals { claimed, approved, refused, pending } = summary.totals
  var status_words: List<Text> = [summary.status.label]
  if has_warnings { status_words.push(rates_mark) }
  amounts = [dollars(claimed)] + [approved, refused, pending].map(it => outcome(summary, it))
  Row { summary, offer, has_warnings, status_words, amounts }
}

fn searched_as_drawn(column: ReportColumn) -> data_table.Column {
  plain = column.for_table()
  match column {
    :status => data_table.Column { ..plain, searchable: false, also_shows: ["status_words"] }
    :claimed => data_table.Column { ..plain, also_shows: ["amounts"] }
    else => plain
  }
}

// `children` go beside Search.
pub view RepaymentsTable(reports: List<Listed>, children: view()) {
  live columns =
    ReportColumn.all.map(searched_as_drawn) + [data_table.actions_column("Payment", width: 140)]
  live rows = reports.map(listed => Row(listed))
  live table =
    data_table.table(@rows, row => row.summary.id, @columns, default_sort: latest_trip_first)

  <div class="row"><data_table.Search table={@table}/>children()</div>
  <data_table.Table
    table={@table}
    label="Reports"
    empty="No reports are waiting to be repaid."
    class="pay-run"
  >
    view cell(row, field) {
      if column_with(field) is some(column) {
        <SummaryCell summary={row.summary} column={column}/>
        if column is :status { <StatusNotes row={row}/> }
      } else {
        <PaymentSteps row={row}/>
      }
    }
  </data_table.Table>
  if @table.page_count > 1 { <data_table.Footer table={@table}/> }
}

view StatusNotes(row: Row) {
  <div class="payment">
    if row.has_warnings {
      <span class="badge warning"><Icon name={icons.triangle_alert}/>{rates_mark}</span>
    }
    if row.summary.payment is some(payment) {
      <small class="detail">
        "by {payment.officer}, since {locale.date_time(payment.started_at)}"
      </small>
    }
  </div>
}

view PaymentSteps(row: Row) {
  <div class="payment-steps">
    if row.offer is :left_to_others {
      <small class="detail">"Someone else has to pay yours."</small>
    }
    <PaymentButtons summary={row.summary} offer={row.offer} is_in_row={true}/>
  </div>
}
