// A table of reports, in which each row opens its report.
import fields
import extra/data_table
import ../../share/money { Money, Totals }
import ../../src/repayments { Listed }
import ../../src/shown { Summary }
import ./format { dollars, trip_dates }
import ./row_payment { rates_mark, RowButtons, RowNotes }
import ./status_badge { StatusBadge }

// The table sorts by a summary's values, and Search also needs the words that are drawn for them.
data Row { summary: Summary, status_words: List<Text>, amounts: List<Text> }

Row is fields.Fields

fn Row.new(summary: Summary, has_warnings: Bool) -> Row {
  Totals { claimed, approved, refused, pending } = summary.totals
  var status_words: List<Text> = [summary.status.label]
  if has_warnings { status_words.push(rates_mark) }
  amounts = [dollars(claimed)] + [approved, refused, pending].map(it => outcome(summary, it))
  Row { summary, status_words, amounts }
}

// A table of everyone's reports also names the employees, and has a toolbar with `children` in it.
// It's also given `payments`, by each report's id.
pub view ReportTable(
  summaries: List<Summary>,
  empty: Str,
  is_everyones: Bool = false,
  payments: Map<Text, Listed> = Map(),
  children: view(),
) {
  live columns = [
    data_table.column("summary.trip.purpose", "Trip", cell_class: "wrap", also_shows: [
      "summary.trip.destination",
    ]),
    data_table.column("summary.employee", "Employee"),
    data_table.column("summary.trip.first_day", "Dates"),
    data_table.column("summary.status", "Status", searchable: false, also_shows: ["status_words"]),
    data_table.column("summary.totals.claimed", "Claimed", also_shows: ["amounts"]),
    data_table.column("summary.totals.approved", "Approved"),
    data_table.column("summary.totals.refused", "Refused"),
    data_table.column("summary.totals.pending", "Pending"),
    data_table.actions_column("Payment", width: 140),
  ].filter(column => is_everyones or column.field is not "summary.employee" | "actions")
  live rows = summaries.map(it => Row(it, payments.get(it.id)?.has_warnings == true))
  live table = data_table.table(
    @rows,
    row => row.summary.id,
    @columns,
    default_sort: "-summary.trip.first_day",
  )

  if is_everyones {
    <div class="row"><data_table.Search table={@table}/>children()</div>
  }
  <data_table.Table table={@table} label="Reports" empty={empty} class.pay-run={is_everyones}>
    view cell(row, field) {
      <Cell summary={row.summary} field={field}/>
      if payments.get(row.summary.id) is some(listed) {
        if field == "summary.status" { <RowNotes row={listed}/> }
        if field == "actions" { <RowButtons row={listed}/> }
      }
    }
  </data_table.Table>
  if @table.page_count > 1 { <data_table.Footer table={@table}/> }
}

view Cell(summary: Summary, field: Str) {
  match field {
    "summary.trip.purpose" => {
      <a class="row-link" href="/reports/{summary.id}">{summary.trip.purpose}</a>
      <small class="detail">{summary.trip.destination}</small>
    }
    "summary.trip.first_day" => "{trip_dates(summary.trip)}"
    "summary.employee" => "{summary.employee}"
    "summary.status" => <StatusBadge status={summary.status}/>
    "summary.totals.claimed" => "{dollars(summary.totals.claimed)}"
    "summary.totals.approved" => "{outcome(summary, summary.totals.approved)}"
    "summary.totals.refused" => "{outcome(summary, summary.totals.refused)}"
    "summary.totals.pending" => "{outcome(summary, summary.totals.pending)}"
    else => {}
  }
}

// Nothing in a draft is approved or pending yet.
fn outcome(summary: Summary, amount: Money) -> Text {
  if summary.status is :draft or amount == 0 { "–" } else { dollars(amount) }
}
