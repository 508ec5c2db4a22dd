// A table of reports, in which each row opens its report.
import extra/data_table
import ../../share/money { Money }
import ../../src/repayments { Listed }
import ../../src/shown { Summary }
import ./format { dollars, trip_dates }
import ./row_payment { RowButtons, RowNotes }
import ./status_badge { StatusBadge }

// A table of everyone's reports also names the employees, and has a toolbar with `children` in it.
// It's also given `payments`, by each report's id.
pub view ReportTable(
  summaries: List<Summary>,
  empty: Str,
  is_everyones: Bool = false,
  payments: Map<Text, Listed> = Map(),
  children: view(),
) {
  live columns = [
    data_table.column("trip.purpose", "Trip", cell_class: "wrap", also_shows: ["trip.destination"]),
    data_table.column("employee", "Employee"),
    data_table.column("trip.first_day", "Dates"),
    data_table.column("status", "Status"),
    data_table.column("totals.claimed", "Claimed"),
    data_table.column("totals.approved", "Approved"),
    data_table.column("totals.refused", "Refused"),
    data_table.column("totals.pending", "Pending"),
    data_table.actions_column("Payment", width: 140),
  ].filter(column => is_everyones or column.field is not "employee" | "actions")
  live table =
    data_table.table(summaries, summary => summary.id, @columns, default_sort: "-trip.first_day")

  if is_everyones {
    <div class="row"><data_table.Search table={@table}/>children()</div>
  }
  <data_table.Table table={@table} label="Reports" empty={empty} class.pay-run={is_everyones}>
    view cell(summary, field) {
      <Cell summary={summary} field={field}/>
      if payments.get(summary.id) is some(row) {
        if field == "status" { <RowNotes row={row}/> }
        if field == "actions" { <RowButtons row={row}/> }
      }
    }
  </data_table.Table>
  if @table.page_count > 1 { <data_table.Footer table={@table}/> }
}

view Cell(summary: Summary, field: Str) {
  match field {
    "trip.purpose" => {
      <a class="row-link" href="/reports/{summary.id}">{summary.trip.purpose}</a>
      <small class="detail">{summary.trip.destination}</small>
    }
    "trip.first_day" => "{trip_dates(summary.trip)}"
    "employee" => "{summary.employee}"
    "status" => <StatusBadge status={summary.status}/>
    "totals.claimed" => "{dollars(summary.totals.claimed)}"
    "totals.approved" => "{outcome(summary, summary.totals.approved)}"
    "totals.refused" => "{outcome(summary, summary.totals.refused)}"
    "totals.pending" => "{outcome(summary, summary.totals.pending)}"
    else => {}
  }
}

// Nothing in a draft is approved or pending yet.
fn outcome(summary: Summary, amount: Money) -> Text {
  if summary.status is :draft or amount == 0 { "–" } else { dollars(amount) }
}
