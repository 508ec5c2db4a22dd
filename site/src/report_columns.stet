// The columns that show a report's summary, in both "My reports" and Repayments.
import extra/data_table
import ../../share/money { Money }
import ../../src/shown { Summary }
import ./format { dollars, trip_dates }
import ./status_badge { StatusBadge }

// A table sorts by `field`, so each of its rows has to have a `summary`.
pub table ReportColumn | label: Str | field: Str {
  trip                 | "Trip"     | "summary.trip.purpose"
  employee             | "Employee" | "summary.employee"
  dates                | "Dates"    | "summary.trip.first_day"
  status               | "Status"   | "summary.status"
  claimed              | "Claimed"  | "summary.totals.claimed"
  approved             | "Approved" | "summary.totals.approved"
  refused              | "Refused"  | "summary.totals.refused"
  pending              | "Pending"  | "summary.totals.pending"
}

pub const latest_trip_first: Text = "-{ReportColumn.dates.field}"

pub fn column_with(field: Str) -> ReportColumn? {
  ReportColumn.all.first_where(column => column.field == field)
}

pub fn ReportColumn.for_table(self) -> data_table.Column {
  if self is not :trip { return data_table.column(@field, @label) }
  data_table.column(@field, @label, cell_class: "wrap", also_shows: ["summary.trip.destination"])
}

// The trip's link covers its whole row.
pub view SummaryCell(summary: Summary, column: ReportColumn) {
  match column {
    :trip => {
      <a class="row-link" href="/reports/{summary.id}">{summary.trip.purpose}</a>
      <small class="detail">{summary.trip.destination}</small>
    }
    :employee => "{summary.employee}"
    :dates => "{trip_dates(summary.trip)}"
    :status => <StatusBadge status={summary.status}/>
    :claimed => "{dollars(summary.totals.claimed)}"
    :approved => "{outcome(summary, summary.totals.approved)}"
    :refused => "{outcome(summary, summary.totals.refused)}"
    :pending => "{outcome(summary, summary.totals.pending)}"
  }
}

// Nothing in a draft is approved or pending yet.
pub fn outcome(summary: Summary, amount: Money) -> Text {
  if summary.status is :draft or amount == 0 { "–" } else { dollars(amount) }
}
