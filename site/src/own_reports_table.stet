// The table in "My reports".
import fields
import extra/data_table
import ../../src/shown { Summary }
import ./report_columns { column_with, latest_trip_first, ReportColumn, SummaryCell }

data Row { summary: Summary }

Row is fields.Fields

pub view OwnReportsTable(summaries: List<Summary>) {
  live columns = ReportColumn.all.filter(it => it is not :employee).map(it => it.for_table())
  live rows = summaries.map(summary => Row { summary })
  live table =
    data_table.table(@rows, row => row.summary.id, @columns, default_sort: latest_trip_first)

  <data_table.Table
    table={@table}
    label="Reports"
    empty="Back from a trip? Start a report to claim your expenses."
  >
    view cell(row, field) {
      if column_with(field) is some(column) { <SummaryCell summary={row.summary} column={column}/> }
    }
  </data_table.Table>
  if @table.page_count > 1 { <data_table.Footer table={@table}/> }
}
