// One report, day by day.
import calls
import icons { Icon }
import router
import widgets/dialog
import ../../src/reports
import ../../src/shown { Summary }
import ./day_card { DayCard }
import ./format { trip_dates }
import ./layout { Shell }
import ./totals_bar { TotalsBar }
import ./trip_forms { TripEditor }

view ReportScreen(id: Text) at "/reports/{id}" in Shell {
  live report = await Server.reports.one(id)
  live summary = @report.summary

  <title>{@summary.trip.purpose}</title>
  <header>
    <hgroup>
      <h1>{@summary.trip.purpose}</h1>
      <p>"{@summary.employee} · {@summary.trip.destination} · {trip_dates(@summary.trip)}"</p>
    </hgroup>
    <DraftButtons summary={@summary}/>
  </header>
  <TotalsBar totals={@summary.totals}/>
  <div class="stack">
    for day in @report.days { <DayCard summary={@summary} day={day}/> }
  </div>
}

view DraftButtons(summary: Summary) {
  live decision = calls.deciding_on(summary)
  var is_editing = false

  <button
    class="ghost"
    on.click={
      if await dialog.confirm(
        "Delete this report and its expenses?",
        accept: "Delete report",
        is_destructive: true,
      ) {
        await Server.reports.delete(@decision.seen)
        router.replace("/")
      }
    }
  >
    <Icon name={icons.trash_2}/>"Delete"
  </button>
  <button class="ghost" on.click={@is_editing = true}>
    <Icon name={icons.pencil}/>"Edit trip"
  </button>
  if @is_editing {
    <TripEditor id={summary.id} trip={summary.trip} on.close={@is_editing = false}/>
  }
}
