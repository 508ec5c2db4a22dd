// One report, day by day.
import locale
import ../../src/reports
import ./day_card { DayCard }
import ./expense_forms { AddExpenseButton, EditButtons }
import ./format { dollars, trip_dates }
import ./layout { Shell }
import ./report_buttons { DraftButtons, PaymentButtons, SubmitButton, TakeBackButton }
import ./status_badge { StatusBadge }
import ./totals_bar { TotalsBar }

view ReportScreen(id: Text) at "/reports/{id}" in Shell {
  live report = await Server.reports.one(id)
  live summary = @report.summary
  live is_draft = @summary.status is :draft

  <title>{@summary.trip.purpose}</title>
  <header>
    <hgroup>
      <h1>{@summary.trip.purpose}</h1>
      <p>
        <StatusBadge status={@summary.status}/>
        " {@summary.employee} · {@summary.trip.destination} · {trip_dates(@summary.trip)}"
      </p>
    </hgroup>
    if @is_draft {
      <DraftButtons summary={@summary}/>
      <SubmitButton summary={@summary}/>
    }
    if @report.may_take_back { <TakeBackButton summary={@summary}/> }
    <PaymentButtons summary={@summary} offer={@report.offer}/>
  </header>
  if @report.offer is :left_to_others {
    <p class="alert">"This is your own report, so someone else in finance has to pay it."</p>
  }
  if @summary.payment is some(payment) {
    <p class="alert primary">
      "{payment.officer} started paying this report on {locale.date_time(payment.started_at)}, so it can't be taken back."
    </p>
  }
  if @summary.repaid_at is some(at) {
    <p class="alert success">
      "{dollars(@summary.totals.approved)} was repaid on {locale.moment_date(at)}."
    </p>
  }
  <TotalsBar totals={@summary.totals} is_draft={@is_draft}/>
  <div class="stack">
    for day in @report.days {
      warnings = @report.warnings.filter(it => it.date == day.date)
      <DayCard report_id={id} day={day} is_draft={@is_draft} warnings={warnings}>
        view buttons(line) {
          if @is_draft {
            <EditButtons summary={@summary} date={day.date} line={line}/>
          }
        }
        if @is_draft { <AddExpenseButton summary={@summary} date={day.date}/> }
      </DayCard>
    }
  </div>
}
