// One day of a trip: how its allowance is worked out, and its lines.
import ../../share/allowance { Meal, Rates }
import ../../src/expenses
import ../../src/rate_warnings { RateWarning }
import ../../src/shown { ShownDay, ShownLine }
import ./format { day_name, dollars }
import ./line_row { LineRow }
import ./route_note { RouteNote }

// `buttons` go beside each line, and `children` below the lines.
pub view DayCard(
  report_id: Text,
  day: ShownDay,
  is_draft: Bool = false,
  waits_for_reader: Bool = false,
  warnings: List<RateWarning> = [],
  buttons: view(ShownLine),
  children: view(),
) {
  <article class="card day" aria-label={day_name(day.date)}>
    <Allowance report_id={report_id} is_draft={is_draft} day={day}/>
    <div class="spending">
      for warning in warnings key warning.pool.name { <WarningNote warning={warning}/> }
      if day.lines.is_empty() { <p class="muted">"Nothing is claimed for this day."</p> }
      <ul class="lines">
        for line in day.lines {
          <LineRow report_id={report_id} line={line} day={day} is_draft={is_draft}>
            buttons(line)
          </LineRow>
        }
      </ul>
      <footer class="row">
        children()
        if not day.lines.is_empty() { <Spent day={day}/> }
      </footer>
      if day.route is some(route) {
        <RouteNote route={route} is_draft={is_draft} waits_for_reader={waits_for_reader}/>
      }
    </div>
  </article>
}

view WarningNote(warning: RateWarning) {
  live subject = match warning.pool {
    :allowance => "This day's allowance"
    :stay => "This stay's cap"
    :fares => "This report's fare cap"
  }

  <p class="alert warning">
    if warning.now is some(now) {
      "{@subject} was {dollars(warning.was)}, and would now be {dollars(now)}."
    } else {
      "{@subject} was {dollars(warning.was)}, and its date now has no rates."
    }
  </p>
}

view Allowance(report_id: Text, is_draft: Bool, day: ShownDay) {
  <div class="allowance">
    <h3>{day_name(day.date)}</h3>
    if day.rates is some(rates) {
      <p><span>"Daily rate"</span><span>{dollars(rates.daily)}</span></p>
      for meal in Meal.all {
        if is_draft {
          <MealBox report_id={report_id} day={day} meal={meal} rates={rates}/>
        } else if day.provided.has(meal) {
          <p>"{meal.label} provided"<span>"−{dollars(rates.deduction(meal))}"</span></p>
        }
      }
      <p class="sum"><span>"Allowance"</span><span>{dollars(day.allowance)}</span></p>
    } else {
      <p class="muted">"Finance hasn't set an allowance for this day."</p>
    }
  </div>
}

// A tick shows at once, and goes back if it can't be saved.
view MealBox(report_id: Text, day: ShownDay, meal: Meal, rates: Rates) {
  live saving = Server.expenses.set_provided.pending.last_where(call => {
    call.args.id == report_id and call.args.date == day.date and call.args.meal == meal
  })

  live is_provided = @saving?.args.is_provided else day.provided.has(meal)

  <p>
    <label>
      <input
        type="checkbox"
        aria-label="{meal.label} provided on {day_name(day.date)}"
        checked={@is_provided}
        on.change={Server.expenses.set_provided(report_id, day.date, meal, checked)}
      />
      "{meal.label} provided"
    </label>
    if @is_provided { <span>"−{dollars(rates.deduction(meal))}"</span> }
  </p>
}

view Spent(day: ShownDay) {
  live spent = day.spent_from_allowance

  <p class="spent end">
    if 0 < @spent < day.totals.claimed {
      <small class="muted">"{dollars(@spent)} counts against the allowance"</small>
    }
    if @spent > day.allowance {
      <span class="badge warning">"{dollars(@spent - day.allowance)} over"</span>
    } else if @spent > 0 and not day.lines.any(line => line.needs_manager) {
      <span class="badge success">"Within allowance"</span>
    }
    <strong>{dollars(day.totals.claimed)}</strong>
  </p>
}
