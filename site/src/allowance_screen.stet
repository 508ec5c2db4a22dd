// The rates, which everyone can read and finance can change.
import calls
import icons { Icon }
import locale
import time { Date }
import extra/data_table
import widgets/dialog
import ../../share/allowance { Period, period_on, Rates }
import ../../src/account
import ../../src/rates
import ./format { dollars, local_today }
import ./layout { Field, MoneyField, Shell }

view AllowanceScreen() at "/allowance" in Shell {
  live periods = await Server.rates.list()
  live is_finance = await Server.account.is_finance()
  var today = local_today()
  var is_adding = false
  live current = period_on(@periods, @today)

  <title>"Allowance"</title>
  <header>
    <hgroup>
      <h1>"Allowance"</h1>
      <p>
        "A day within the allowance is approved at once. Each provided meal lowers it. Stays and fares have caps of their own, and need receipts."
      </p>
    </hgroup>
    if @is_finance {
      <button class="primary" on.click={@is_adding = true}>
        <Icon name={icons.plus}/>"Set new rates"
      </button>
    }
  </header>
  if @current is some(current) {
    <TodaysRates shown={current.rates}/>
  } else {
    <p class="alert warning">"Finance hasn't set an allowance for today."</p>
  }
  <section>
    <h2>"Rates by date"</h2>
    <p class="muted">
      "Each day of a trip uses the rates that applied on it. A submitted report keeps its rates."
    </p>
    <PeriodTable periods={@periods} current={@current} may_remove={@is_finance}/>
  </section>
  if @is_adding {
    <NewRates today={@today} latest={@periods.last()?.rates} on.close={@is_adding = false}/>
  }
}

view TodaysRates(shown: Rates) {
  <dl class="stats">
    <div><dt>"Daily allowance today"</dt><dd>{dollars(shown.daily)}</dd></div>
    <div><dt>"If breakfast is provided"</dt><dd>"−{dollars(shown.breakfast)}"</dd></div>
    <div><dt>"If lunch is provided"</dt><dd>"−{dollars(shown.lunch)}"</dd></div>
    <div><dt>"If dinner is provided"</dt><dd>"−{dollars(shown.dinner)}"</dd></div>
  </dl>
  <dl class="stats">
    <div><dt>"Nightly cap"</dt><dd>{dollars(shown.nightly_cap)}</dd></div>
    <div><dt>"Fare cap per trip"</dt><dd>{dollars(shown.fare_cap)}</dd></div>
  </dl>
}

view PeriodTable(periods: List<Period>, current: Period?, may_remove: Bool) {
  live columns = [
    data_table.column("starts", "From"),
    data_table.column("rates.daily", "Daily"),
    data_table.column("rates.breakfast", "Breakfast"),
    data_table.column("rates.lunch", "Lunch"),
    data_table.column("rates.dinner", "Dinner"),
    data_table.column("rates.nightly_cap", "Nightly cap"),
    data_table.column("rates.fare_cap", "Fare cap"),
    data_table.actions_column("Actions"),
  ].filter(column => may_remove or not column.is_actions)
  live table =
    data_table.table(periods, period => "{period.starts}", @columns, default_sort: "-starts")

  <data_table.Table table={@table} label="Rates" empty="No rates have been set yet.">
    view cell(period, field) {
      match field {
        "starts" => {
          "{locale.date(period.starts)} "
          if period == current { <span class="badge success">"Current"</span> }
        }
        "rates.daily" => "{dollars(period.rates.daily)}"
        "rates.breakfast" => "−{dollars(period.rates.breakfast)}"
        "rates.lunch" => "−{dollars(period.rates.lunch)}"
        "rates.dinner" => "−{dollars(period.rates.dinner)}"
        "rates.nightly_cap" => "{dollars(period.rates.nightly_cap)}"
        "rates.fare_cap" => "{dollars(period.rates.fare_cap)}"
        else => <RemoveButton period={period}/>
      }
    }
  </data_table.Table>
  if @table.page_count > 1 { <data_table.Footer table={@table}/> }
}

view RemoveButton(period: Period) {
  live decision = calls.deciding_on(period)
  live label = "Remove the rates from {locale.date(period.starts)}"

  <button
    class="ghost icon small"
    aria-label={@label}
    on.click={
      if await dialog.confirm("{@label}?", accept: "Remove", is_destructive: true) {
        await Server.rates.remove(@decision.seen)
      }
    }
  >
    <Icon name={icons.trash_2}/>
  </button>
}

view NewRates(today: Date, latest: Rates?, on.close) {
  // The first rates should also cover the trips that people have just made.
  live suggested = if latest is none {
    today.plus_months(-3)?.with_day(1) else today
  } else {
    today
  }

  <dialog.Dialog aria-label="New rates" on.close={on.close()}>
    // allow(unchecked-edit): This only adds rates, and the latest ones are just a suggestion.
    <form
      on.submit={
        await Server.rates.add(form)
        await on.close()
      }
    >
      <h2>"New rates"</h2>
      <div class="fields">
        <Field label="For travel from" name="starts" type="date" value={@suggested} required/>
        <MoneyField label="Daily allowance" name="rates.daily" value={latest?.daily} required/>
      </div>
      <p class="muted">"Deduct this much for each meal that was provided."</p>
      <div class="fields">
        <MoneyField
          label="For breakfast"
          name="rates.breakfast"
          value={latest?.breakfast}
          required
        />
        <MoneyField label="For lunch" name="rates.lunch" value={latest?.lunch} required/>
        <MoneyField label="For dinner" name="rates.dinner" value={latest?.dinner} required/>
      </div>
      <p class="muted">"Stays and fares have caps of their own, and don't use the allowance."</p>
      <div class="fields">
        <MoneyField
          label="Nightly cap"
          name="rates.nightly_cap"
          value={latest?.nightly_cap}
          required
        />
        <MoneyField
          label="Fare cap per trip"
          name="rates.fare_cap"
          value={latest?.fare_cap}
          required
        />
      </div>
      <footer>
        <button type="button" on.click={on.close()}>"Cancel"</button>
        <button class="primary">"Save rates"</button>
      </footer>
    </form>
  </dialog.Dialog>
}
