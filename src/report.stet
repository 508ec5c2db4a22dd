// A report as it's saved, and what has become of each cent that it claims.
import calls
import time { Date }
import server/backend_uploads { SavedFile }
import ../share/allowance { Budget, Meal, Period, period_on, Rates }
import ../share/money { Amount, Money, Totals }
import ../share/trip { Expense, Pool, Reason, Trip }
import ./report_rules { stays_fit, has_trip_dates, is_same_claim }
import ./stay { Stay }

pub data Decision { manager_id: Text, approved: Amount, reason: Reason, at: Moment }

// A manager never approves more than was claimed, and gives a reason for approving less.
pub data Line { id: Text, expense: Expense, receipt: SavedFile? = none, decision: Decision? = none }
  where if decision is some(made) {
    made.approved == expense.amount
      or (made.approved < expense.amount and not made.reason.is_blank())
  }

// `decide` refuses those first, so nothing else would notice if that `where` were weakened.
pub proof fn decisions_are_fair(line: Line) {
  claim if line.decision is some(made) {
    made.approved <= line.expense.amount
      and (line.totals(true).refused == 0 or not made.reason.is_blank())
  }
}

// `rates` is none if finance has set none for that date.
pub data Day { date: Date, rates: Rates? = none, provided: List<Meal> = [], lines: List<Line> = [] }

// Who started paying a report, and when.
pub data Payment { officer_id: Text, started_at: Moment }

// `revision` goes up with each change that the owner makes and each step of a payment, so nobody
// acts on a report that isn't the one that they saw. Nothing in a draft has been decided or paid.
pub data Report {
  trip: Trip,
  days: List<Day>,
  revision: Int = 1,
  submitted_at: Moment? = none,
  repaid_at: Moment? = none,
  payment: Payment? = none,  // A report that an earlier release repaid has none.
}
  where submitted_at is not none
    or (repaid_at is none and payment is none and not days.any(day => day.has_decisions()))

pub fn Report.is_draft(self) -> Bool { @submitted_at is none }

pub fn Report.is_outstanding(self) -> Bool { not @is_draft() and @repaid_at is none }

pub fn Report.unfinished_payment(self) -> Payment? {
  if @repaid_at is none { @payment } else { none }
}

pub fn Report.is_settled(self) -> Bool {
  claim result == (@submitted_at is not none and @totals().pending == 0)

  not @is_draft() and not @has_pending_day()
}

pub fn Report.has_pending_day(self) -> Bool { @days.any(day => day.is_pending(@budgets(day))) }

pub fn Report.dates(self) -> List<Date> { @days.map(day => day.date) }

pub fn Report.with_rates(self, periods: [Period]) -> Report {
  claim result.dates() == @dates()
  claim if stays_fit(self) { stays_fit(result) }
  claim every day in result.days { day.rates == period_on(periods, day.date)?.rates }

  days = @days.map(day => Day { ..day, rates: period_on(periods, day.date)?.rates })
  prove every i, day in @days {
    days[i].date == day.date and identical(days[i].lines, day.lines)
  }

  Report { ..self, days }
}

pub fn Report.stays(self) -> List<Stay> {
  @days.flat_map(day => day.lines.filter_map(line => line.stay(day.date)))
}

pub fn Report.has_night(self, date: Date) -> Bool {
  @days.any(day => day.lines.any(line => line.has_night(day.date, date)))
}

// Returns the dates of the nights that it claims, with the earliest first.
pub fn Report.nights(self) -> List<Date> { @dates().filter(date => @has_night(date)) }

// That only looks at the trip's dates, so this shows that it misses no night.
pub proof fn nights_are_complete(saved: Report, date: Date) {
  require has_trip_dates(saved), stays_fit(saved)
  claim saved.nights().has(date) == saved.has_night(date)
}

// Returns the dates of the days that it claims.
pub fn Report.claimed_days(self) -> List<Date> {
  claim every day in @days {
    if day.claims_its_date() { result.has(day.date) }
  }

  @days.filter(day => day.claims_its_date()).map(day => day.date)
}

pub fn Report.find_day(self, date: Date) -> Size {
  @days.find_where(day => day.date == date)
    else fail calls.invalid("That day isn't part of this trip.")
}

// Returns the position of the line's day, and its position in that day.
pub fn Report.find_line(self, id: Str) -> (Size, Size) {
  for day_at, day in @days {
    if day.lines.find_where(line => line.id == id) is some(line_at) { return (day_at, line_at) }
  }

  fail calls.not_found("That expense has been removed.")
}

pub fn Report.set_line(edit self, day_at: Size, line_at: Size, line: Line) {
  claim @dates() == old @dates()
  claim if stays_fit(old self) and line.expense == (old @days)[day_at].lines[line_at].expense {
    stays_fit(self)
  }

  @days[day_at].lines[line_at] = line
}

pub fn Report.remove_line(edit self, day_at: Size, line_at: Size) {
  claim @dates() == old @dates()
  claim if stays_fit(old self) { stays_fit(self) }

  _ = @days[day_at].lines.remove(line_at)
}

// `decisions` has an item for each of that day's lines. A line that's already decided stays as it
// is.
pub fn Report.with_decisions(self, day_at: Size, decisions: [Decision?]) -> Report {
  claim is_same_claim(self, result)
  claim has_trip_dates(result) == has_trip_dates(self)
  claim if stays_fit(self) { stays_fit(result) }
  claim identical(result, Report { ..self, days: result.days }) and result.days.size == @days.size
  claim every i in 0..@days.size {
    identical(result.days[i], Day { ..@days[i], lines: result.days[i].lines })
      and result.days[i].lines.size == @days[i].lines.size
  }

  claim every i in 0..@days.size {
    every j in 0..@days[i].lines.size {
      line = @days[i].lines[j]
      decision = if i == day_at and line.decision is none { decisions[j] } else { line.decision }
      identical(result.days[i].lines[j], Line { ..line, decision })
    }
  }

  lines = @days[day_at].lines
  var changed = copy self
  changed.days[day_at].lines = List.filled_by(lines.size, i => {
    if lines[i].decision is none { Line { ..lines[i], decision: decisions[i] } } else { lines[i] }
  })

  changed
}

// `date` is that of the line's day.
pub fn Line.stay(self, date: Date) -> Stay? {
  Stay { first_night: date, nights: try @expense.nights }
}

pub fn Line.has_night(self, date: Date, night: Date) -> Bool {
  @stay(date)?.has_night(night) == true
}

pub fn Day.spent_from(self, pool: Pool) -> Money {
  @lines.sum(line => if line.expense.pool() == pool { line.expense.amount } else { 0 })
}

// A stay claims its nights, and no day. Every other line claims its day.
pub fn Day.claims_its_date(self) -> Bool {
  claim result or (@spent_from(:allowance) == 0 and not @has_fare())

  @lines.any(line => line.expense.pool() is not :stay)
}

pub fn Day.has_fare(self) -> Bool { @lines.any(line => line.expense.pool() is :fares) }

pub fn Day.allowance(self) -> Money {
  // It comes from this day's own rates and meals. With no rates, nothing passes without a manager.
  claim if @rates is some(rates) {
    deducted =
      Meal.all.sum(meal => if @provided.has(meal) { rates.deduction(meal).units } else { 0 })
    result.units == max(0, rates.daily.units - deducted)
  } else {
    result == 0
  }

  @rates?.allowance(@provided) else 0
}

// What one day's lines are compared with. The caps depend on the report's other days. At most one
// stay begins on a day, since two would share its night.
pub data Budgets { allowance: Budget, stay: Budget, fares: Budget }

pub fn Budgets.of(self, pool: Pool) -> Budget {
  match pool {
    :allowance => @allowance
    :stay => @stay
    :fares => @fares
  }
}

pub fn Report.budgets(self, day: Day) -> Budgets {
  // A stay passes if, and only if, it has a receipt and is within the sum of its nights' caps.
  claim if stays_fit(self) and @days.has(day) {
    every line in day.lines {
      if line.expense.nights is some(nights) {
        cap = @days.sum(it => {
          if 0 <= time.days_between(day.date, it.date) < nights {
            it.rates?.nightly_cap else 0
          } else {
            0
          }
        })

        line.needs_manager(result) == (line.receipt is none or line.expense.amount > cap)
      }
    }
  }

  // So does a fare, if all of the report's fares are within the cap on the date of the earliest.
  claim every earliest in @days {
    if has_trip_dates(self) and has_earliest_fare(self, earliest) {
      total =
        @days.sum(it => it.lines.sum(line => if is_fare(line) { line.expense.amount } else { 0 }))
      every line in day.lines {
        if is_fare(line) {
          line.needs_manager(result)
            == (line.receipt is none or total > (earliest.rates?.fare_cap else 0))
        }
      }
    }
  }

  // The other lines pass if, and only if, together they're within the allowance.
  claim every line in day.lines {
    if is_other(line) {
      line.needs_manager(result)
        == (day.lines.sum(it => if is_other(it) { it.expense.amount } else { 0 }) > day.allowance())
    }
  }

  // At most one stay begins on the day.
  prove if stays_fit(self) and @days.has(day) {
    every j, line in day.lines {
      every k, other in day.lines {
        j == k or line.expense.nights is none or other.expense.nights is none
      }
    }
  }

  Budgets {
    allowance: Budget { spent: day.spent_from(:allowance), cap: day.allowance() },
    stay: @stay_from(day) else Budget {},
    fares: if day.has_fare() { @fares() } else { Budget {} },
  }
}

spec fn is_fare(line: Line) -> Bool {
  line.expense.category is :fare and line.expense.nights is none
}

spec fn is_other(line: Line) -> Bool {
  line.expense.category is not :fare and line.expense.nights is none
}

spec fn has_earliest_fare(saved: Report, day: Day) -> Bool {
  day.lines.any(is_fare)
    and every other in saved.days { day.date <= other.date or not other.lines.any(is_fare) }
}

fn Report.stay_from(self, day: Day) -> Budget? {
  line = try day.lines.first_where(it => it.expense.pool() is :stay)
  Budget { spent: line.expense.amount, cap: @cap_of(try line.stay(day.date)) }
}

pub fn Report.cap_of(self, stay: Stay) -> Money {
  @days.sum(day => if stay.has_night(day.date) { day.rates?.nightly_cap else 0 } else { 0 })
}

pub fn Report.fares(self) -> Budget {
  claim result.spent
    == @days.sum(day => day.lines.sum(line => if is_fare(line) { line.expense.amount } else { 0 }))
  claim every day in @days {
    if has_trip_dates(self) and has_earliest_fare(self, day) {
      result.cap == (day.rates?.fare_cap else 0)
    }
  }

  Budget {
    spent: @days.sum(day => day.spent_from(:fares)),
    cap: @days.first_where(day => day.has_fare())?.rates?.fare_cap else 0,
  }
}

pub fn Line.needs_manager(self, budgets: Budgets) -> Bool {
  pool = @expense.pool()
  budgets.of(pool).is_over() or (pool is not :allowance and @receipt is none)
}

pub fn Day.is_exception(self, budgets: Budgets) -> Bool {
  @lines.any(line => line.needs_manager(budgets))
}

// What a manager's limit has to cover. It includes the lines that are already decided.
pub fn Day.to_sign_for(self, budgets: Budgets) -> Money {
  @lines.sum(line => if line.needs_manager(budgets) { line.expense.amount } else { 0 })
}

pub fn Day.is_pending(self, budgets: Budgets) -> Bool {
  claim result == (@totals(budgets).pending > 0)

  @lines.any(line => line.decision is none and line.needs_manager(budgets))
}

pub fn Day.has_decisions(self) -> Bool { @lines.any(line => line.decision is not none) }

spec fn adds_up(totals: Totals) -> Bool {
  totals.approved + totals.refused + totals.pending == totals.claimed
    and totals.approved >= 0
    and totals.refused >= 0
    and totals.pending >= 0
}

pub fn Line.totals(self, needs_manager: Bool) -> Totals {
  claim adds_up(result) and result.claimed == @expense.amount

  // A line that needs a manager is all pending until it's decided, and nobody else refuses
  // anything.
  claim result.pending == if needs_manager and @decision is none { @expense.amount } else { 0 }
  claim if needs_manager and @decision is some(made) {
    result.approved == made.approved
  } else {
    result.refused == 0
  }

  claimed = @expense.amount
  if not needs_manager { return Totals { claimed, approved: claimed } }
  decision = @decision else return Totals { claimed, pending: claimed }
  Totals { claimed, approved: decision.approved, refused: claimed - decision.approved }
}

pub fn Day.totals(self, budgets: Budgets) -> Totals {
  claim adds_up(result) and result.claimed == @lines.sum(line => line.expense.amount)

  // A line that needs no manager is approved in full. Any other gets just what a manager approved.
  // What they took off is refused, and it's pending until they've decided it.
  claim result.approved == @lines.sum(line => {
    if line.needs_manager(budgets) { line.decision?.approved else 0 } else { line.expense.amount }
  })

  claim result.refused == @lines.sum(line => {
    if line.needs_manager(budgets) and line.decision is some(made) {
      line.expense.amount - made.approved
    } else {
      0
    }
  })

  claim result.pending == @lines.sum(line => {
    if line.needs_manager(budgets) and line.decision is none { line.expense.amount } else { 0 }
  })

  sum(@lines.map(line => line.totals(line.needs_manager(budgets))))
}

pub fn Report.totals(self) -> Totals {
  claim adds_up(result)
  claim result.claimed == @days.sum(day => day.lines.sum(line => line.expense.amount))
  claim result.approved == @days.sum(day => day.totals(@budgets(day)).approved)
  claim result.refused == @days.sum(day => day.totals(@budgets(day)).refused)
  claim result.pending == @days.sum(day => day.totals(@budgets(day)).pending)

  sum(@days.map(day => day.totals(@budgets(day))))
}

fn sum(parts: [Totals]) -> Totals {
  claim if every part in parts { adds_up(part) } { adds_up(result) }

  Totals {
    claimed: parts.sum(part => part.claimed),
    approved: parts.sum(part => part.approved),
    refused: parts.sum(part => part.refused),
    pending: parts.sum(part => part.pending),
  }
}
