// The allowance and the caps that a day's lines are compared with, and so which need a manager.
part of report

// What one day's lines are compared with. The caps depend on the report's other days. At most one
// stay begins on a day, since two would share its night.
pub data Budgets { allowance: Budget, stay: Budget, fares: Budget }

pub fn Budgets.of(self, pool: Pool) -> Budget {
  match pool {
    :allowance => @allowance
    :stay => @stay
    :fares => @fares
  }
}

// A day means little without its budgets, so the other modules get the two as one, from
// `Report.budgeted`. It borrows the day, so that going through many reports copies no lines.
pub type BudgetedDay { pub readonly saved: read Day, pub readonly budgets: Budgets }

pub fn BudgetedDay.needs_manager(self, line: Line) -> Bool {
  pool = line.expense.pool()
  @budgets.of(pool).is_over() or (pool is not :allowance and line.receipt is none)
}

// What a manager's limit has to cover. It includes the lines that are already decided.
pub fn BudgetedDay.to_sign_for(self) -> Money {
  @saved.lines.sum(line => if @needs_manager(line) { line.expense.amount } else { 0 })
}

// A copy of a budgeted day, which can outlast its report.
pub type KeptDay { saved: Day, budgets: Budgets }

pub fn BudgetedDay.kept(self) -> KeptDay { KeptDay { saved: @saved, budgets: @budgets } }

pub fn KeptDay.budgeted(self) -> BudgetedDay { BudgetedDay { saved: @saved, budgets: @budgets } }

pub fn Report.budgeted(self, day: Day) -> BudgetedDay {
  from day
  claim identical(result.saved, day)

  // A stay passes if, and only if, it has a receipt and is within the sum of its nights' caps.
  claim if stays_fit(self) and @days.has(day) {
    every line in day.lines {
      if line.expense.nights is some(nights) {
        cap = @days.sum(it => {
          if 0 <= time.days_between(day.date, it.date) < nights {
            it.rates?.nightly_cap else 0
          } else {
            0
          }
        })

        result.needs_manager(line) == (line.receipt is none or line.expense.amount > cap)
      }
    }
  }

  // So does a fare, if all of the report's fares are within the cap on the date of the earliest.
  claim every earliest in @days {
    if has_trip_dates(self) and has_earliest_fare(self, earliest) {
      total =
        @days.sum(it => it.lines.sum(line => if is_fare(line) { line.expense.amount } else { 0 }))
      every line in day.lines {
        if is_fare(line) {
          result.needs_manager(line)
            == (line.receipt is none or total > (earliest.rates?.fare_cap else 0))
        }
      }
    }
  }

  // The other lines pass if, and only if, together they're within the allowance.
  claim every line in day.lines {
    if is_other(line) {
      result.needs_manager(line)
        == (day.lines.sum(it => if is_other(it) { it.expense.amount } else { 0 }) > day.allowance())
    }
  }

  // At most one stay begins on the day.
  prove if stays_fit(self) and @days.has(day) {
    every j, line in day.lines {
      every k, other in day.lines {
        j == k or line.expense.nights is none or other.expense.nights is none
      }
    }
  }

  budgets = Budgets {
    allowance: Budget { spent: day.spent_from(:allowance), cap: day.allowance() },
    stay: @stay_from(day) else Budget {},
    fares: if day.has_fare() { @fares() } else { Budget {} },
  }

  BudgetedDay { saved: day, budgets }
}

spec fn is_fare(line: Line) -> Bool {
  line.expense.category is :fare and line.expense.nights is none
}

spec fn is_other(line: Line) -> Bool {
  line.expense.category is not :fare and line.expense.nights is none
}

spec fn has_earliest_fare(saved: Report, day: Day) -> Bool {
  day.lines.any(is_fare)
    and every other in saved.days { day.date <= other.date or not other.lines.any(is_fare) }
}

pub fn Day.spent_from(self, pool: Pool) -> Money {
  @lines.sum(line => if line.expense.pool() == pool { line.expense.amount } else { 0 })
}

pub fn Day.allowance(self) -> Money {
  // It comes from this day's own rates and meals. With no rates, nothing passes without a manager.
  claim if @rates is some(rates) {
    deducted =
      Meal.all.sum(meal => if @provided.has(meal) { rates.deduction(meal).units } else { 0 })
    result.units == max(0, rates.daily.units - deducted)
  } else {
    result == 0
  }

  @rates?.allowance(@provided) else 0
}

fn Report.stay_from(self, day: Day) -> Budget? {
  line = try day.lines.first_where(it => it.expense.pool() is :stay)
  Budget { spent: line.expense.amount, cap: @cap_of(try line.stay(day.date)) }
}

pub fn Report.cap_of(self, stay: Stay) -> Money {
  @days.sum(day => if stay.has_night(day.date) { day.rates?.nightly_cap else 0 } else { 0 })
}

pub fn Day.has_fare(self) -> Bool { @lines.any(line => line.expense.pool() is :fares) }

pub fn Report.fares(self) -> Budget {
  claim result.spent
    == @days.sum(day => day.lines.sum(line => if is_fare(line) { line.expense.amount } else { 0 }))
  claim every day in @days {
    if has_trip_dates(self) and has_earliest_fare(self, day) {
      result.cap == (day.rates?.fare_cap else 0)
    }
  }

  Budget {
    spent: @days.sum(day => day.spent_from(:fares)),
    cap: @days.first_where(day => day.has_fare())?.rates?.fare_cap else 0,
  }
}
