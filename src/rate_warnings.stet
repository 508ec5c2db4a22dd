// Warns finance of days that were submitted with a higher allowance than they would get now.
import time { Date }
import server/backend { User }
import ../share/allowance { Period, period_on }
import ../share/money { Money }
import ./access
import ./report { Day, Report }

// `allowance_now` is none if the date no longer has any rates.
pub data RateWarning { date: Date, allowance: Money, allowance_now: Money? }

// `periods` are the rates as they're set now.
pub fn warnings_for(user: User, periods: [Period], saved: Report) -> List<RateWarning> {
  // If a day passed with no manager, and wouldn't pass today, whoever is to pay for it is warned.
  claim if access.is_finance(user) and saved.submitted_at is not none and saved.repaid_at is none {
    every day in saved.days {
      at_todays_rates = Day { ..day, rates: period_on(periods, day.date)?.rates }
      if saved.budgets(at_todays_rates).allowance.is_over()
          and not saved.budgets(day).allowance.is_over() {
        any warning in result { warning.date == day.date }
      }
    }
  }

  if not access.is_finance(user) or not saved.is_outstanding() { return [] }
  saved.days.filter_map(day => warning_about(periods, day))
}

fn warning_about(periods: [Period], day: Day) -> RateWarning? {
  if day.lines.is_empty() { return none }
  allowance = day.allowance()
  allowance_now = period_on(periods, day.date)?.rates.allowance(day.provided)
  if allowance_now is some(now) and allowance <= now { return none }
  RateWarning { date: day.date, allowance, allowance_now }
}
