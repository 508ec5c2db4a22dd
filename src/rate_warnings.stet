// Warns finance of what was submitted with a higher allowance or cap than it would get now.
import time { Date }
import server/backend { User }
import ../share/allowance { Period, period_on }
import ../share/money { Money }
import ../share/trip { Pool }
import ./access
import ./report { Day, Report }

// `now` is none for the allowance of a date that no longer has any rates.
pub data RateWarning { date: Date, pool: Pool, was: Money, now: Money? }

// `periods` are the rates as they're set now.
pub fn warnings_for(user: User, periods: [Period], saved: Report) -> List<RateWarning> {
  // If something was within its allowance or its cap, and wouldn't be today, whoever is to pay for
  // it is warned.
  spec is_to_pay =
    access.is_finance(user) and saved.submitted_at is not none and saved.repaid_at is none
  claim if is_to_pay {
    every day in saved.days {
      at_todays_rates = Day { ..day, rates: period_on(periods, day.date)?.rates }
      if at_todays_rates.allowance() < day.spent_from(:allowance) <= day.allowance() {
        any warning in result { warning.pool is :allowance and warning.date == day.date }
      }
    }
  }

  claim if is_to_pay {
    every stay in saved.stays() {
      if saved.with_rates(periods).cap_of(stay) < saved.cap_of(stay) {
        any warning in result { warning.pool is :stay and warning.date == stay.first_night }
      }
    }
  }

  claim if is_to_pay
      and saved.days.any(day => day.has_fare())
      and saved.with_rates(periods).fares().cap < saved.fares().cap {
    any warning in result { warning.pool is :fares }
  }

  // Nobody is warned of an allowance that nothing uses.
  claim every warning in result {
    warning.pool is not :allowance or any day in saved.days {
      day.date == warning.date and day.lines.any(line => line.expense.pool() is :allowance)
    }
  }

  if not access.is_finance(user) or not saved.is_outstanding() { return [] }
  saved.days.filter_map(day => allowance_warning(periods, day)) + cap_warnings(periods, saved)
}

fn allowance_warning(periods: [Period], day: Day) -> RateWarning? {
  if day.spent_from(:allowance) == 0 { return none }
  was = day.allowance()
  now = period_on(periods, day.date)?.rates.allowance(day.provided)
  if now is some(allowance) and was <= allowance { return none }
  RateWarning { date: day.date, pool: :allowance, was, now }
}

fn cap_warnings(periods: [Period], saved: Report) -> List<RateWarning> {
  if saved.stays().is_empty() and not saved.days.any(day => day.has_fare()) { return [] }
  today = saved.with_rates(periods)
  var warnings = saved.stays().filter_map(stay => {
    if_lower(stay.first_night, :stay, saved.cap_of(stay), today.cap_of(stay))
  })

  if saved.days.first_where(day => day.has_fare()) is some(day)
      and if_lower(day.date, :fares, saved.fares().cap, today.fares().cap) is some(warning) {
    warnings.push(warning)
  }

  warnings
}

fn if_lower(date: Date, pool: Pool, was: Money, now: Money) -> RateWarning? {
  if now < was { RateWarning { date, pool, was, now } } else { none }
}
