// How much may be spent without asking a manager.
import fields
import json { Json }
import time { Date }
import ./money { Amount, Money }

// The daily allowance, the deduction for each provided meal, and the caps. Rates that were saved
// before there were caps are read with the defaults.
pub data Rates {
  daily: Amount,
  breakfast: Amount,
  lunch: Amount,
  dinner: Amount,
  nightly_cap: Amount = 0,
  fare_cap: Amount = 0,  // for all of a trip's fares together
}

// These are sent just as they're saved, since everyone may read all of them.
pub Rates is Json

// Rates apply from the day that they start until the next ones do.
pub data Period { starts: Date, rates: Rates }

pub Period is fields.Fields

// Returns none for a day that comes before every period.
pub fn period_on(periods: [Period], date: Date) -> Period? {
  claim (result is none) == every period in periods { date < period.starts }
  claim if result is some(found) {
    periods.has(found)
      and found.starts <= date
      and every other in periods { other.starts <= found.starts or date < other.starts }
  }

  periods.filter(period => period.starts <= date).max_by(period => period.starts)
}

pub table Meal | label: Str {
  breakfast    | "Breakfast"
  lunch        | "Lunch"
  dinner       | "Dinner"
}

pub fn Rates.deduction(self, meal: Meal) -> Amount {
  match meal {
    :breakfast => @breakfast
    :lunch => @lunch
    :dinner => @dinner
  }
}

pub fn Rates.allowance(self, provided: [Meal]) -> Money {
  spec deducted = (if provided.has(:breakfast) { @breakfast.units } else { 0 })
    + (if provided.has(:lunch) { @lunch.units } else { 0 })
    + (if provided.has(:dinner) { @dinner.units } else { 0 })
  claim result.units == max(0, @daily.units - deducted)
  claim 0 <= result <= @daily

  var left: Money = @daily
  if provided.has(:breakfast) { left -= @breakfast }
  if provided.has(:lunch) { left -= @lunch }
  if provided.has(:dinner) { left -= @dinner }
  max(left, 0)
}

// What was spent, and the allowance or the cap that it's compared with.
pub data Budget { spent: Money = 0, cap: Money = 0 }

pub fn Budget.is_over(self) -> Bool { @spent > @cap }
