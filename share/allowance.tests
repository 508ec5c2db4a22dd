pub const usual_rates: Rates = Rates {
  daily: 200,
  breakfast: 15,
  lunch: 20,
  dinner: 40,
  nightly_cap: 150,
  fare_cap: 500,
}

// A scene starts on March 1, 2027, so these days have just passed.
pub fn february(day: Int) -> Date { Date.of(2027, 2, day) else panic("February has no such day") }

// The trips that have stays and fares are a year earlier.
pub fn march(day: Int) -> Date { Date.of(2026, 3, day) else panic("March has no such day") }

test "a day uses the latest rates that have started, in whatever order they're listed" {
  periods = [10, 20, 5].map(day => Period { starts: february(day), rates: usual_rates })
  expect period_on(periods, february(4)) is none
  expect period_on(periods, february(9))?.starts == february(5)
  expect period_on(periods, february(10))?.starts == february(10)
  expect period_on(periods, february(28))?.starts == february(20)
}

test "each provided meal is deducted once, down to zero" {
  expect usual_rates.allowance([]) == 200
  expect usual_rates.allowance([:dinner, :breakfast, :dinner]) == 145
  expect Rates { ..usual_rates, daily: 50 }.allowance([:lunch, :dinner]) == 0
}
