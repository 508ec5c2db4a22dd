pub const usual_rates: Rates = Rates {
  daily: 200,
  breakfast: 15,
  lunch: 20,
  dinner: 40,
  nightly_cap: 150,
  fare_cap: 500,
}

// A test that gives only a day's number means March 2026. Scenes start a year later, on March 1,
// 2027, so that's the date of their decisions and payments.
pub fn march(day: Int) -> Date { Date.of(2026, 3, day) else panic("March has no such day") }

test "a day uses the latest rates that have started, in whatever order they're listed" {
  periods = [10, 20, 5].map(day => Period { starts: march(day), rates: usual_rates })
  expect period_on(periods, march(4)) is none
  expect period_on(periods, march(9))?.starts == march(5)
  expect period_on(periods, march(10))?.starts == march(10)
  expect period_on(periods, march(28))?.starts == march(20)
}

test "each provided meal is deducted once, down to zero" {
  expect usual_rates.allowance([]) == 200
  expect usual_rates.allowance([:dinner, :breakfast, :dinner]) == 145
  expect Rates { ..usual_rates, daily: 50 }.allowance([:lunch, :dinner]) == 0
}
