// The days and the nights that a report claims, each of which its owner can claim only once.
part of report

// A stay claims its nights, and no day. Every other line claims its day.
pub fn Day.claims_its_date(self) -> Bool {
  claim result or (@spent_from(:allowance) == 0 and not @has_fare())

  @lines.any(line => line.expense.pool() is not :stay)
}

// Returns the dates of the days that it claims.
pub fn Report.claimed_days(self) -> List<Date> {
  claim every day in @days {
    if day.claims_its_date() { result.has(day.date) }
  }

  @days.filter(day => day.claims_its_date()).map(day => day.date)
}

// `date` is that of the line's day.
pub fn Line.stay(self, date: Date) -> Stay? {
  Stay { first_night: date, nights: try @expense.nights }
}

pub fn Line.has_night(self, date: Date, night: Date) -> Bool {
  @stay(date)?.has_night(night) == true
}

pub fn Report.stays(self) -> List<Stay> {
  @days.flat_map(day => day.lines.filter_map(line => line.stay(day.date)))
}

pub fn Report.has_night(self, date: Date) -> Bool {
  @days.any(day => day.lines.any(line => line.has_night(day.date, date)))
}

// Returns the dates of the nights that it claims, with the earliest first.
pub fn Report.nights(self) -> List<Date> { @dates().filter(date => @has_night(date)) }

// That only looks at the trip's dates, so this shows that it misses no night.
pub proof fn nights_are_complete(saved: Report, date: Date) {
  require has_trip_dates(saved), stays_fit(saved)
  claim saved.nights().has(date) == saved.has_night(date)
}
